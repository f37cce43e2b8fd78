// What a closed circuit of chains is, and when it disagrees on its speeds. Only claims use these
// definitions, and they owe nothing to the way that the code finds circuits.
import ./machine { Chain, Lever, Machine, Seat, Shaft, Teeth }
import ./quotient { fitted_at }

part circuit_proofs

// Any list of shafts at all, however long.
pub spec data Walk { shafts: List<Shaft> }

// It passes no shaft twice, though it may end where it began once it has gone round three or more.
pub spec fn is_simple(shafts: [Shaft]) -> Bool {
  shafts.size > 0 and every later in 0..shafts.size {
    every earlier in 0..later {
      shafts[earlier] != shafts[later] or (earlier == 0 and later == shafts.size - 1 and later >= 3)
    }
  }
}

pub spec fn is_closed(shafts: [Shaft]) -> Bool {
  is_simple(shafts) and shafts.size > 1 and shafts[0] == shafts[shafts.size - 1]
}

// A circuit can be written from any of its shafts, and either way round. This is one of those ways.
pub spec fn is_in_order(shafts: [Shaft]) -> Bool {
  shafts.size > 2
    and (every shaft in shafts { shafts[0] <= shaft })
    and shafts[1] < shafts[shafts.size - 2]
}

pub spec fn goes_along(shafts: [Shaft], chain: Chain) -> Bool {
  any at in 1..shafts.size { chain.joins(shafts[at - 1], shafts[at]) }
}

pub spec fn is_chained(shafts: [Shaft], machine: Machine) -> Bool {
  every at in 1..shafts.size { machine.has_chain(shafts[at - 1], shafts[at]) }
}

// A machine as it stands.
pub spec data Rig { machine: Machine, lever: Lever, fitted: List<Teeth?> }

// The teeth at the near end of the chain between two shafts. It's 0 if there's no such chain, or
// no sprocket.
pub spec fn Rig.teeth(self, near: Shaft, far: Shaft) -> Int {
  seat = @machine.seat_toward(@lever, near, far) else return 0
  fitted_at(seat, @fitted)
}

// Going along these shafts multiplies the speed by `driving`, and divides it by `driven`.
pub spec fn Rig.driving(self, shafts: [Shaft]) -> Int {
  claim result >= 0

  last = shafts.size - 1
  if last < 1 {
    1
  } else {
    @driving(shafts[..last]) * @teeth(shafts[last - 1], shafts[last])
  }
}

pub spec fn Rig.driven(self, shafts: [Shaft]) -> Int {
  claim result >= 0

  last = shafts.size - 1
  if last < 1 {
    1
  } else {
    @driven(shafts[..last]) * @teeth(shafts[last], shafts[last - 1])
  }
}

// Whether this is a closed circuit that has all its sprockets, and doesn't bring the speed back.
pub spec fn Rig.disagrees(self, shafts: [Shaft]) -> Bool {
  is_closed(shafts)
    and @driving(shafts) > 0
    and @driven(shafts) > 0
    and @driving(shafts) != @driven(shafts)
}

pub spec fn Rig.disagrees_through(self, chain: Chain) -> Bool {
  any walk: Walk { @disagrees(walk.shafts) and goes_along(walk.shafts, chain) }
}

// Whether a chain with both its sprockets joins these shafts.
pub spec fn Rig.is_taut(self, a: Shaft, b: Shaft) -> Bool { @teeth(a, b) > 0 and @teeth(b, a) > 0 }

// Whether that chain also agrees with these turns.
pub spec fn Rig.agrees(self, a: Shaft, b: Shaft, turns: [Int]) -> Bool {
  @is_taut(a, b)
    and a < turns.size
    and b < turns.size
    and turns[a] * @teeth(a, b) == turns[b] * @teeth(b, a)
}

pub spec fn Rig.agrees_along(self, shafts: [Shaft], turns: [Int]) -> Bool {
  every at in 1..shafts.size { @agrees(shafts[at - 1], shafts[at], turns) }
}

pub spec fn has_same_chains(a: [Shaft], b: [Shaft]) -> Bool {
  every chain: Chain { goes_along(a, chain) == goes_along(b, chain) }
}
