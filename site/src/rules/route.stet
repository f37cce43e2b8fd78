// The ways to get from one shaft to another along the chains. Each chain on the way multiplies the
// speed by the teeth at its near end, and divides it by the teeth at its far end.
import ./circuit { Rig, Walk, is_chained, is_simple }
import ./machine { End, Lever, Machine, Seat, Shaft, Teeth }
import ./quotient { Quotient, fitted_product, product }

// `shafts` has every shaft on the way, with `start` first and `end` last.
pub data Route { lever: Lever, start: Shaft, end: Shaft, shafts: List<Shaft>, gearing: Quotient }

pub fn Route.is_circuit(self) -> Bool { @start == @end and @shafts.size > 1 }

// Every route from `start` that passes no shaft twice, though it may end where it began.
pub fn routes_from(machine: Machine, lever: Lever, start: Shaft) -> List<Route> {
  require start < machine.shafts.size
  claim every route in result { route.is_true_of(machine) and route.follows(machine) }
  claim every route in result { route.lever == lever and route.start == start }
  claim every walk: Walk {
    if is_simple(walk.shafts) and walk.shafts[0] == start and is_chained(walk.shafts, machine) {
      lists(result, walk.shafts)
    }
  } by {
    lists_every_walk(result, walk.shafts, machine)
  }

  var found: List<Route> = [
    Route { lever, start, end: start, shafts: [start], gearing: Quotient {} },
  ]
  var next = 0
  while next < found.size {
    invariant every route in found { route.is_true_of(machine) and route.follows(machine) }
    invariant every route in found[..next] { continues(found, route.shafts, machine) }

    found.append(found[next].continuations(machine))
    next += 1
  }

  found
}

fn Route.continuations(self, machine: Machine) -> List<Route> {
  proved require @is_true_of(machine) and @follows(machine)
  claim every route in result { route.is_true_of(machine) and route.follows(machine) }
  claim every route in result { route.lever == @lever and route.start == @start }
  claim continues(result, @shafts, machine)

  var found = List<Route>()
  for chain in machine.chains {
    (near, far) = if chain.from.shaft == @end {
      (chain.from, chain.to)
    } else {
      (chain.to, chain.from)
    }

    if near.shaft == @end and @may_go_on_to(far.shaft) { found.push(@along(machine, near, far)) }
  }

  found
}

fn Route.may_go_on_to(self, shaft: Shaft) -> Bool {
  claim if is_simple(@shafts) and @shafts.first() == @start and @shafts.last() == @end {
    result == is_simple(@shafts + [shaft])
  }

  not @is_circuit() and (not @shafts.has(shaft) or (shaft == @start and @shafts.size > 2))
}

fn Route.along(self, machine: Machine, near: End, far: End) -> Route {
  proved require @is_true_of(machine) and near.shaft == @end
  proved require any chain in machine.chains {
    (chain.from, chain.to) == (near, far) or (chain.to, chain.from) == (near, far)
  }

  claim result.is_true_of(machine)
  claim result.lever == @lever and result.start == @start and result.shafts == @shafts + [far.shaft]
  claim if @follows(machine) and is_simple(result.shafts) { result.follows(machine) }

  (driver, driven) = (near.seat(@lever), far.seat(@lever))
  gearing = Quotient { over: @gearing.over + [driver], under: @gearing.under + [driven] }
  longer = Route {
    lever: @lever,
    start: @start,
    end: far.shaft,
    shafts: @shafts + [far.shaft],
    gearing,
  }

  prove every teeth: List<Teeth> {
    every turns: List<Int> {
      if machine.can_turn(@lever, teeth, turns) { longer.holds(teeth, turns) }
    }
  } by {
    prove turns[@end] * teeth[driver] == turns[far.shaft] * teeth[driven]
    prove product(longer.gearing.over, teeth) == product(@gearing.over, teeth) * teeth[driver]
    prove product(longer.gearing.under, teeth) == product(@gearing.under, teeth) * teeth[driven]
  }

  longer
}

// Whether the route's gearing is the ratio of the speeds at its ends.
pub spec fn Route.holds(self, teeth: [Teeth], turns: [Int]) -> Bool {
  @start < turns.size and @end < turns.size and @gearing.equals(turns[@end], turns[@start], teeth)
}

pub spec fn Route.is_true_of(self, machine: Machine) -> Bool {
  every teeth: List<Teeth> {
    every turns: List<Int> {
      if machine.can_turn(@lever, teeth, turns) { @holds(teeth, turns) }
    }
  }
}

// Whether the route's gearing has the seats at the ends of the chains between its shafts.
pub spec fn Route.follows(self, machine: Machine) -> Bool {
  is_simple(@shafts)
    and @shafts[0] == @start
    and @shafts[@shafts.size - 1] == @end
    and is_gearing_of(@gearing.over, @gearing.under, @shafts, machine, @lever)
}

pub spec fn is_gearing_of(
  over: [Seat],
  under: [Seat],
  shafts: [Shaft],
  machine: Machine,
  lever: Lever,
) -> Bool {
  over.size == shafts.size - 1 and under.size == over.size and every at in 0..over.size {
    machine.seat_toward(lever, shafts[at], shafts[at + 1]) == over[at]
      and machine.seat_toward(lever, shafts[at + 1], shafts[at]) == under[at]
  }
}

pub proof fn multiplies_out(over: [Seat], under: [Seat], shafts: [Shaft], rig: Rig) {
  require is_gearing_of(over, under, shafts, rig.machine, rig.lever)
  claim fitted_product(over, rig.fitted) == rig.driving(shafts)
  claim fitted_product(under, rig.fitted) == rig.driven(shafts)

  last = over.size - 1
  if last >= 0 {
    multiplies_out(over[..last], under[..last], shafts[..last + 1], rig)
  }
}

pub spec fn lists(routes: [Route], shafts: [Shaft]) -> Bool {
  any route in routes { route.shafts == shafts }
}

// Whether `routes` has every way to go one chain beyond these shafts.
spec fn continues(routes: [Route], shafts: [Shaft], machine: Machine) -> Bool {
  every far: Shaft {
    if shafts.last() is some(near) and machine.has_chain(near, far) and is_simple(shafts + [far]) {
      lists(routes, shafts + [far])
    }
  }
}

proof fn lists_every_walk(routes: [Route], shafts: [Shaft], machine: Machine) {
  require is_simple(shafts), is_chained(shafts, machine), lists(routes, [shafts[0]])
  require every route in routes { continues(routes, route.shafts, machine) }
  claim lists(routes, shafts)

  last = shafts.size - 1
  if last > 0 {
    lists_every_walk(routes, shafts[..last], machine)
    prove continues(routes, shafts[..last], machine)
  }
}
