// The ways to get from one shaft to another along the chains. Each chain on the way multiplies the
// speed by the teeth at its near end, and divides it by the teeth at its far end.
import ./machine { End, Lever, Machine, Shaft, Teeth }
import ./quotient { Quotient, product }

// `shafts` has every shaft on the way, with `start` first and `end` last.
pub data Route { lever: Lever, start: Shaft, end: Shaft, shafts: List<Shaft>, gearing: Quotient }

pub fn Route.is_circuit(self) -> Bool { @start == @end and @shafts.size > 1 }

// Every route from `start` that passes no shaft twice, though it may end where it began.
pub fn routes_from(machine: Machine, lever: Lever, start: Shaft) -> List<Route> {
  require start < machine.shafts.size
  claim every route in result { route.is_true_of(machine) }

  var found: List<Route> = [
    Route { lever, start, end: start, shafts: [start], gearing: Quotient {} },
  ]
  var next = 0
  while next < found.size {
    invariant every route in found { route.is_true_of(machine) }

    found.append(found[next].continuations(machine))
    next += 1
  }

  found
}

fn Route.continuations(self, machine: Machine) -> List<Route> {
  proved require @is_true_of(machine)
  claim every route in result { route.is_true_of(machine) }

  var found = List<Route>()
  for chain in machine.chains {
    (near, far) = if chain.from.shaft == @end {
      (chain.from, chain.to)
    } else {
      (chain.to, chain.from)
    }

    if near.shaft == @end and @may_go_on_to(far.shaft) { found.push(@along(machine, near, far)) }
  }

  found
}

fn Route.may_go_on_to(self, shaft: Shaft) -> Bool {
  not @is_circuit() and (not @shafts.has(shaft) or (shaft == @start and @shafts.size > 2))
}

fn Route.along(self, machine: Machine, near: End, far: End) -> Route {
  proved require @is_true_of(machine) and near.shaft == @end
  proved require any chain in machine.chains {
    (chain.from, chain.to) == (near, far) or (chain.to, chain.from) == (near, far)
  }

  claim result.is_true_of(machine)

  (driver, driven) = (near.seat(@lever), far.seat(@lever))
  gearing = Quotient { over: @gearing.over + [driver], under: @gearing.under + [driven] }
  longer = Route {
    lever: @lever,
    start: @start,
    end: far.shaft,
    shafts: @shafts + [far.shaft],
    gearing,
  }

  prove every teeth: List<Teeth> {
    every turns: List<Int> {
      if machine.can_turn(@lever, teeth, turns) { longer.holds(teeth, turns) }
    }
  } by {
    prove turns[@end] * teeth[driver] == turns[far.shaft] * teeth[driven]
    prove product(longer.gearing.over, teeth) == product(@gearing.over, teeth) * teeth[driver]
    prove product(longer.gearing.under, teeth) == product(@gearing.under, teeth) * teeth[driven]
  }

  longer
}

// Whether the route's gearing is the ratio of the speeds at its ends.
pub spec fn Route.holds(self, teeth: [Teeth], turns: [Int]) -> Bool {
  @start < turns.size and @end < turns.size and @gearing.equals(turns[@end], turns[@start], teeth)
}

pub spec fn Route.is_true_of(self, machine: Machine) -> Bool {
  every teeth: List<Teeth> {
    every turns: List<Int> {
      if machine.can_turn(@lever, teeth, turns) { @holds(teeth, turns) }
    }
  }
}
