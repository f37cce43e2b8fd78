// The equations that a riddle's readings and circuits give. The player's workings, the hints and
// the setter all use these same ones.
import ./circuit { Walk, is_chained, is_closed, is_in_order }
import ./fraction { Fraction }
import ./machine { Lever, Machine, Shaft, Teeth, crank, crank_rpm }
import ./proportion
import ./quotient { Quotient, completes, fitted_product, product, product_splits }
import ./riddle { Reading, Riddle, Trial, crank_reading }
import ./route { Route, routes_from }

pub type Source =
  | readings(first: Reading, second: Reading)
  | circuit(shafts: List<Shaft>, lever: Lever)

// Says that `gearing` comes to `ratio`.
pub data Clue { gearing: Quotient, ratio: Fraction, source: Source }

pub spec fn Clue.holds(self, teeth: [Teeth]) -> Bool {
  @gearing.equals(@ratio.top, @ratio.bottom, teeth)
}

pub spec fn Clue.follows_from(self, riddle: Riddle) -> Bool {
  every trial: Trial {
    if trial.fits(riddle) { @holds(trial.teeth) }
  }
}

// Whether the clue names these readings, and its ratio is the second over the first.
pub spec fn Clue.compares(self, first: Reading, second: Reading) -> Bool {
  @source == :readings(first, second)
    and @ratio.top * second.rpm.bottom * first.rpm.top
      == @ratio.bottom * second.rpm.top * first.rpm.bottom
}

// What the clue says of its empty seats, once the sprockets that are fitted have been divided out.
pub fn Clue.remainder(self, fitted: [Teeth?]) -> Clue {
  claim result.source == @source
  claim every seat in result.gearing.over + result.gearing.under { fitted[seat] is none }
  claim every teeth: List<Teeth> {
    if completes(teeth, fitted) { result.holds(teeth) == @holds(teeth) }
  }

  known = @gearing.keeping(seat => fitted[seat] is not none)
  value = known.value(fitted) else panic("only fitted seats were kept")
  rest = Clue {
    gearing: @gearing.keeping(seat => fitted[seat] is none),
    ratio: @ratio.over(value),
    source: @source,
  }

  prove every teeth: List<Teeth> {
    if completes(teeth, fitted) { rest.holds(teeth) == @holds(teeth) }
  } by {
    product_splits(@gearing.over, fitted, teeth)
    product_splits(@gearing.under, fitted, teeth)
    spec (above, below) = (fitted_product(known.over, fitted), fitted_product(known.under, fitted))
    spec (left, right) = (rest.ratio.top * @ratio.bottom, rest.ratio.bottom * @ratio.top)
    proportion.carries(value.top, value.bottom, above, below, left, right)
    proportion.balances_alike(
      rest.ratio.bottom,
      rest.ratio.top,
      above * @ratio.bottom,
      below * @ratio.top,
      product(rest.gearing.over, teeth),
      product(rest.gearing.under, teeth),
    )
  }

  rest
}

// A clue for each circuit, and for each pair of readings. The crank's speed counts as a reading.
pub fn clues(riddle: Riddle) -> List<Clue> {
  claim every clue in result { clue.follows_from(riddle) }

  routes = crank_routes(riddle.machine)
  readings = [crank_reading].list() + riddle.readings
  var found = circuits(riddle)
  for at, second in readings {
    for first in readings[..at] {
      if compare_along(routes, riddle, first, second) is some(clue) { found.push(clue) }
    }
  }

  found
}

// The shortest equation for the second reading over the first.
pub fn compare(riddle: Riddle, first: Reading, second: Reading) -> Clue? {
  claim if result is some(clue) { clue.compares(first, second) }
  claim if is_given(first, riddle) and is_given(second, riddle) and result is some(clue) {
    clue.follows_from(riddle)
  }

  compare_along(crank_routes(riddle.machine), riddle, first, second)
}

fn crank_routes(machine: Machine) -> List<Route> {
  claim every route in result { route.start == crank and route.is_true_of(machine) }

  routes = routes_from(machine, :up, crank) + routes_from(machine, :down, crank)
  routes.filter(route => route.start == crank and not route.is_circuit())
}

fn compare_along(routes: [Route], riddle: Riddle, first: Reading, second: Reading) -> Clue? {
  proved require every route in routes { route.start == crank and route.is_true_of(riddle.machine) }
  claim if result is some(clue) { clue.compares(first, second) }
  claim if is_given(first, riddle) and is_given(second, riddle) and result is some(clue) {
    clue.follows_from(riddle)
  }

  var shortest: Clue? = none
  for to_first in routes {
    if not leads_to(to_first, first) { continue }
    for to_second in routes {
      if not leads_to(to_second, second) { continue }
      clue = divide(riddle, first, to_first, second, to_second)
      if shortest is some(best) and best.gearing.over.size <= clue.gearing.over.size { continue }
      shortest = clue
    }
  }

  shortest
}

fn leads_to(route: Route, reading: Reading) -> Bool {
  route.end == reading.shaft and route.lever == reading.lever
}

fn divide(
  riddle: Riddle,
  first: Reading,
  to_first: Route,
  second: Reading,
  to_second: Route,
) -> Clue {
  proved require to_first.start == crank
    and to_first.is_true_of(riddle.machine)
    and leads_to(to_first, first)
  proved require to_second.start == crank
    and to_second.is_true_of(riddle.machine)
    and leads_to(to_second, second)
  claim result.compares(first, second)
  claim if is_given(first, riddle) and is_given(second, riddle) { result.follows_from(riddle) }

  clue = Clue {
    gearing: to_second.gearing.divided_by(to_first.gearing),
    ratio: second.rpm.over(first.rpm),
    source: :readings(first, second),
  }

  prove every trial: Trial {
    if trial.fits(riddle) and is_given(first, riddle) and is_given(second, riddle) {
      clue.holds(trial.teeth)
    }
  } by {
    gears_up_to(riddle, trial, first, to_first)
    gears_up_to(riddle, trial, second, to_second)
    spec (teeth, a, b) = (trial.teeth, to_second.gearing, to_first.gearing)
    spec (top, bottom) = (
      product(a.over, teeth) * product(b.under, teeth),
      product(a.under, teeth) * product(b.over, teeth),
    )
    proportion.carries(
      top,
      bottom,
      product(clue.gearing.over, teeth),
      product(clue.gearing.under, teeth),
      clue.ratio.bottom,
      clue.ratio.top,
    )
  }

  clue
}

// Going once round a circuit has to bring the speed back to what it was. A circuit that the lever
// doesn't change is listed once.
pub fn circuits(riddle: Riddle) -> List<Clue> {
  claim every clue in result { clue.follows_from(riddle) }

  var found = List<Clue>()
  for route in circuit_routes(riddle.machine) {
    if found.any(clue => clue.gearing == route.gearing) { continue }
    clue = Clue {
      gearing: route.gearing,
      ratio: Fraction(1),
      source: :circuit(route.shafts, route.lever),
    }

    prove every trial: Trial {
      if trial.fits(riddle) { clue.holds(trial.teeth) }
    } by {
      prove route.holds(trial.teeth, trial.turns(route.lever))
    }

    found.push(clue)
  }

  found
}

// Each circuit is taken from its first shaft, and in just one of its two directions.
pub fn circuit_routes(machine: Machine) -> List<Route> {
  claim every route in result { route.is_circuit() and route.is_true_of(machine) }
  claim every route in result { route.follows(machine) }
  claim every lever: Lever {
    every walk: Walk {
      if is_sought(walk.shafts, machine) { has_route(result, lever, walk.shafts) }
    }
  }

  var found = List<Route>()
  for start in 0..machine.shafts.size {
    invariant every lever: Lever {
      every walk: Walk {
        if is_sought(walk.shafts, machine) and walk.shafts[0] < start {
          has_route(found, lever, walk.shafts)
        }
      }
    }

    routes = routes_from(machine, :up, start) + routes_from(machine, :down, start)
    found.append(routes.filter(route => {
      route.is_circuit()
        and route.shafts.min() == start
        and route.shafts[1] < route.shafts[route.shafts.size - 2]
    }))
  }

  found
}

pub spec fn is_sought(shafts: [Shaft], machine: Machine) -> Bool {
  is_closed(shafts) and is_chained(shafts, machine) and is_in_order(shafts)
}

pub spec fn has_route(routes: [Route], lever: Lever, shafts: [Shaft]) -> Bool {
  any route in routes { route.lever == lever and route.shafts == shafts }
}

pub spec fn is_given(reading: Reading, riddle: Riddle) -> Bool {
  reading == crank_reading or riddle.readings.has(reading)
}

// A reading over the crank's speed is the gearing of any route between them.
proof fn gears_up_to(riddle: Riddle, trial: Trial, reading: Reading, route: Route) {
  require trial.fits(riddle), is_given(reading, riddle)
  require route.start == crank, route.is_true_of(riddle.machine), leads_to(route, reading)
  claim route.gearing.equals(reading.rpm.top, crank_rpm * reading.rpm.bottom, trial.teeth)

  turns = trial.turns(route.lever)
  prove reading.is_given_by(turns) and route.holds(trial.teeth, turns)
}
