// Sets the puzzle for a serial. Chance proposes a frame, its teeth and an order for the readings,
// and `Puzzle.of` decides when there are enough of them.
import random { Rng }
import ./clue { circuit_routes }
import ./fraction { Fraction }
import ./frame { draw_frame }
import ./machine { Lever, Machine, Teeth, crank, crank_rpm }
import ./model { Model, Serial }
import ./primes { factors }
import ./puzzle { Puzzle }
import ./quotient { Quotient }
import ./riddle { Reading, Riddle }
import ./route { Route, routes_from }

// Readings are kept easy to factor in one's head, and speeds easy to watch.
pub const largest_top = 150
pub const largest_bottom = 25
const slowest_rpm = 3
const fastest_rpm = 54

const swaps_to_try = 600

pub fn set_puzzle(serial: Serial) -> Puzzle {
  var rng = random.stream(serial.number, Int(serial.model))
  loop {
    machine = draw_frame(serial.model, edit rng) else continue
    teeth = draw_teeth(machine, serial.model.catalog(), edit rng) else continue
    if choose_readings(machine, teeth, serial.model, edit rng) is some(puzzle) { return puzzle }
  }
}

// Swaps counts about until every circuit agrees and every speed is pleasant. The counts past the
// last seat are the ones that stay in the catalog.
fn draw_teeth(machine: Machine, take catalog: List<Teeth>, edit rng: Rng) -> List<Teeth>? {
  circuits = circuit_routes(machine)
  routes = reading_routes(machine)
  var counts = catalog
  rng.shuffle(edit counts)
  var least = count_faults(circuits, routes, counts, Int.max_value())
  for _ in 0..swaps_to_try {
    if least == 0 { return counts[..machine.seats.size].list() }
    (seat, other) = (rng.below(machine.seats.size), rng.below(counts.size))
    counts.swap(seat, other)
    faults = count_faults(circuits, routes, counts, least)
    if faults <= least { least = faults } else { counts.swap(seat, other) }
  }

  none
}

// A circuit has a fault for each prime that fails to cancel, so that near misses count as nearer.
// Most swaps are bad ones, so the count stops once it's past `enough`.
fn count_faults(circuits: [Route], routes: [Route], counts: [Teeth], enough: Int) -> Int {
  fitted = counts.map(count => some(count))
  var faults = circuits.sum(circuit => {
    ratio = circuit.gearing.value(fitted) else panic("every seat has a count")
    (factors(ratio.top) + factors(ratio.bottom)).sum(power => Int(power.exponent))
  })

  for route in routes {
    if faults > enough { break }
    if not is_pleasant(reading_at(route, fitted).rpm) { faults += 1 }
  }

  faults
}

fn is_pleasant(rpm: Fraction) -> Bool {
  rpm.top <= largest_top
    and rpm.bottom <= largest_bottom
    and slowest_rpm * rpm.bottom <= rpm.top <= fastest_rpm * rpm.bottom
}

// One route from the crank to each other shaft, in each position of the lever.
fn reading_routes(machine: Machine) -> List<Route> {
  var found = List<Route>()
  for lever in Lever.all {
    for route in routes_from(machine, lever, crank) {
      is_new = not found.any(other => other.end == route.end and other.lever == lever)
      if is_new and route.end != crank { found.push(route) }
    }
  }

  found
}

fn reading_at(route: Route, fitted: [Teeth?]) -> Reading {
  ratio = route.gearing.value(fitted) else panic("every seat has a count")
  Reading {
    shaft: route.end,
    lever: route.lever,
    rpm: Fraction(crank_rpm * ratio.top, ratio.bottom),
  }
}

// Adds readings until just one arrangement fits, and then takes back any that weren't needed.
fn choose_readings(machine: Machine, teeth: [Teeth], model: Model, edit rng: Rng) -> Puzzle? {
  fitted = teeth.map(count => some(count))
  var unused = reading_routes(machine).map(route => reading_at(route, fitted))
  rng.shuffle(edit unused)
  var riddle = Riddle { machine, stock: teeth.sorted(), readings: [] }
  while Puzzle.of(riddle) is none { riddle.readings.push(try unused.pop()) }

  for at in reverse 0..riddle.readings.size {
    reading = riddle.readings.remove(at)
    if Puzzle.of(riddle) is none { riddle.readings.push(reading) } else { unused.push(reading) }
  }

  riddle.readings.extend(unused.last_items(model.spare_readings))
  riddle.readings.sort_by(reading => (reading.shaft, Int(reading.lever)))
  if not Lever.all.all(lever => riddle.readings.any(reading => reading.lever == lever)) {
    return none
  }

  Puzzle.of(riddle)
}
