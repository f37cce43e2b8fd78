// Builds a machine's frame at random: its shafts on the grid, its chains, and which of them hop.
import random { Rng }
import ./machine { Chain, End, Machine, Shaft, ShaftPlace, crank }
import ./model { Model }
import ./route { routes_from }

// Two shafts that are next to each other on the grid, with the earlier one first.
type Span = (Shaft, Shaft)

const hop_chance = 0.4

// Returns none if this throw of the dice gives a frame that's no use.
pub fn draw_frame(model: Model, edit rng: Rng) -> Machine? {
  places = draw_places(model, edit rng)
  chain_count = model.shafts - 1 + model.circuits
  spans = rng.sample(neighbors(places), chain_count).sorted()
  if spans.size < chain_count { return none }

  var seats = List<Shaft>(), ends = Map<(Shaft, Shaft), End>()
  for shaft in 0..places.size {
    others = chained_to(shaft, spans)
    hopper = draw_hopper(others, edit rng)
    for other in others {
      first = seats.size
      seats.grow_by(if other == hopper { 2 } else { 1 }, shaft)
      (up, down) = if rng.chance(0.5) { (first, seats.size - 1) } else { (seats.size - 1, first) }
      ends[(shaft, other)] = End { shaft, up, down }
    }
  }

  chains = spans.map(((a, b)) => Chain { from: ends[(a, b)], to: ends[(b, a)] })
  machine = try Machine.of(places, seats, chains)
  if not is_connected(machine) or not chains.any(chain => chain.hops()) { return none }
  if seats.size > model.catalog().size { return none }
  machine
}

// The shafts are lettered in reading order.
fn draw_places(model: Model, edit rng: Rng) -> List<ShaftPlace> {
  grid = List.filled_by(model.columns * model.rows, at => {
    ShaftPlace { column: at % model.columns, row: at / model.columns }
  })

  rng.sample(grid, model.shafts).sorted_by(place => (place.row, place.column))
}

fn neighbors(places: [ShaftPlace]) -> List<Span> {
  var spans = List<Span>()
  for b, place in places {
    for a, other in places[..b] {
      if (place.column - other.column).abs() + (place.row - other.row).abs() == 1 {
        spans.push((a, b))
      }
    }
  }

  spans
}

// These come out in reading order, so a shaft's first seats face its earlier neighbors, and its
// chains seldom have to cross.
fn chained_to(shaft: Shaft, spans: [Span]) -> List<Shaft> {
  spans.filter_map(((a, b)) => if a == shaft {
    some(b)
  } else if b == shaft {
    some(a)
  } else {
    none
  })
}

// Picks the neighbor whose chain gets two seats on this shaft. Every seat has to be used, so a
// shaft's only chain always hops, and one with three chains has no seat to spare.
fn draw_hopper(others: [Shaft], edit rng: Rng) -> Shaft? {
  if others.size == 1 or (others.size == 2 and rng.chance(hop_chance)) {
    rng.choice(others)
  } else {
    none
  }
}

fn is_connected(machine: Machine) -> Bool {
  Set.of(routes_from(machine, :up, crank).map(route => route.end)).size == machine.shafts.size
}
