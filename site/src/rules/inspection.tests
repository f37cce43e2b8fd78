import ./model { Model, Serial }
import ./puzzle { Puzzle }
import ./samples { two_squares, two_squares_teeth }
import ./setter { set_puzzle }

fn solved_bench(puzzle: Puzzle) -> Bench {
  var bench = Bench(puzzle.riddle.stock)
  for seat, count in puzzle.answer { bench.fit(seat, count) }
  bench
}

test "the answer agrees with every gauge, and no swap of two sprockets does" {
  puzzle = set_puzzle(Serial { model: each(Model.all), number: each(1, 2) })
  riddle = puzzle.riddle
  solved = solved_bench(puzzle)
  expect inspect(riddle.machine, solved).count_agreeing(riddle) == riddle.readings.size
  for seat in 0..riddle.stock.size {
    for count in puzzle.answer[..seat] {
      var swapped = copy solved
      swapped.fit(seat, count)
      expect inspect(riddle.machine, swapped).count_agreeing(riddle) < riddle.readings.size
      expect not puzzle.is_solved_by(swapped)
    }
  }
}

// A move with no sprocket empties its seat.
test "a circuit is named as jammed exactly when the machine can't turn" (moves: List<(u8, u8?)>) {
  var bench = Bench(two_squares_teeth)
  for seat, count in two_squares_teeth { bench.fit(seat, count) }
  expect inspect(two_squares(), bench).jams.is_empty()
  for (place, choice) in moves {
    seat = Int(place) % bench.stock.size
    if choice is some(at) {
      bench.fit(seat, bench.stock[Int(at) % bench.stock.size])
    } else {
      bench.remove(seat)
    }
  }

  inspection = inspect(two_squares(), bench)
  for lever in Lever.all {
    named = inspection.jams.filter(jam => jam.lever == lever)
    expect named.is_empty() == inspection.motion(lever).jams.is_empty()
    for chain in inspection.motion(lever).jams { expect named.any(jam => jam.passes(chain)) }
  }

  expect_plain_jams(two_squares(), bench)
}

// A slow, plain account of jams, which shares nothing with `inspect`. It tries every set of chains.
data Ring { chains: List<Chain>, shafts: List<Shaft>, top: Int, bottom: Int }

// Goes round these chains, if they're one closed circuit and all have their sprockets.
fn go_round(chains: [Chain], lever: Lever, fitted: [Teeth?]) -> Ring? {
  start = try chains.map(chain => min(chain.from.shaft, chain.to.shaft)).min()
  var ring = Ring { chains: [], shafts: [start], top: 1, bottom: 1 }, here = start
  for _ in chains {
    exits = chains.filter(chain => [chain.from.shaft, chain.to.shaft].has(here))
    if exits.size != 2 { return none }
    chain = try exits
      .filter(exit => not ring.chains.has(exit))
      .min_by(exit => exit.from.shaft + exit.to.shaft)
    (near, far) = if chain.from.shaft == here {
      (chain.from, chain.to)
    } else {
      (chain.to, chain.from)
    }

    ring.top *= try fitted[near.seat(lever)]
    ring.bottom *= try fitted[far.seat(lever)]
    here = far.shaft
    ring.chains.push(chain)
    ring.shafts.push(here)
  }

  if here == start { ring } else { none }
}

fn disagreeing_rings(machine: Machine, lever: Lever, fitted: [Teeth?]) -> List<Ring> {
  var sets: List<List<Chain>> = [[]]
  for chain in machine.chains { sets += sets.map(set => set + [chain]) }
  sets.filter_map(set => go_round(set, lever, fitted)).filter(ring => ring.top != ring.bottom)
}

fn expect_plain_jams(machine: Machine, bench: Bench) {
  inspection = inspect(machine, bench)
  for lever in Lever.all {
    rings = disagreeing_rings(machine, lever, bench.fitted)
    expect machine.chains.filter(chain => inspection.is_jammed(chain, lever))
      == machine.chains.filter(chain => rings.any(ring => ring.chains.has(chain)))
    named = inspection.jams.filter(jam => jam.lever == lever)
    expect named.map(jam => (jam.shafts, jam.gain.text())).sorted()
      == rings.map(ring => (ring.shafts, Fraction(ring.top, ring.bottom).text())).sorted()
  }
}

// Loom No. 2 and Orrery No. 5 have circuits that the lever changes.
test "after any swap, just the circuits that disagree are named, and just their chains are red" {
  set_time_limit(120s)
  puzzle =
    set_puzzle(each(Serial { model: :loom, number: 2 }, Serial { model: :orrery, number: 5 }))
  for seat in 0..puzzle.answer.size {
    for count in puzzle.answer[..=seat] {
      var swapped = solved_bench(puzzle)
      swapped.fit(seat, count)
      expect_plain_jams(puzzle.riddle.machine, swapped)
    }
  }
}
