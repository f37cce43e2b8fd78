import ./model { Model, Serial }
import ./puzzle { Puzzle }
import ./samples { two_squares, two_squares_teeth }
import ./setter { set_puzzle }

fn solved_bench(puzzle: Puzzle) -> Bench {
  var bench = Bench(puzzle.riddle.stock)
  for seat, count in puzzle.answer { bench.fit(seat, count) }
  bench
}

test "the answer agrees with every gauge, and no swap of two sprockets does" {
  puzzle = set_puzzle(Serial { model: each(Model.all), number: each(1, 2) })
  riddle = puzzle.riddle
  solved = solved_bench(puzzle)
  expect inspect(riddle.machine, solved).count_agreeing(riddle) == riddle.readings.size
  for seat in 0..riddle.stock.size {
    for count in puzzle.answer[..seat] {
      var swapped = copy solved
      swapped.fit(seat, count)
      expect inspect(riddle.machine, swapped).count_agreeing(riddle) < riddle.readings.size
      expect not puzzle.is_solved_by(swapped)
    }
  }
}

// A move with no sprocket empties its seat.
test "a circuit is named as jammed exactly when the machine can't turn" (moves: List<(u8, u8?)>) {
  var bench = Bench(two_squares_teeth)
  for seat, count in two_squares_teeth { bench.fit(seat, count) }
  expect inspect(two_squares(), bench).jams.is_empty()
  for (place, choice) in moves {
    seat = Int(place) % bench.stock.size
    if choice is some(at) {
      bench.fit(seat, bench.stock[Int(at) % bench.stock.size])
    } else {
      bench.remove(seat)
    }
  }

  inspection = inspect(two_squares(), bench)
  for lever in Lever.all {
    named = inspection.jams.filter(jam => jam.lever == lever)
    expect named.is_empty() == inspection.motion(lever).jams.is_empty()
    for chain in inspection.motion(lever).jams { expect named.any(jam => jam.passes(chain)) }
  }
}
