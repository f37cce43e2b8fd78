import ./model { Model, Serial }
import ./samples { row_riddle }
import ./setter { set_puzzle }

// Follows hints to the end, and returns how many lines each one had.
fn follow_hints(puzzle: Puzzle, take start: Bench) -> List<Int> {
  var bench = start, lengths = List<Int>()
  while find_hint(puzzle, bench) is some(hint) {
    :next(seat, count, lines) = hint else panic("only hinted sprockets were fitted")
    expect bench.fitted[seat] is none and count == puzzle.answer[seat]
    for line in lines {
      for (other, counts) in line.leaves { expect counts.has(puzzle.answer[other]) }
    }

    bench.fit(seat, count)
    lengths.push(lines.size)
  }

  expect puzzle.is_solved_by(bench)
  lengths
}

test "hints alone solve a machine, and never rule out the truth" {
  set_time_limit(120s)
  puzzle = set_puzzle(Serial { model: each(Model.all), number: each(1..=5) })
  _ = follow_hints(puzzle, Bench(puzzle.riddle.stock))
}

test "hints go on from any sprockets that are right" (seats: List<u8>) {
  set_time_limit(120s)
  puzzle = set_puzzle(Serial { model: :lathe, number: 1 })
  var bench = Bench(puzzle.riddle.stock)
  for seat in seats.map(number => Int(number) % puzzle.answer.size) {
    bench.fit(seat, puzzle.answer[seat])
  }

  _ = follow_hints(puzzle, bench)
}

test "a wrong sprocket is pointed out before anything else" {
  puzzle = Puzzle.of(row_riddle()) else panic("the sample has one answer")
  var bench = Bench(puzzle.riddle.stock)
  bench.fit(0, 12)
  bench.fit(4, 10)
  expect find_hint(puzzle, bench) == :misfit(4, 10)
}
