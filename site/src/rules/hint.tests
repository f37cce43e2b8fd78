import ./model { Model, Serial }
import ./samples { row_riddle }
import ./setter { set_puzzle }

// What the card's sentences take for granted about a hint's lines.
fn expect_as_worded(seat: Seat, lines: [Line], bench: Bench) {
  expect lines.is_empty() == (bench.count_fitted() == bench.stock.size - 1)
  steps = lines.map(line => line.step)
  for at, line in lines {
    before = replay(steps[..at], bench)
    expect line.leaves.any(((other, counts)) => counts.size < before[other].size)
    match line.step {
      :use_clue(clue) =>
        expect line.leaves.map(leaf => leaf.0) == clue.remainder(bench.fitted).gearing.seats()
      :find_seat(count) => {
        expect before.count(counts => counts.has(count)) == 1
        expect line.leaves.size == 1 and line.leaves[0].1 == [count]
      }
    }
  }

  if lines.last() is some(last) {
    expect last.leaves.any(leaf => leaf.0 == seat and leaf.1.size == 1)
  }
}

// Follows hints to the end, and returns how many lines each one had.
fn follow_hints(puzzle: Puzzle, take start: Bench) -> List<Int> {
  var bench = start, lengths = List<Int>()
  while find_hint(puzzle, bench) is some(hint) {
    :next(seat, count, lines) = hint else panic("only hinted sprockets were fitted")
    expect bench.fitted[seat] is none and count == puzzle.answer[seat]
    for line in lines {
      for (other, counts) in line.leaves { expect counts.has(puzzle.answer[other]) }
    }

    expect_as_worded(seat, lines, bench)
    bench.fit(seat, count)
    lengths.push(lines.size)
  }

  expect puzzle.is_solved_by(bench)
  lengths
}

test "hints alone solve a machine, and never rule out the truth" {
  set_time_limit(120s)
  puzzle = set_puzzle(Serial { model: each(Model.all), number: each(1..=5) })
  _ = follow_hints(puzzle, Bench(puzzle.riddle.stock))
}

test "hints go on from any sprockets that are right" (seats: List<u8>) {
  set_time_limit(120s)
  puzzle = set_puzzle(Serial { model: :lathe, number: 1 })
  var bench = Bench(puzzle.riddle.stock)
  for seat in seats.map(number => Int(number) % puzzle.answer.size) {
    bench.fit(seat, puzzle.answer[seat])
  }

  _ = follow_hints(puzzle, bench)
}

test "hints go on from a scattering of right sprockets on the largest machines" {
  set_time_limit(120s)
  puzzle = set_puzzle(Serial { model: each(Model.loom, Model.orrery), number: each(6, 7) })
  for gap in 2..=4 {
    var bench = Bench(puzzle.riddle.stock)
    for seat, count in puzzle.answer {
      if seat % gap == 1 { bench.fit(seat, count) }
    }

    _ = follow_hints(puzzle, bench)
  }
}

test "hints solve a machine on which a count has to find its seat" {
  set_time_limit(120s)
  puzzle = set_puzzle(Serial { model: :orrery, number: 2650 })
  expect follow_hints(puzzle, Bench(puzzle.riddle.stock))[2] == 10
}

test "a wrong sprocket is pointed out before anything else" {
  puzzle = Puzzle.of(row_riddle()) else panic("the sample has one answer")
  var bench = Bench(puzzle.riddle.stock)
  bench.fit(0, 12)
  bench.fit(4, 10)
  expect find_hint(puzzle, bench) == :misfit(4, 10)
}
