import random
import ../work { Work }
import ./model { Model, Serial }
import ./notes { notable_powers }
import ./primes { Power }
import ./samples { row_riddle }
import ./setter { set_puzzle }

// What the card's sentences take for granted about a hint, and that it's true of the answer.
fn expect_as_worded(hint: Hint, puzzle: Puzzle, work: Work) {
  if hint is :fit(seat, count, _) {
    expect work.bench.fitted[seat] is none and count == puzzle.answer[seat]
  }

  line = hint.line() else return
  expect line.leaves.map(leaf => leaf.0) == line.clue.remainder(work.bench.fitted).gearing.seats()
  for (seat, counts) in line.leaves { expect counts.has(puzzle.answer[seat]) }
  if hint is :fit(seat, count, _) { expect line.leaves.has((seat, [count])) }
}

fn count_true_crossed(puzzle: Puzzle, work: Work) -> Int {
  List
    .filled_by(work.notes.size, seat => work.notes[seat].crosses.has(puzzle.answer[seat]))
    .count(it => it)
}

// Follows hints to the end, and returns them.
fn follow_hints(puzzle: Puzzle, take start: Work) -> List<Hint> {
  var work = start, hints = List<Hint>()
  while find_hint(puzzle, work.bench, work.notes) is some(hint) {
    expect_as_worded(hint, puzzle, work)
    before = copy work
    work.follow(hint)
    expect work != before and count_true_crossed(puzzle, work) <= count_true_crossed(puzzle, before)
    if hint is :cross_off(_, line) {
      for (seat, left) in line.leaves {
        expect open_counts(work.bench, seat, work.notes[seat]) == left
      }
    }

    hints.push(hint)
  }

  expect puzzle.is_solved_by(work.bench)
  hints
}

test "hints alone solve a machine, and never rule out the truth" {
  set_time_limit(120s)
  puzzle = set_puzzle(Serial { model: each(Model.all), number: each(1..=5) })
  _ = follow_hints(puzzle, Work(puzzle.riddle.stock))
}

test "hints go on from any sprockets that are right" (seats: List<u8>) {
  set_time_limit(120s)
  puzzle = set_puzzle(Serial { model: :lathe, number: 1 })
  var work = Work(puzzle.riddle.stock)
  for seat in seats.map(number => Int(number) % puzzle.answer.size) {
    work.bench.fit(seat, puzzle.answer[seat])
  }

  _ = follow_hints(puzzle, work)
}

test "hints go on from a scattering of right sprockets on the largest machines" {
  set_time_limit(120s)
  puzzle = set_puzzle(Serial { model: each(Model.loom, Model.orrery), number: each(6, 7) })
  for gap in 2..=4 {
    var work = Work(puzzle.riddle.stock)
    for seat, count in puzzle.answer {
      if seat % gap == 1 { work.bench.fit(seat, count) }
    }

    _ = follow_hints(puzzle, work)
  }
}

test "the machines that need the longest lists take 45 hints or fewer" {
  set_time_limit(120s)
  serial =
    Serial.from_slug(each("orrery-2650", "orrery-138", "loom-4026")) else panic("it's a machine")
  puzzle = set_puzzle(serial)
  expect follow_hints(puzzle, Work(puzzle.riddle.stock)).size <= 45
}

test "a wrong sprocket is pointed out before anything else" {
  puzzle = Puzzle.of(row_riddle()) else panic("the sample has one answer")
  var work = Work(puzzle.riddle.stock)
  work.bench.fit(0, 12)
  work.notes[1].cross_off(8)
  work.bench.fit(4, 10)
  expect find_hint(puzzle, work.bench, work.notes) == :misfit(4, 10)
}
