import random
import ../work { Work }
import ./model { Model, Serial, last_number }
import ./notes { notable_powers }
import ./primes { Power }
import ./samples { row_riddle }
import ./setter { set_puzzle }

// What the card's sentences take for granted about a hint, and that it's true of the answer.
fn expect_as_worded(hint: Hint, puzzle: Puzzle, work: Work) {
  if hint is :fit(seat, count, reason) {
    expect work.bench.fitted[seat] is none and count == puzzle.answer[seat]
    expect (reason == :last_seat) == (work.bench.fitted.count(it => it is none) == 1)
  }

  narrowing = hint.narrowing() else return
  expect narrowing.leaves.map(leaf => leaf.0)
    == narrowing.clue.remainder(work.bench.fitted).gearing.seats()
  for (seat, counts) in narrowing.leaves { expect counts.has(puzzle.answer[seat]) }
  if hint is :fit(seat, count, _) { expect narrowing.leaves.has((seat, [count])) }
}

fn count_true_crossed(puzzle: Puzzle, work: Work) -> Int {
  List
    .filled_by(work.notes.size, seat => work.notes[seat].crosses.has(puzzle.answer[seat]))
    .count(it => it)
}

// Follows hints to the end, and returns them.
fn follow_hints(puzzle: Puzzle, take start: Work) -> List<Hint> {
  var work = start, hints = List<Hint>()
  while find_hint(puzzle, work.bench, work.notes) is some(hint) {
    expect_as_worded(hint, puzzle, work)
    before = copy work
    work.follow(hint)
    expect work != before and count_true_crossed(puzzle, work) <= count_true_crossed(puzzle, before)
    for seat, count in before.bench.fitted {
      if before.bench.pinned[seat] { expect work.bench.fitted[seat] == count }
    }

    if hint is :cross_off(_, narrowing) {
      for (seat, left) in narrowing.leaves {
        expect open_counts(work.bench, seat, work.notes[seat]) == left
      }
    }

    hints.push(hint)
  }

  expect puzzle.is_solved_by(work.bench)
  hints
}

// slow/every_hint.sh calls this for each hundred serials. The first hundred is 0.
fn expect_hints_solve(model: Model, hundred: Int) {
  for number in 100 * hundred + 1..=min(100 * hundred + 100, last_number) {
    puzzle = set_puzzle(Serial { model, number })
    _ = follow_hints(puzzle, Work(puzzle.riddle.stock))
  }
}

test "hints solve each of the first hundred Lathes" {
  set_time_limit(120s)
  expect_hints_solve(:lathe, 0)
}

test "hints alone solve a machine, and never rule out the truth" {
  set_time_limit(120s)
  puzzle = set_puzzle(Serial { model: each(Model.all), number: each(1..=5) })
  _ = follow_hints(puzzle, Work(puzzle.riddle.stock))
}

test "hints go on from any sprockets that are right" (seats: List<u8>) {
  set_time_limit(120s)
  puzzle = set_puzzle(Serial { model: :lathe, number: 1 })
  var work = Work(puzzle.riddle.stock)
  for seat in seats.map(number => Int(number) % puzzle.answer.size) {
    work.bench.fit(seat, puzzle.answer[seat])
  }

  _ = follow_hints(puzzle, work)
}

test "hints go on from a scattering of right sprockets on the largest machines" {
  set_time_limit(120s)
  puzzle = set_puzzle(Serial { model: each(Model.loom, Model.orrery), number: each(6, 7) })
  for gap in 2..=4 {
    var work = Work(puzzle.riddle.stock)
    for seat, count in puzzle.answer {
      if seat % gap == 1 { work.bench.fit(seat, count) }
    }

    _ = follow_hints(puzzle, work)
  }
}

test "the machines that need the longest lists take 45 hints or fewer" {
  set_time_limit(120s)
  serial =
    Serial.from_slug(each("orrery-2650", "orrery-138", "loom-4026")) else panic("it's a machine")
  puzzle = set_puzzle(serial)
  expect follow_hints(puzzle, Work(puzzle.riddle.stock)).size <= 45
}

test "a wrong sprocket is pointed out before anything else" {
  puzzle = Puzzle.of(row_riddle()) else panic("the sample has one answer")
  var work = Work(puzzle.riddle.stock)
  work.bench.fit(0, 12)
  work.notes[1].cross_off(8)
  work.bench.fit(4, 10)
  expect find_hint(puzzle, work.bench, work.notes) == :misfit(4, 10)
}

// A slow model of the six kinds of hint, which shares no code with the chart or the search.
fn is_denied(notes: Notes, count: Teeth) -> Bool {
  notes.crosses.has(count)
    or notes.marks.any(mark => (count % mark.power.value() == 0) != mark.divides)
}

fn model_rows(work: Work) -> List<List<Teeth>> {
  fitted = work.bench.fitted
  List.filled_by(fitted.size, seat => {
    if fitted[seat] is some(count) { return [count] }
    work.bench.stock.filter(
      count => not fitted.has(count) and not is_denied(work.notes[seat], count)
    )
  })
}

// The cells that no solution of the equation uses, or no cells if it has too many combinations.
fn model_ruled_out(clue: Clue, rows: [List<Teeth>]) -> List<(Seat, Teeth)> {
  seats = clue.gearing.over + clue.gearing.under
  var combinations = 1, used = Set<(Seat, Teeth)>()
  for seat in seats { combinations *= rows[seat].size }
  if combinations > 500 { return [] }
  for number in 0..combinations {
    var rest = number, left: Int = clue.ratio.bottom, right: Int = clue.ratio.top
    var way = List<(Seat, Teeth)>()
    for seat in seats {
      count = rows[seat][rest % rows[seat].size]
      rest /= rows[seat].size
      if clue.gearing.over.has(seat) { left *= count } else { right *= count }
      way.push((seat, count))
    }

    if left == right and Set.of(way.map(cell => cell.1)).size == way.size {
      for cell in way { used.add(cell) }
    }
  }

  seats.flat_map(seat => rows[seat].map(count => (seat, count))).filter(cell => not used.has(cell))
}

fn model_kind(puzzle: Puzzle, work: Work) -> Int {
  (fitted, rows) = (work.bench.fitted, model_rows(work))
  seats = List<Seat>.filled_by(fitted.size, seat => seat)
  empty = seats.filter(seat => fitted[seat] is none)
  if seats.any(seat => not empty.has(seat) and fitted[seat] != puzzle.answer[seat]) { return 1 }
  if empty.any(seat => is_denied(work.notes[seat], puzzle.answer[seat])) { return 2 }
  if empty.any(seat => rows[seat].size == 1) { return 3 }
  if work.bench.stock.any(count => empty.count(seat => rows[seat].has(count)) == 1) { return 4 }
  for clue in clues(puzzle.riddle) {
    gone = model_ruled_out(clue, rows)
    if empty.any(seat => gone.count(cell => cell.0 == seat) == rows[seat].size - 1) { return 5 }
  }

  6
}

table kind_number(hint: Hint) -> Int {
  :misfit(_, _)                           => 1
  :wrong_cross(_, _) or :wrong_mark(_, _) => 2
  :fit(_, _, :last_seat | :only_count)    => 3
  :fit(_, _, :only_seat)                  => 4
  :fit(_, _, :equation(_))                => 5
  :cross_off(_, _)                        => 6
}

// Sprockets, pins, marks and crosses that are put anywhere, rightly or not, and thickly or thinly.
fn scribbled(stock: [Teeth], seed: u16) -> Work {
  var rng = random.new(seed), work = Work(stock)
  (fits, marks, crosses) = (rng.float().pow(2.0), rng.float().pow(4.0), rng.float().pow(3.0))
  for seat in 0..stock.size {
    if rng.chance(fits) { work.bench.fit(seat, stock[rng.below(stock.size)]) }
    for power in notable_powers(stock) {
      if rng.chance(marks) {
        work.notes[seat].toggle_mark(Mark { power, divides: rng.chance(0.3) })
      }
    }

    for count in stock {
      if rng.chance(crosses) { work.notes[seat].cross_off(count) }
    }
  }

  pins = rng.float()
  for seat in 0..stock.size {
    if rng.chance(pins) { work.bench.toggle_pin(seat) }
  }

  work
}

test "from any work at all, hints solve the machine, and each is the first kind that applies" {
  set_time_limit(120s)
  puzzle = set_puzzle(Serial { model: each(Model.all), number: each(3, 138, 2650, 4026) })
  for seed in 0..12 {
    var work = scribbled(puzzle.riddle.stock, u16(seed))
    for hint in follow_hints(puzzle, work) {
      expect kind_number(hint) == model_kind(puzzle, work)
      if hint is :cross_off(cells, narrowing) {
        expect cells == model_ruled_out(narrowing.clue, model_rows(work))
      }

      work.follow(hint)
    }
  }
}

test "a wrong note on a seat that has its right sprocket is left alone" {
  puzzle = Puzzle.of(row_riddle()) else panic("the sample has one answer")
  var work = Work(puzzle.riddle.stock)
  work.notes[0].cross_off(12)
  work.notes[0].toggle_mark(Mark { power: Power { prime: 7, exponent: 1 }, divides: true })
  work.bench.fit(0, 12)
  expect follow_hints(puzzle, work).all(hint => hint is :fit(..) | :cross_off(..))
}

test "hints solve a machine that has a wrong sprocket pinned on every seat" {
  set_time_limit(120s)
  puzzle = set_puzzle(Serial { model: each(Model.all), number: 5 })
  size = puzzle.answer.size
  var work = Work(puzzle.riddle.stock)
  for seat in 0..size {
    work.bench.fit(seat, puzzle.answer[(seat + 1) % size])
    work.bench.toggle_pin(seat)
  }

  expect follow_hints(puzzle, work).count(hint => hint is :misfit(..)) == 2 * size
}
