// Finds one step that the player could take next, from what their own chart shows.
import ./bench { Bench }
import ./chart { open_counts, open_seats }
import ./clue { Clue, clues }
import ./deduction { Options, is_open, use_clue }
import ./machine { Seat, Teeth }
import ./notes { Mark, Notes }
import ./puzzle { Puzzle }
import ./quotient { completes }

// An equation, and the open counts that it leaves for each of its empty seats.
pub data Narrowing { clue: Clue, leaves: List<(Seat, List<Teeth>)> }

// Why a count goes on a seat. The last empty seat has only one count too, but needs no chart.
pub type Reason = last_seat | only_count | only_seat | equation(Narrowing)

pub type Hint =
  | misfit(seat: Seat, count: Teeth)
  | wrong_cross(seat: Seat, count: Teeth)
  | wrong_mark(seat: Seat, mark: Mark)
  | fit(seat: Seat, count: Teeth, reason: Reason)
  | cross_off(cells: List<(Seat, Teeth)>, narrowing: Narrowing)

pub fn Hint.narrowing(self) -> Narrowing? {
  match self {
    :fit(_, _, :equation(narrowing)) | :cross_off(_, narrowing) => narrowing
    else => none
  }
}

// There's no hint for a machine that's solved.
pub fn find_hint(puzzle: Puzzle, bench: Bench, notes: [Notes]) -> Hint? {
  require bench.stock == puzzle.riddle.stock and notes.size == bench.stock.size
  claim (result is none) == puzzle.is_solved_by(bench)
  claim if result is some(hint) { hint.is_right(puzzle.answer, bench, notes) }

  // Wrong sprockets come first, and then wrong notes, so reasoning starts only from what's right.
  claim (result is some(:misfit(_, _))) == not completes(puzzle.answer, bench.fitted)
  claim if result is some(:fit(..) | :cross_off(..)) { is_charted(puzzle.answer, bench, notes) }

  // The one step that's shown is enough: it holds for any arrangement that the chart leaves open.
  claim every teeth: List<Teeth> {
    if result is some(hint) and is_charted(teeth, bench, notes) and hint.premise_holds(teeth) {
      hint.conclusion_holds(teeth)
    }
  }

  if find_mistake(puzzle.answer, bench, notes) is some(hint) { return hint }
  if puzzle.is_solved_by(bench) { return none }
  prove is_charted(puzzle.answer, bench, notes)
  find_lone_cell(bench, notes) else use_equation(clues(puzzle.riddle), bench, notes)
}

// This is the only part of a hint that looks at the answer.
fn find_mistake(answer: [Teeth], bench: Bench, notes: [Notes]) -> Hint? {
  proved require answer.size == notes.size == bench.fitted.size
  claim result is not some(:fit(..) | :cross_off(..))
  claim if result is some(hint) { hint.is_right(answer, bench, notes) }
  claim (result is some(:misfit(_, _))) == not completes(answer, bench.fitted)
  claim if result is none {
    every seat, count in answer {
      bench.fitted[seat] == count or notes[seat].are_true_of(count)
    }
  }

  for seat, fitted in bench.fitted {
    if fitted is some(count) and count != answer[seat] { return :misfit(seat, count) }
  }

  for seat, count in answer {
    if bench.fitted[seat] is not none { continue }
    if notes[seat].crosses.has(count) { return :wrong_cross(seat, count) }
    if notes[seat].marks.first_where(mark => not mark.allows(count)) is some(mark) {
      return :wrong_mark(seat, mark)
    }
  }

  none
}

// Looks for an open cell that's alone in its row, or else in its column.
fn find_lone_cell(bench: Bench, notes: [Notes]) -> Hint? {
  proved require notes.size == bench.fitted.size
  claim if result is some(hint) {
    hint is :fit(_, _, :last_seat | :only_count | :only_seat) and hint.follows_from(bench, notes)
  }

  is_last = bench.count_fitted() == bench.stock.size - 1
  for seat in 0..notes.size {
    if open_counts(bench, seat, notes[seat]) is [count] {
      return :fit(seat, count, if is_last { :last_seat } else { :only_count })
    }
  }

  for count in bench.stock {
    if open_seats(bench, notes, count) is [seat] { return :fit(seat, count, :only_seat) }
  }

  none
}

// The setter's deduction uses these same equations, and fewer open cells never make one too much
// work. So while the chart has no mistake and no lone cell, one of them rules something out.
fn use_equation(equations: [Clue], bench: Bench, notes: [Notes]) -> Hint {
  proved require notes.size == bench.fitted.size
  claim result.narrowing() is some(narrowing) and equations.has(narrowing.clue)
  claim result.follows_from(bench, notes)

  options = options_of(bench, notes)
  narrowings = equations.map(clue => apply(clue, options, bench))
  useful = narrowings.filter(narrowing => not ruled_out(narrowing, options).is_empty())
  narrowing = useful.min_by(effort) else panic("the setter solved it by these equations")
  if settled(narrowing) is some((seat, count)) { return :fit(seat, count, :equation(narrowing)) }
  :cross_off(ruled_out(narrowing, options), narrowing)
}

fn options_of(bench: Bench, notes: [Notes]) -> Options {
  proved require notes.size == bench.fitted.size
  claim result.size == notes.size
  claim every seat, counts in result {
    if bench.fitted[seat] is none {
      every count in counts { is_open_cell(bench, notes, seat, count) }
    }
  }

  claim every teeth: List<Teeth> {
    if is_charted(teeth, bench, notes) { is_open(result, teeth) }
  }

  List.filled_by(notes.size, seat => {
    if bench.fitted[seat] is some(count) { [count] } else { open_counts(bench, seat, notes[seat]) }
  })
}

fn apply(clue: Clue, options: Options, bench: Bench) -> Narrowing {
  claim result.clue == clue
  claim every (seat, counts) in result.leaves {
    bench.fitted.get(seat) == some(none)
      and seat < options.size
      and every count in counts { options[seat].has(count) }
  }

  claim every teeth: List<Teeth> {
    if is_open(options, teeth) and clue.holds(teeth) { result.is_true_of(teeth) }
  }

  var after = copy options
  use_clue(edit after, clue)
  empty = clue.gearing.seats().filter(seat => bench.fitted[seat] is none)
  Narrowing { clue, leaves: empty.map(seat => (seat, after[seat])) }
}

fn ruled_out(narrowing: Narrowing, options: Options) -> List<(Seat, Teeth)> {
  claim every (seat, count) in result {
    seat < options.size
      and options[seat].has(count)
      and any (other, left) in narrowing.leaves { other == seat and not left.has(count) }
  }

  var cells = List<(Seat, Teeth)>()
  for (seat, left) in narrowing.leaves {
    for count in options[seat] {
      if not left.has(count) { cells.push((seat, count)) }
    }
  }

  cells
}

fn settled(narrowing: Narrowing) -> (Seat, Teeth)? {
  (seat, counts) = try narrowing.leaves.first_where(((_, counts)) => counts.size == 1)
  (seat, counts[0])
}

// An equation that settles a seat comes first. Those with few empty seats are easiest, and then
// those that leave few counts.
fn effort(narrowing: Narrowing) -> (Bool, Int, Int) {
  spare_counts = narrowing.leaves.sum(((_, counts)) => counts.size - 1)
  (settled(narrowing) is none, max(narrowing.leaves.size, 2), spare_counts)
}

// Whether this arrangement of different counts uses only cells that are fitted or open.
pub spec fn is_charted(teeth: [Teeth], bench: Bench, notes: [Notes]) -> Bool {
  teeth.size == bench.fitted.size
    and teeth.all_distinct(count => count)
    and every seat, count in teeth {
      bench.fitted[seat] == count or is_open_cell(bench, notes, seat, count)
    }
}

spec fn is_open_cell(bench: Bench, notes: [Notes], seat: Seat, count: Teeth) -> Bool {
  seat < notes.size
    and seat < bench.fitted.size
    and bench.stock.has(count)
    and bench.fitted[seat] is none
    and not bench.fitted.has(count)
    and notes[seat].are_true_of(count)
}

// What a hint calls wrong is there and is wrong, and what it reasons from and to is true.
pub spec fn Hint.is_right(self, answer: [Teeth], bench: Bench, notes: [Notes]) -> Bool {
  match self {
    :misfit(seat, count) =>
      bench.fitted.get(seat) == some(some(count)) and answer.get(seat) != count
    :wrong_cross(seat, count) => bench.fitted.get(seat) == some(none)
      and notes[seat].crosses.has(count)
      and answer.get(seat) == count
    :wrong_mark(seat, mark) => bench.fitted.get(seat) == some(none)
      and notes[seat].marks.has(mark)
      and not mark.is_true_of(answer[seat])
    :fit(..) | :cross_off(..) =>
      @is_about_open_cells(bench, notes) and @premise_holds(answer) and @conclusion_holds(answer)
  }
}

spec fn Hint.follows_from(self, bench: Bench, notes: [Notes]) -> Bool {
  @is_about_open_cells(bench, notes) and every teeth: List<Teeth> {
    if is_charted(teeth, bench, notes) and @premise_holds(teeth) { @conclusion_holds(teeth) }
  }
}

spec fn Hint.is_about_open_cells(self, bench: Bench, notes: [Notes]) -> Bool {
  match self {
    :fit(seat, count, _) => is_open_cell(bench, notes, seat, count)
    :cross_off(cells, _) => cells.size > 0
      and every (seat, count) in cells { is_open_cell(bench, notes, seat, count) }
    else => false
  }
}

// What a hint takes from outside the chart: its equation, or that its count goes somewhere.
spec fn Hint.premise_holds(self, teeth: [Teeth]) -> Bool {
  match self {
    :fit(_, _, :equation(narrowing)) | :cross_off(_, narrowing) => narrowing.clue.holds(teeth)
    :fit(_, count, :only_seat) => teeth.has(count)
    else => true
  }
}

spec fn Hint.conclusion_holds(self, teeth: [Teeth]) -> Bool {
  match self {
    :fit(seat, count, :equation(narrowing)) =>
      narrowing.is_true_of(teeth) and teeth.get(seat) == count
    :fit(seat, count, _) => teeth.get(seat) == count
    :cross_off(cells, narrowing) => narrowing.is_true_of(teeth)
      and every (seat, count) in cells { teeth.get(seat) != count }
    else => true
  }
}

spec fn Narrowing.is_true_of(self, teeth: [Teeth]) -> Bool {
  every (seat, counts) in @leaves { seat < teeth.size and counts.has(teeth[seat]) }
}
