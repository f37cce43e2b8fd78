// Finds one step that the player could take next, from what their own chart shows.
import ./bench { Bench }
import ./chart { kind_of, open_counts, open_seats }
import ./clue { Clue, clues }
import ./deduction { Options, is_open, use_clue }
import ./machine { Seat, Teeth }
import ./notes { Mark, Notes }
import ./puzzle { Puzzle }

// An equation, and the open counts that it leaves for each of its empty seats.
pub data Line { clue: Clue, leaves: List<(Seat, List<Teeth>)> }

pub type Reason = only_count | only_seat | equation(Line)

pub type Hint =
  | misfit(seat: Seat, count: Teeth)
  | wrong_cross(seat: Seat, count: Teeth)
  | wrong_mark(seat: Seat, mark: Mark)
  | fit(seat: Seat, count: Teeth, reason: Reason)
  | cross_off(cells: List<(Seat, Teeth)>, line: Line)

pub fn Hint.line(self) -> Line? {
  match self {
    :fit(_, _, :equation(line)) | :cross_off(_, line) => line
    else => none
  }
}

// There's no hint for a machine that's solved.
pub fn find_hint(puzzle: Puzzle, bench: Bench, notes: [Notes]) -> Hint? {
  require bench.stock == puzzle.riddle.stock and notes.size == bench.stock.size

  if find_mistake(puzzle.answer, bench, notes) is some(hint) { return hint }
  if puzzle.is_solved_by(bench) { return none }
  find_lone_cell(bench, notes) else use_equation(clues(puzzle.riddle), bench, notes)
}

// This is the only part of a hint that looks at the answer.
fn find_mistake(answer: [Teeth], bench: Bench, notes: [Notes]) -> Hint? {
  for seat, fitted in bench.fitted {
    if fitted is some(count) and count != answer[seat] { return :misfit(seat, count) }
  }

  for seat, count in answer {
    if bench.fitted[seat] is not none { continue }
    if notes[seat].crosses.has(count) { return :wrong_cross(seat, count) }
    if notes[seat].marks.first_where(mark => not mark.allows(count)) is some(mark) {
      return :wrong_mark(seat, mark)
    }
  }

  none
}

// Looks for an open cell that's alone in its row, or else in its column.
fn find_lone_cell(bench: Bench, notes: [Notes]) -> Hint? {
  for seat in 0..notes.size {
    if open_counts(bench, seat, notes[seat]) is [count] { return :fit(seat, count, :only_count) }
  }

  for count in bench.stock {
    if open_seats(bench, notes, count) is [seat] { return :fit(seat, count, :only_seat) }
  }

  none
}

// The setter's deduction uses these same equations, and fewer open cells never make one too much
// work. So while the chart has no mistake and no lone cell, one of them rules something out.
fn use_equation(equations: [Clue], bench: Bench, notes: [Notes]) -> Hint {
  options = options_of(bench, notes)
  lines = equations.map(clue => apply(clue, options, bench))
  useful = lines.filter(line => not ruled_out(line, options).is_empty())
  line = useful.min_by(effort) else panic("the setter solved it by these equations")
  if settled(line) is some((seat, count)) { return :fit(seat, count, :equation(line)) }
  :cross_off(ruled_out(line, options), line)
}

fn options_of(bench: Bench, notes: [Notes]) -> Options {
  List.filled_by(notes.size, seat => {
    if bench.fitted[seat] is some(count) { [count] } else { open_counts(bench, seat, notes[seat]) }
  })
}

fn apply(clue: Clue, options: Options, bench: Bench) -> Line {
  var after = copy options
  use_clue(edit after, clue)
  empty = clue.gearing.seats().filter(seat => bench.fitted[seat] is none)
  Line { clue, leaves: empty.map(seat => (seat, after[seat])) }
}

fn ruled_out(line: Line, options: Options) -> List<(Seat, Teeth)> {
  var cells = List<(Seat, Teeth)>()
  for (seat, left) in line.leaves {
    for count in options[seat] {
      if not left.has(count) { cells.push((seat, count)) }
    }
  }

  cells
}

fn settled(line: Line) -> (Seat, Teeth)? {
  (seat, counts) = try line.leaves.first_where(((_, counts)) => counts.size == 1)
  (seat, counts[0])
}

// An equation that settles a seat comes first. Those with few empty seats are easiest, and then
// those that leave few counts.
fn effort(line: Line) -> (Bool, Int, Int) {
  spare_counts = line.leaves.sum(((_, counts)) => counts.size - 1)
  (settled(line) is none, max(line.leaves.size, 2), spare_counts)
}
