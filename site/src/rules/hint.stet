// Finds a short line of reasoning to one more sprocket, from those that the player has fitted.
import ./bench { Bench }
import ./deduction { Options, Step, count_options, cross_off_taken, possible_steps, take_step }
import ./machine { Seat, Teeth }
import ./puzzle { Puzzle }

// A step, and the counts that are left after it for each empty seat that it's about.
pub data Line { step: Step, leaves: List<(Seat, List<Teeth>)> }

pub type Hint = misfit(seat: Seat, count: Teeth) | next(seat: Seat, count: Teeth, lines: List<Line>)

// There's no hint for a machine that's solved.
pub fn find_hint(puzzle: Puzzle, bench: Bench) -> Hint? {
  for seat, fitted in bench.fitted {
    if fitted is some(count) and count != puzzle.answer[seat] { return :misfit(seat, count) }
  }

  if puzzle.is_solved_by(bench) { return none }
  var steps = reason(possible_steps(puzzle.riddle), bench)
  for at in reverse 0..steps.size {
    fewer = steps[..at] + steps[at + 1..]
    if newly_certain(replay(fewer, bench), bench) is not none { steps = fewer }
  }

  lines =
    List.filled_by(steps.size, at => describe(steps[at], replay(steps[..at + 1], bench), bench))
  (seat, count) = conclusion(lines, replay(steps, bench), bench)
  :next(seat, count, lines)
}

// Takes the easiest step that helps, again and again, until an empty seat has one count left.
fn reason(possible: [Step], bench: Bench) -> List<Step> {
  var options = replay([], bench), taken = List<Step>()
  while newly_certain(options, bench) is none {
    efforts = possible.filter_map(step => (step, try effort(step, options, bench)))
    (step, _) =
      efforts.min_by(((_, cost)) => cost) else panic("the setter solved it by these steps")
    take_step(edit options, step)
    taken.push(step)
  }

  taken
}

// Ranks a step, or returns none if it crosses nothing off. Clues with few empty seats are easiest,
// and then those that leave few counts. Searching the whole machine for a count's seat comes last.
fn effort(step: Step, options: Options, bench: Bench) -> (Int, Int)? {
  var after = copy options
  take_step(edit after, step)
  if count_options(after) == count_options(options) { return none }
  if step is :find_seat(_) { return (bench.stock.size, 0) }
  leaves = describe(step, after, bench).leaves
  (max(leaves.size, 2), leaves.sum(((_, counts)) => counts.size - 1))
}

fn replay(steps: [Step], bench: Bench) -> Options {
  var options: Options =
    bench.fitted.map(fitted => if fitted is some(count) { [count] } else { bench.stock })
  cross_off_taken(edit options)
  for step in steps { take_step(edit options, step) }
  options
}

fn newly_certain(options: Options, bench: Bench) -> Seat? {
  for seat, counts in options {
    if counts.size == 1 and bench.fitted[seat] is none { return seat }
  }

  none
}

fn describe(step: Step, after: Options, bench: Bench) -> Line {
  seats = match step {
    :use_clue(clue) => clue.gearing.seats().filter(seat => bench.fitted[seat] is none)
    :find_seat(count) => [after.find_where(counts => counts.has(count)) else panic("it has a seat")]
  }

  Line { step, leaves: seats.map(seat => (seat, after[seat])) }
}

// This is a seat that the last line settles. With no lines, it's the only seat that's empty.
fn conclusion(lines: [Line], options: Options, bench: Bench) -> (Seat, Teeth) {
  settled = lines.last()?.leaves.first_where(((_, counts)) => counts.size == 1)?.0
  seat =
    settled else newly_certain(options, bench) else panic("the reasoning ends at a certain seat")
  (seat, options[seat][0])
}
