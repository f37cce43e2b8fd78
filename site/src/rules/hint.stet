// Finds a short line of reasoning to one more sprocket, from those that the player has fitted.
import ./bench { Bench }
import ./deduction {
  Options, Step, count_options, cross_off_taken, is_open, possible_steps, take_step,
}
import ./machine { Seat, Teeth }
import ./puzzle { Puzzle }
import ./quotient { completes }

// A step, and the counts that are left after it for each empty seat that it's about.
pub data Line { step: Step, leaves: List<(Seat, List<Teeth>)> }

pub type Hint = misfit(seat: Seat, count: Teeth) | next(seat: Seat, count: Teeth, lines: List<Line>)

// There's no hint for a machine that's solved.
pub fn find_hint(puzzle: Puzzle, bench: Bench) -> Hint? {
  require bench.stock == puzzle.riddle.stock
  claim (result is none) == puzzle.is_solved_by(bench)
  claim if result is some(:misfit(seat, count)) {
    bench.fitted.get(seat) == some(some(count)) and puzzle.answer[seat] != count
  }

  // Reasoning starts only from sprockets that are right, and no line of it rules out the answer.
  claim if result is some(:next(seat, count, lines)) {
    completes(puzzle.answer, bench.fitted)
      and bench.fitted.get(seat) == some(none)
      and puzzle.answer[seat] == count
      and every line in lines { line.is_true_of(puzzle.answer) }
  }

  // The steps that are shown are enough: no other count on that seat could satisfy them all.
  claim every teeth: List<Teeth> {
    if result is some(:next(seat, count, lines))
        and finishes(teeth, bench)
        and every line in lines { line.step.holds(teeth) } {
      teeth[seat] == count
    }
  }

  for seat, fitted in bench.fitted {
    if fitted is some(count) and count != puzzle.answer[seat] { return :misfit(seat, count) }
  }

  if puzzle.is_solved_by(bench) { return none }
  prove finishes(puzzle.answer, bench)
  possible = possible_steps(puzzle.riddle)
  prove every step in possible { step.holds(puzzle.answer) }
  steps = shorten(reason(possible, bench), bench)
  lines = describe_each(steps, bench)
  (seat, count) = conclusion(lines, replay(steps, bench), bench)
  :next(seat, count, lines)
}

// Leaves out each step that a seat can be settled without.
fn shorten(take all: List<Step>, bench: Bench) -> List<Step> {
  claim every step in result { (old all).has(step) }

  var steps = all
  for at in reverse 0..steps.size {
    fewer = steps[..at] + steps[at + 1..]
    if newly_certain(replay(fewer, bench), bench) is not none { steps = fewer }
  }

  steps
}

// Takes the easiest step that helps, again and again, until an empty seat has one count left.
fn reason(possible: [Step], bench: Bench) -> List<Step> {
  claim every step in result { possible.has(step) }

  var options = replay([], bench), taken = List<Step>()
  while newly_certain(options, bench) is none {
    efforts = possible.filter_map(step => (step, try effort(step, options, bench)))
    (step, _) =
      efforts.min_by(((_, cost)) => cost) else panic("the setter solved it by these steps")
    take_step(edit options, step)
    taken.push(step)
  }

  taken
}

// Ranks a step, or returns none if it crosses nothing off. Clues with few empty seats are easiest,
// and then those that leave few counts. Searching the whole machine for a count's seat comes last.
fn effort(step: Step, options: Options, bench: Bench) -> (Int, Int)? {
  var after = copy options
  take_step(edit after, step)
  if count_options(after) == count_options(options) { return none }
  if step is :find_seat(_) { return (bench.stock.size, 0) }
  leaves = describe(step, after, bench).leaves
  (max(leaves.size, 2), leaves.sum(((_, counts)) => counts.size - 1))
}

fn replay(steps: [Step], bench: Bench) -> Options {
  claim every teeth: List<Teeth> {
    if finishes(teeth, bench) and every step in steps { step.holds(teeth) } {
      is_open(result, teeth)
    }
  }

  var options: Options =
    bench.fitted.map(fitted => if fitted is some(count) { [count] } else { bench.stock })
  cross_off_taken(edit options)
  for step in steps { take_step(edit options, step) }
  options
}

fn newly_certain(options: Options, bench: Bench) -> Seat? {
  claim if result is some(seat) {
    options.get(seat)?.size == 1 and bench.fitted.get(seat) == some(none)
  }

  for seat, counts in options {
    if counts.size == 1 and bench.fitted[seat] is none { return seat }
  }

  none
}

fn describe_each(steps: [Step], bench: Bench) -> List<Line> {
  claim result.size == steps.size and every at, step in steps { result[at].step == step }
  claim every line in result { line.is_about_empty_seats(bench) }
  claim every teeth: List<Teeth> {
    if finishes(teeth, bench) and every step in steps { step.holds(teeth) } {
      every line in result { line.is_true_of(teeth) }
    }
  }

  List.filled_by(steps.size, at => describe(steps[at], replay(steps[..at + 1], bench), bench))
}

fn describe(step: Step, after: Options, bench: Bench) -> Line {
  claim result.step == step and result.is_about_empty_seats(bench)
  claim every teeth: List<Teeth> {
    if is_open(after, teeth) and step.holds(teeth) { result.is_true_of(teeth) }
  }

  seats = match step {
    :use_clue(clue) => clue.gearing.seats()
    :find_seat(count) => [after.find_where(counts => counts.has(count)) else panic("it has a seat")]
  }

  empty = seats.filter(seat => bench.fitted[seat] is none)
  Line { step, leaves: empty.map(seat => (seat, after[seat])) }
}

// This is a seat that the last line settles. With no lines, it's the only seat that's empty.
fn conclusion(lines: [Line], options: Options, bench: Bench) -> (Seat, Teeth) {
  proved require every line in lines { line.is_about_empty_seats(bench) }
  claim bench.fitted.get(result.0) == some(none)
  claim every teeth: List<Teeth> {
    if is_open(options, teeth) and every line in lines { line.is_true_of(teeth) } {
      teeth.get(result.0) == result.1
    }
  }

  if lines.last() is some(last) {
    for (seat, counts) in last.leaves {
      if counts.size == 1 { return (seat, counts[0]) }
    }
  }

  seat = newly_certain(options, bench) else panic("the reasoning ends at a certain seat")
  (seat, options[seat][0])
}

spec fn Line.is_about_empty_seats(self, bench: Bench) -> Bool {
  every (seat, _) in @leaves { bench.fitted.get(seat) == some(none) }
}

spec fn Line.is_true_of(self, teeth: [Teeth]) -> Bool {
  @step.holds(teeth)
    and every (seat, counts) in @leaves { seat < teeth.size and counts.has(teeth[seat]) }
}

// Whether this arrangement fills the bench's empty seats from its tray.
spec fn finishes(teeth: [Teeth], bench: Bench) -> Bool {
  completes(teeth, bench.fitted)
    and teeth.all_distinct(count => count)
    and every count in teeth { bench.stock.has(count) }
}
