// A riddle that's known to have exactly one answer.
import ./bench { Bench }
import ./deduction { deduce }
import ./machine { Lever, Machine, Teeth }
import ./motion { Motion, run }
import ./riddle { Riddle, Trial }

pub type Puzzle { pub readonly riddle: Riddle, pub readonly answer: List<Teeth> }
  claim @riddle.stock.all_distinct(count => count)
  claim any trial: Trial { trial.fits(@riddle) and trial.teeth == @answer }

  // No rescaled or swapped arrangement fits, and nor does any other.
  claim every trial: Trial {
    if trial.fits(@riddle) { trial.teeth == @answer }
  }

// Returns none unless deduction alone settles every seat, and the machine then gives the readings.
pub fn Puzzle.of(riddle: Riddle) -> Puzzle? {
  claim if result is some(puzzle) { puzzle.riddle == riddle }

  if not are_different(riddle.stock) or riddle.stock.size != riddle.machine.seats.size {
    return none
  }

  options = deduce(riddle)
  if options.any(counts => counts.size != 1) { return none }
  answer = options.map(counts => counts[0])
  if answer.sorted() != riddle.stock { return none }
  trial = Trial {
    teeth: answer,
    up: try turns_as_read(riddle, :up, answer),
    down: try turns_as_read(riddle, :down, answer),
  }

  prove trial.fits(riddle)
  Puzzle { riddle, answer: trial.teeth }
}

// The game calls a machine solved exactly when its sprockets fit the riddle.
pub fn Puzzle.is_solved_by(self, bench: Bench) -> Bool {
  claim result == any trial: Trial {
    trial.fits(@riddle) and bench.fitted == trial.teeth.map(count => some(count))
  }

  bench.fitted == @answer.map(count => some(count))
}

// The turns that the shafts make, if the machine runs and gives this lever position's readings.
fn turns_as_read(riddle: Riddle, lever: Lever, teeth: [Teeth]) -> List<Int>? {
  proved require teeth.size == riddle.machine.seats.size
  claim if result is some(turns) {
    riddle.machine.can_turn(lever, teeth, turns) and every reading in riddle.readings {
      if reading.lever == lever { reading.is_given_by(turns) }
    }
  }

  motion = run(riddle.machine, lever, teeth.map(count => some(count)))
  if not motion.jams.is_empty() { return none }
  for reading in riddle.readings {
    if reading.shaft >= motion.turns.size { return none }
    if reading.lever == lever and motion.speed(reading.shaft) != reading.rpm { return none }
  }

  motion.turns
}

fn are_different(counts: [Teeth]) -> Bool {
  claim result == counts.all_distinct(count => count)

  for at, count in counts {
    if counts[..at].has(count) { return false }
  }

  true
}
