// Solves a riddle as a careful player would, by crossing off the counts that each seat can't have.
// It never guesses, so when one count is left for every seat, no other arrangement can fit.
import ./clue { Clue, clues }
import ./machine { Seat, Teeth }
import ./riddle { Riddle, Trial }
import ./ways { allows, picked, ways }

// The counts that each seat could still have.
pub type Options = List<List<Teeth>>

// A step uses a clue, or notices that a count has only one seat left to go to.
pub type Step = use_clue(Clue) | find_seat(Teeth)

fn possible_steps(riddle: Riddle) -> List<Step> {
  claim every step in result { step.follows_from(riddle) }

  clues(riddle).map(clue => Step.use_clue(clue)) + riddle.stock.map(count => Step.find_seat(count))
}

// Takes steps until none crosses anything off. An arrangement that fits is never crossed off.
pub fn deduce(riddle: Riddle) -> Options {
  claim covers(result, riddle)

  steps = possible_steps(riddle)
  var options: Options = List.filled(riddle.stock.size, riddle.stock)
  loop {
    invariant covers(options, riddle)

    before = count_options(options)
    for step in steps { take_step(edit options, step) }

    if count_options(options) == before { return options }
  }
}

fn count_options(options: Options) -> Int { options.sum(counts => counts.size) }

fn take_step(edit options: Options, step: Step) {
  claim every teeth: List<Teeth> {
    if is_open(old options, teeth) and step.holds(teeth) { is_open(options, teeth) }
  }

  before = count_options(options)
  match step {
    :use_clue(clue) => use_clue(edit options, clue)
    :find_seat(count) => find_seat(edit options, count)
  }

  if count_options(options) < before { cross_off_taken(edit options) }
}

pub fn use_clue(edit options: Options, clue: Clue) {
  claim options.size == old options.size
  claim every seat, counts in options {
    every count in counts { (old options)[seat].has(count) }
  }

  claim every teeth: List<Teeth> {
    if is_open(old options, teeth) and clue.holds(teeth) { is_open(options, teeth) }
  }

  found = ways(clue, options) else return
  seats = clue.gearing.seats()
  for at, seat in seats {
    options[seat].retain(count => found.any(way => way.get(at) == count))
  }
}

fn find_seat(edit options: Options, count: Teeth) {
  claim every teeth: List<Teeth> {
    if is_open(old options, teeth) and teeth.has(count) { is_open(options, teeth) }
  }

  seat = options.find_where(counts => counts.has(count)) else return
  if not options[seat + 1..].any(counts => counts.has(count)) { options[seat] = [count] }
}

// A count that's certain on one seat can't be on another, and that may make more of them certain.
fn cross_off_taken(edit options: Options) {
  claim every teeth: List<Teeth> {
    if is_open(old options, teeth) { is_open(options, teeth) }
  }

  loop {
    before = count_options(options)
    for seat in 0..options.size {
      if options[seat].size == 1 { cross_off_elsewhere(edit options, seat) }
    }

    if count_options(options) == before { return }
  }
}

fn cross_off_elsewhere(edit options: Options, holder: Seat) {
  proved require holder < options.size and options[holder].size == 1
  claim options.size == old options.size
  claim every teeth: List<Teeth> {
    if is_open(old options, teeth) { is_open(options, teeth) }
  }

  taken = options[holder][0]
  for seat in 0..options.size {
    if seat != holder { options[seat].retain(count => count != taken) }
  }
}

// Whether this arrangement of different counts hasn't been crossed off.
pub spec fn is_open(options: [List<Teeth>], teeth: [Teeth]) -> Bool {
  allows(options, teeth) and teeth.all_distinct(count => count)
}

pub spec fn covers(options: [List<Teeth>], riddle: Riddle) -> Bool {
  every trial: Trial {
    if trial.fits(riddle) and riddle.stock.all_distinct(count => count) {
      is_open(options, trial.teeth)
    }
  }
}

pub spec fn Step.holds(self, teeth: [Teeth]) -> Bool {
  match self {
    :use_clue(clue) => clue.holds(teeth)
    :find_seat(count) => teeth.has(count)
  }
}

pub spec fn Step.follows_from(self, riddle: Riddle) -> Bool {
  every trial: Trial {
    if trial.fits(riddle) { @holds(trial.teeth) }
  }
}
