import ./motion { run }

// Counts the arrangements that fit, by trying every count on every seat and turning the machine.
// It shares nothing with the deduction.
fn count_answers(riddle: Riddle, edit fitted: List<Teeth?>) -> Int {
  for lever in Lever.all {
    motion = run(riddle.machine, lever, fitted)
    if not motion.jams.is_empty() { return 0 }
    for reading in riddle.readings.filter(reading => reading.lever == lever) {
      if motion.speed(reading.shaft) is some(rpm) and rpm != reading.rpm { return 0 }
    }
  }

  seat = fitted.find(none) else return 1
  var answers = 0
  for count in riddle.stock {
    if fitted.has(count) { continue }
    fitted[seat] = count
    answers += count_answers(riddle, edit fitted)
    fitted[seat] = none
  }

  answers
}

test "a search of every arrangement finds just one that fits" {
  set_time_limit(120s)
  riddle = set_puzzle(Serial { model: each(Model.whisk, Model.lathe), number: each(1..=8) }).riddle
  var fitted = List<Teeth?>.filled(riddle.stock.size, none)
  expect count_answers(riddle, edit fitted) == 1
}

test "a puzzle has readings for both lever positions, and none that it could do without" {
  set_time_limit(120s)
  model = each(Model.all)
  riddle = set_puzzle(Serial { model, number: each(1, 2, 3, 500, 9999) }).riddle
  expect riddle.stock.all(count => model.catalog().has(count))
  expect Set.of(riddle.readings.map(reading => reading.lever)).size == 2
  expect riddle.readings.all(reading => is_pleasant(reading.rpm))
  if model.spare_readings > 0 { return }
  for left_out in riddle.readings {
    expect Puzzle.of(Riddle {
      ..riddle,
      readings: riddle.readings.filter(kept => kept != left_out),
    }) is none
  }
}

test "the answer turns every shaft at a pleasant speed, in both positions of the lever" {
  set_time_limit(120s)
  puzzle = set_puzzle(Serial { model: each(Model.all), number: each(1..=10) })
  for lever in Lever.all {
    motion = run(puzzle.riddle.machine, lever, puzzle.answer.map(count => some(count)))
    for shaft in 0..motion.turns.size {
      expect motion.speed(shaft) is some(rpm) and is_pleasant(rpm)
    }
  }
}
