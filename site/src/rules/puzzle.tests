import ./samples { reading, row_riddle }

test "a riddle with one answer is a puzzle" {
  expect Puzzle.of(row_riddle())?.answer == [12, 8, 6, 14, 9, 10]
}

test "a riddle isn't a puzzle if its pairs could be rescaled" {
  // The two chains can trade 12 and 6 for 14 and 7.
  readings = [reading(1, :up, 24), reading(1, :down, 18), reading(2, :up, 48)]
  stock: List<Teeth> = [6, 7, 9, 10, 12, 14]
  expect Puzzle.of(Riddle { ..row_riddle(), stock, readings: readings[..1] + readings[2..] })
    is none

  // A2/B1 = 3/2 rules that out, since there's no sprocket of ten and a half teeth.
  expect Puzzle.of(Riddle { ..row_riddle(), stock, readings })?.answer == [12, 9, 6, 14, 7, 10]
}

test "a riddle isn't a puzzle if two sprockets could be swapped" {
  readings = [reading(1, :up, 24), reading(2, :up, 112, 3)]
  expect Puzzle.of(Riddle { ..row_riddle(), readings }) is none
}

test "a riddle isn't a puzzle if nothing fits it" {
  riddle = row_riddle()
  expect Puzzle.of(Riddle { ..riddle, readings: riddle.readings + [reading(1, :down, 17)] }) is none
}
