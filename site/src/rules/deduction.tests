import ./samples { reading, row_riddle }

test "three readings settle the sample" {
  expect deduce(row_riddle()) == [[12], [8], [6], [14], [9], [10]]
}

test "a reading that a rescaled pair also gives settles neither seat" {
  riddle = Riddle { ..row_riddle(), stock: [6, 7, 9, 10, 12, 14], readings: [reading(1, :up, 24)] }
  options = deduce(riddle)
  expect options[0] == [12, 14] and options[2] == [6, 7]
}

test "a count that only one seat can take goes there" {
  var options: Options = [[6, 8], [6, 8, 9], [6, 8]]
  take_step(edit options, :find_seat(8))
  expect count_options(options) == 7
  take_step(edit options, :find_seat(9))
  expect options == [[6, 8], [9], [6, 8]]
}

test "crossing off one certain count can make another certain" {
  var options: Options = [[6, 8, 9], [6, 8], [6]]
  cross_off_taken(edit options)
  expect options == [[9], [8], [6]]
}
