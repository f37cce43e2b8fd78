import ./samples { row_riddle, square }

fn written(clue: Clue, machine: Machine) -> Text {
  over = clue.gearing.over.map(seat => machine.seat_name(seat)).join(" ")
  under = clue.gearing.under.map(seat => machine.seat_name(seat)).join(" ")
  "{over} / {under} = {clue.ratio.text()}"
}

test "each pair of readings gives an equation, without the sprockets that they share" {
  riddle = row_riddle()
  expect clues(riddle).map(clue => written(clue, riddle.machine)) == [
    "A1 / B1 = 2",
    "A1 B2 / B1 C1 = 28/9",
    "B2 / C1 = 14/9",
    "A2 B2 / B1 C2 = 28/15",
    "A2 B2 / C2 A1 = 14/15",
    "A2 C1 / C2 A1 = 3/5",
  ]
}

test "a circuit gives one equation, and a reading on it takes the short way round" {
  reading = Reading { shaft: 3, lever: :down, rpm: Fraction(6) }
  riddle = Riddle { machine: square(), stock: [6, 8, 9, 10, 12, 16, 18, 20], readings: [reading] }
  expect clues(riddle).map(clue => written(clue, riddle.machine))
    == ["A2 B2 C2 D2 / B1 C1 D1 A1 = 1", "A1 / D2 = 1/2"]
}
