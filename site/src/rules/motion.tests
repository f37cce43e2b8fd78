import ./samples { fitting, fixed, row_of_three, square }

fn speeds(machine: Machine, lever: Lever, counts: [Int]) -> Text {
  motion = run(machine, lever, fitting(counts))
  List.filled_by(machine.shafts.size, shaft => motion.speed(shaft)?.text() else "-").join(" ")
}

test "a chain from twelve teeth to six doubles the speed" {
  expect speeds(row_of_three(), :up, [12, 0, 6, 0, 0, 0]) == "12 24 -"
}

test "the lever moves chains onto other sprockets, and speeds stay exact" {
  expect speeds(row_of_three(), :up, [12, 8, 6, 14, 9, 10]) == "12 24 112/3"
  expect speeds(row_of_three(), :down, [12, 8, 6, 14, 9, 10]) == "12 16 112/5"
}

test "a shaft that the crank doesn't reach has no speed" {
  expect speeds(row_of_three(), :up, [0, 8, 6, 14, 9, 10]) == "12 - -"
}

test "a circuit that agrees turns, and is driven from either side" {
  expect speeds(square(), :up, [10, 12, 6, 8, 16, 9, 18, 20]) == "12 24 12 6"
  expect speeds(square(), :up, [10, 0, 6, 8, 16, 9, 18, 20]) == "12 24 12 6"
}

test "a circuit that disagrees jams, and stops the crank" {
  counts = [10, 12, 6, 8, 16, 9, 18, 21]
  expect run(square(), :up, fitting(counts)).jams.size == 1
  expect speeds(square(), :up, counts) == "- - - -"
}

test "a shaft needs two or three seats, and a chain has to end on its own shaft's" {
  good = row_of_three()
  expect Machine.of(good.shafts, good.seats, good.chains) == good
  expect Machine.of(good.shafts, good.seats + [2, 2], good.chains) is none
  expect Machine.of(good.shafts, [0, 0, 1, 1, 2], []) is none
  expect Machine.of(good.shafts, good.seats.reversed(), good.chains) is none
  expect good.seat_name(3) == "B2" and good.seat_name(4) == "C1"
}

test "a seat needs just one chain, and a chain needs two shafts that no other joins" {
  places = square().shafts
  ring = square().chains
  expect Machine.of(places, square().seats, ring[1..].list()) is none
  expect Machine.of(places, square().seats, ring + [ring[0]]) is none
  expect Machine.of(places[..1].list(), [0, 0], [Chain { from: fixed(0, 0), to: fixed(0, 1) }])
    is none
  expect Machine.of(
    places[..2].list(),
    [0, 0, 1, 1],
    [Chain { from: fixed(0, 0), to: fixed(1, 2) }, Chain { from: fixed(1, 3), to: fixed(0, 1) }],
  ) is none
}
