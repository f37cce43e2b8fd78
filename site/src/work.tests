type Move = fit | pin | mark(divides: Bool) | cross | cross_all

// Each move is on one seat, and a number picks its count or its power.
test "work that's been played reads back from its save" (moves: List<(u8, u8, Move)>) {
  stock: List<Teeth> = [8, 9, 12, 35]
  powers = notable_powers(stock)
  var work = Work(stock)
  for (place, choice, move) in moves {
    seat = Int(place) % stock.size
    (count, power) = (stock[Int(choice) % stock.size], powers[Int(choice) % powers.size])
    match move {
      :fit => work.bench.fit(seat, count) catch Pinned(_) {}
      :pin => work.bench.toggle_pin(seat)
      :mark(divides) => work.notes[seat].toggle_mark(Mark { power, divides })
      :cross => work.notes[seat].toggle_cross(count)
      :cross_all => work.notes[seat].toggle_all_crosses(stock)
    }
  }

  expect Work.from_saved(json.decode<SavedWork>(json.encode(work.to_saved())), stock) == work
}

test "a saved cross counts once, and is dropped if it isn't in the stock" {
  saved = json.decode<SavedWork>(`{"seats":[{"crosses":[9,7,9,8]}]}`)
  expect Work.from_saved(saved, [8, 9]).notes.map(notes => notes.crosses) == [[9, 8], []]
}

test "a saved pin is dropped if its seat is left empty, and holds a sprocket that's saved twice" {
  seats = [
    `{"teeth":9,"pinned":true}`,
    `{"teeth":9,"pinned":true}`,
    `{"teeth":7,"pinned":true}`,
    `{"pinned":true}`,
    `{"teeth":8}`,
  ]
  saved = json.decode<SavedWork>("\{\"seats\":[{seats.join(",")}]\}")
  bench = Work.from_saved(saved, [6, 8, 9, 10, 12]).bench
  expect bench.fitted == [9, none, none, none, 8]
  expect bench.pinned == [true, false, false, false, false]
}
