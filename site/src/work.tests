import test_tabs { css, open_tab }
import ./player { hubs, open_saved, status }

// What the first release wrote to the browser has to go on meaning the same. These run the page's
// own JavaScript, where the setter could differ from the one that the rules' tests run.
test "an old link, with an old save of its answer, still opens solved" with test_tabs {
  (slug, answer) = each(
    ("loom-17", "12 28 8 14 9 7 25 22 15 10 30 18 16 27 20 24"),
    ("orrery-9", "12 14 24 32 30 10 25 15 20 11 8 9 35 22 26 28 13 33 21 27"),
  )

  tab = open_saved(slug, answer)
  expect hubs(tab) == answer and status(tab) == "Solved! Every reading agrees."
}

test "old notes, and an old list of solved machines, read back" with test_tabs {
  has_four = `{"power":{"prime":2,"exponent":2},"divides":true}`
  lacks_three = `{"power":{"prime":3,"exponent":1},"divides":false}`
  tab = open_tab("/")
  tab.store(
    :local,
    "teeth/lathe-3",
    `{"seats":[{"teeth":16,"marks":[]},{"marks":[` + "{has_four},{lacks_three}]\}]\}",
  )
  tab.store(
    :local,
    "teeth/progress",
    `{"solved":[{"model":"loom","number":1}],"last_opened":{"model":"lathe","number":3}}`,
  )
  tab.visit("/")
  expect hubs(tab).starts_with("16 A2 B1") and tab.address() == "/?machine=lathe-3"
  expect tab.texts(css("[data-seat=A2] .jottings span")) == ["2²"]
  expect tab.texts(css("[data-seat=A2] .jottings s")) == ["3"]
  expect tab.texts(css(".models small")) == ["3 shafts", "4 shafts", "1 solved", "8 shafts"]
}

type Move = fit | pin | mark(divides: Bool) | cross | cross_all

// Each move is on one seat, and a number picks its count or its power.
test "work that's been played reads back from its save" (moves: List<(u8, u8, Move)>) {
  stock: List<Teeth> = [8, 9, 12, 35]
  powers = notable_powers(stock)
  var work = Work(stock)
  for (place, choice, move) in moves {
    seat = Int(place) % stock.size
    (count, power) = (stock[Int(choice) % stock.size], powers[Int(choice) % powers.size])
    match move {
      :fit => work.bench.fit(seat, count) catch Pinned(_) {}
      :pin => work.bench.toggle_pin(seat)
      :mark(divides) => work.notes[seat].toggle_mark(Mark { power, divides })
      :cross => work.notes[seat].toggle_cross(count)
      :cross_all => work.notes[seat].toggle_all_crosses(stock)
    }
  }

  expect Work.from_saved(json.decode<SavedWork>(json.encode(work.to_saved())), stock) == work
}

test "a saved cross counts once, and is dropped if it isn't in the stock" {
  saved = json.decode<SavedWork>(`{"seats":[{"crosses":[9,7,9,8]}]}`)
  expect Work.from_saved(saved, [8, 9]).notes.map(notes => notes.crosses) == [[9, 8], []]
}

test "a saved pin is dropped if its seat is left empty, and holds a sprocket that's saved twice" {
  seats = [
    `{"teeth":9,"pinned":true}`,
    `{"teeth":9,"pinned":true}`,
    `{"teeth":7,"pinned":true}`,
    `{"pinned":true}`,
    `{"teeth":8}`,
  ]
  saved = json.decode<SavedWork>("\{\"seats\":[{seats.join(",")}]\}")
  bench = Work.from_saved(saved, [6, 8, 9, 10, 12]).bench
  expect bench.fitted == [9, none, none, none, 8]
  expect bench.pinned == [true, false, false, false, false]
}
