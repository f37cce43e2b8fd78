import test_tabs { css, open_tab }
import ./player { hubs, open_saved, status }

// What the first release wrote to the browser has to go on meaning the same. These run the page's
// own JavaScript, where the setter could differ from the one that the rules' tests run.
test "an old link, with an old save of its answer, still opens solved" with test_tabs {
  (slug, answer) = each(
    ("loom-17", "12 28 8 14 9 7 25 22 15 10 30 18 16 27 20 24"),
    ("orrery-9", "12 14 24 32 30 10 25 15 20 11 8 9 35 22 26 28 13 33 21 27"),
  )

  tab = open_saved(slug, answer)
  expect hubs(tab) == answer and status(tab) == "Solved! Every reading agrees."
}

test "old notes, and an old list of solved machines, read back" with test_tabs {
  has_four = `{"power":{"prime":2,"exponent":2},"divides":true}`
  lacks_three = `{"power":{"prime":3,"exponent":1},"divides":false}`
  tab = open_tab("/")
  tab.store(
    :local,
    "teeth/lathe-3",
    `{"seats":[{"teeth":16,"marks":[]},{"marks":[` + "{has_four},{lacks_three}]\}]\}",
  )
  tab.store(
    :local,
    "teeth/progress",
    `{"solved":[{"model":"loom","number":1}],"last_opened":{"model":"lathe","number":3}}`,
  )
  tab.visit("/")
  expect hubs(tab).starts_with("16 A2 B1") and tab.address() == "/?machine=lathe-3"
  expect tab.texts(css("[data-seat=A2] .jottings span")) == ["2²"]
  expect tab.texts(css("[data-seat=A2] .jottings s")) == ["3"]
  expect tab.texts(css(".models small")) == ["3 shafts", "4 shafts", "1 solved", "8 shafts"]
}

// A move either fits one of the stock or toggles a mark, and a number picks which.
test "work that's been played reads back from its save" (moves: List<(u8, u8, Bool?)>) {
  stock: List<Teeth> = [8, 9, 12, 35]
  powers = notable_powers(stock)
  var work = Work(stock)
  for (place, choice, mark) in moves {
    seat = Int(place) % stock.size
    if mark is some(divides) {
      work.notes[seat].toggle(Mark { power: powers[Int(choice) % powers.size], divides })
    } else {
      work.bench.fit(seat, stock[Int(choice) % stock.size])
    }
  }

  expect Work.from_saved(json.decode<SavedWork>(json.encode(work.to_saved())), stock) == work
}
