// What earlier releases wrote to the browser has to go on meaning the same. So each save here is
// the text that they wrote, and none is made by today's code.
import test_tabs { css, open_tab }
import ./testing/screen { count_crosses, counts, hubs, pins, status }
import ./testing/steps { seat }

with test_tabs

const solved_loom_17 = `{"seats":[`
  + `{"teeth":12,"marks":[]},{"teeth":28,"marks":[]},{"teeth":8,"marks":[]},`
  + `{"teeth":14,"marks":[]},{"teeth":9,"marks":[]},{"teeth":7,"marks":[]},`
  + `{"teeth":25,"marks":[]},{"teeth":22,"marks":[]},{"teeth":15,"marks":[]},`
  + `{"teeth":10,"marks":[]},{"teeth":30,"marks":[]},{"teeth":18,"marks":[]},`
  + `{"teeth":16,"marks":[]},{"teeth":27,"marks":[]},{"teeth":20,"marks":[]},`
  + `{"teeth":24,"marks":[]}]}`

const solved_orrery_9 = `{"seats":[`
  + `{"teeth":12,"marks":[]},{"teeth":14,"marks":[]},{"teeth":24,"marks":[]},`
  + `{"teeth":32,"marks":[]},{"teeth":30,"marks":[]},{"teeth":10,"marks":[]},`
  + `{"teeth":25,"marks":[]},{"teeth":15,"marks":[]},{"teeth":20,"marks":[]},`
  + `{"teeth":11,"marks":[]},{"teeth":8,"marks":[]},{"teeth":9,"marks":[]},`
  + `{"teeth":35,"marks":[]},{"teeth":22,"marks":[]},{"teeth":26,"marks":[]},`
  + `{"teeth":28,"marks":[]},{"teeth":13,"marks":[]},{"teeth":33,"marks":[]},`
  + `{"teeth":21,"marks":[]},{"teeth":27,"marks":[]}]}`

// These run the page's own JavaScript, where the setter could differ from the one that the rules'
// tests run.
test "an old link, with an old save of its answer, still opens solved" {
  (slug, save, shown) = each(
    ("loom-17", solved_loom_17, "12 28 8 14 9 7 25 22 15 10 30 18 16 27 20 24"),
    ("orrery-9", solved_orrery_9, "12 14 24 32 30 10 25 15 20 11 8 9 35 22 26 28 13 33 21 27"),
  )

  tab = open_tab("/")
  tab.store(:local, "teeth/{slug}", save)
  tab.visit("/?machine={slug}")
  expect hubs(tab) == shown and status(tab) == "Solved! Every reading agrees."
}

test "old notes, and an old list of solved machines, read back" {
  save = `{"seats":[{"teeth":16,"marks":[]},{"marks":[`
    + `{"power":{"prime":2,"exponent":2},"divides":true},`
    + `{"power":{"prime":3,"exponent":1},"divides":false}]}]}`
  progress = `{"solved":[{"model":"loom","number":1}],"last_opened":{"model":"lathe","number":3}}`
  tab = open_tab("/")
  tab.store(:local, "teeth/lathe-3", save)
  tab.store(:local, "teeth/progress", progress)
  tab.visit("/")
  expect hubs(tab).starts_with("16 A2 B1") and tab.address() == "/?machine=lathe-3"
  expect tab.texts(css("[data-seat=A2] .jottings span")) == ["2²"]
  expect tab.texts(css("[data-seat=A2] .jottings s")) == ["3"]
  expect tab.texts(css(".models small")) == ["3 shafts", "4 shafts", "1 solved", "8 shafts"]
}

test "a save from before there were crosses opens with its work, and no cross" {
  save = `{"seats":[{"teeth":14,"marks":[]},{"marks":[]},{"marks":[]},{"marks":[]},{"marks":[]},`
    + `{"marks":[{"power":{"prime":3,"exponent":1},"divides":true}]},{"marks":[]}]}`
  tab = open_tab("/")
  tab.store(:local, "teeth/whisk-1", save)
  tab.reload()
  tab.click("Chart")
  expect counts(tab, "A1", "fitted") == "14" and counts(tab, "C1", "open") == "6 9 18"
  expect count_crosses(tab) == 0
}

test "a save from before there were pins opens with all its work, and none" {
  save = `{"seats":[{"teeth":14,"marks":[],"crosses":[]},{"marks":[],"crosses":[]},`
    + `{"marks":[],"crosses":[]},{"marks":[],"crosses":[]},{"marks":[],"crosses":[]},`
    + `{"marks":[{"power":{"prime":3,"exponent":1},"divides":true}],"crosses":[9]},`
    + `{"marks":[],"crosses":[]}]}`
  tab = open_tab("/")
  tab.store(:local, "teeth/whisk-1", save)
  tab.reload()
  tab.click(seat("C1"))
  expect hubs(tab) == "14 A2 B1 B2 B3 C1 C2" and pins(tab) == ""
  expect tab.attribute("Has 3", "aria-pressed") == "true" and tab.is_visible("C1, 9 teeth, crossed")
}
