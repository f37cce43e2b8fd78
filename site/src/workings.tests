import test_tabs { BrowserTab, css, open_tab }
import ./testing/machines { hopping_loom, loom, open_machine, orrery, whisk_answer }
import ./testing/screen { status }
import ./testing/steps { fit }

with test_tabs

// Picks a reading by its shaft and its speed.
fn pick(tab: BrowserTab, shaft: Str, lever: Str, rpm: Str) {
  tab.click(css("button[aria-label^='{shaft} reads {rpm} with the lever {lever}']"))
}

// The rows of each fraction in the card, from left to right.
fn fractions(tab: BrowserTab) -> Text {
  tab.texts(css(".workings .fraction > span")).map(row => row.replace(" ", "")).join(" ")
}

fn upshot(tab: BrowserTab) -> Text { tab.texts(css(".upshot")).join("") }

test "one reading is traced back to the crank" {
  tab = open_tab("/")
  pick(tab, "C", "down", "80/9")
  expect tab.is_visible("C’s 80/9 (lever down), divided by the crank’s 12.")
  expect fractions(tab) == "A2×B2 B1×C1 20 27 2²·5 3³"
  expect upshot(tab) == "So A2 × B2 is a multiple of 20, and B1 × C1 is a multiple of 27."
  expect tab.texts(css(".seat:has(.over) .hub")) == ["A2", "B2"]
  expect tab.texts(css(".seat:has(.under) .hub")) == ["B1", "C1"]
}

test "two readings cancel the sprockets that they share, in whichever order they're picked" {
  tab = open_tab("/")
  pick(tab, "C", "up", "63/4")
  pick(tab, "B", "up", "28")
  expect fractions(tab) == "B3 C2 9 16 3² 2⁴"
  pick(tab, "C", "up", "63/4")
  pick(tab, "B", "down", "20")
  expect fractions(tab) == "A2 A1 5 7"
}

test "a third reading starts afresh, and picking the only one again puts it away" {
  tab = open_tab("/")
  pick(tab, "B", "up", "28")
  pick(tab, "C", "up", "63/4")
  pick(tab, "B", "down", "20")
  expect fractions(tab) == "A2 B1 5 3" and tab.count(css(".line[aria-pressed=true]")) == 1
  pick(tab, "B", "down", "20")
  expect fractions(tab) == "" and tab.is_visible("Pick a reading on a gauge")
}

test "fitted sprockets are divided out, and then checked" {
  tab = open_tab("/")
  pick(tab, "B", "up", "28")
  fit(tab, "A1=14")
  expect fractions(tab) == "A1 B1 7 3 1 B1 1 6 1 2·3" and upshot(tab) == ""
  fit(tab, "A1=10")
  expect upshot(tab) == "No whole number of teeth can do that."
  fit(tab, "B1=6")
  expect upshot(tab) == "Your sprockets give 5/3 instead."
  fit(tab, "A1=14")
  expect upshot(tab) == "Your sprockets give 7/3 too."
}

test "a circuit has to come to one" {
  tab = open_machine(loom)
  tab.click("B–C–F–E–B")
  expect tab.is_visible("Once round B–C–F–E–B has to give the same speed back.")
  expect fractions(tab) == "B2×C2×F2×E1 C1×F1×E3×B3 1" and upshot(tab) == ""
  fit(tab, "B2=15 C1=18 C2=21 F1=14 E1=27 B3=30")
  expect tab.texts(css(".remainder .ratio > span")) == ["8", "9"]
  expect upshot(tab) == "So F2 is a multiple of 8, and E3 is a multiple of 9."
}

test "a circuit that the lever changes has an equation for each position" {
  tab = open_machine(hopping_loom)
  tab.click("A–B–E–D–A ▲")
  expect fractions(tab) == "A1×B3×E3×D1 B1×E1×D2×A3 1"
  tab.click("A–B–E–D–A ▼")
  expect fractions(tab) == "A1×B3×E3×D1 B1×E2×D3×A2 1"
}

test "a side that only has to be a multiple of one isn't mentioned" {
  tab = open_machine("loom-17")
  pick(tab, "B", "up", "24")
  expect fractions(tab) == "A2 B1 2" and upshot(tab) == "So A2 is a multiple of 2."
}

test "a machine with two circuits has a button for each, and for the way round both" {
  tab = open_machine(orrery)
  expect tab.texts(css(".circuits button"))
    == ["A–B–F–E–A ▲", "A–B–F–E–A ▼", "B–C–G–F–B", "A–B–C–G–F–E–A ▲", "A–B–C–G–F–E–A ▼"]
}

test "the equation is put away once the machine is solved" {
  tab = open_tab("/")
  pick(tab, "B", "up", "28")
  expect tab.count(css(".role")) == 2
  fit(tab, whisk_answer)
  expect fractions(tab) == "" and tab.count(css(".role")) == 0
}

// These are README.md's steps. Pressing a reading that's picked puts it away.
test "Whisk No. 1 is solved from its readings, by picking just those that each step names" {
  set_time_limit(120s)
  tab = open_tab("/")
  b_up = ("B", "up", "28")
  b_down = ("B", "down", "20")
  steps: List<(List<(Str, Str, Str)>, Str, Str)> = [
    ([b_up], "A1 over B1 is 7/3", "A1=14 B1=6"),
    ([b_up, b_down], "A2 over B1 is 5/3", "A2=10"),
    ([b_down, b_up, ("C", "up", "63/4")], "B3 over C2 is 9/16", "B3=9 C2=16"),
    ([b_down, ("C", "down", "80/9")], "B2 over C1 is 4/9", "B2=8 C1=18"),
  ]
  for (presses, equation, arrangement) in steps {
    for (shaft, lever, rpm) in presses { pick(tab, shaft, lever, rpm) }
    expect tab.name_of(css(".workings > .equation")) == equation
    fit(tab, arrangement)
  }

  expect status(tab) == "Solved! Every reading agrees."
}
