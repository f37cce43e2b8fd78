import test_tabs { BrowserTab, css, open_tab }
import ./testing/machines { open_machine, whisk, whisk_answer }
import ./testing/screen { count_crosses, counts, hubs, status }
import ./testing/steps { card_cell, cell, fit, pin, press_each, row_button, seat }

with test_tabs

test "a hint first says where to look, then why, and then fits the sprocket" {
  tab = open_tab("/")
  tab.click("Give me a hint")
  expect tab.is_visible("A1 can be worked out now. Start from the equation in the workings.")
  expect tab.is_visible("B’s 28 (lever up), divided by the crank’s 12.")
  expect not tab.is_visible("So A1 has 14 teeth.")
  tab.click("Show me how")
  expect tab.texts(css(".leaves")) == ["From the chart, A1 must be 14; B1 must be 6."]
  expect tab.is_visible("So A1 has 14 teeth.")
  tab.click("Fit 14 on A1")
  expect hubs(tab) == "14 A2 B1 B2 B3 C1 C2" and tab.is_visible("Give me a hint")
}

test "a hint doesn't send the player to the workings when they show another equation" {
  tab = open_tab("/")
  tab.click("Give me a hint")
  tab.click("C reads 80/9 with the lever down")
  expect not tab.has_text(css(".hint"), "in the workings")
}

test "whatever is picked after a hint, the equation that it points to is the one it starts from" {
  set_time_limit(120s)
  tab = open_machine("loom-17")
  tab.click("Give me a hint")
  start = tab.name_of(css(".workings .equation"))
  for _ in 0..2 {
    tab.click(
      each(
        "B reads 24 with the lever up",
        "B reads 72/7 with the lever down",
        "E reads 12 with the lever up",
        "A–B–E–D–A ▲",
      )
    )
    card = if tab.has_text(css(".hint"), "in the workings") { ".workings" } else { ".hint" }
    expect tab.count(css("{card} .equation")) == 1 and tab.name_of(css("{card} .equation")) == start
  }

  tab.click("Show me how")
  expect tab.name_of(css(".reasoning:first-child .equation")) == start
}

test "a hint finds a wrong sprocket, and takes it off" {
  tab = open_tab("/")
  fit(tab, "A1=14 B2=9")
  tab.click("Give me a hint")
  expect tab.texts(css(".hint p")) == ["A sprocket that you’ve fitted is on the wrong seat."]
  tab.click("Show me which")
  expect tab.is_visible("B2 doesn’t have 9 teeth.")
  tab.click("Take it off")
  expect hubs(tab) == "14 A2 B1 B2 B3 C1 C2"
}

test "a hint unpins a wrong sprocket before it takes it off, and each is one Undo" {
  set_time_limit(120s)
  tab = open_tab("/")
  fit(tab, "A1=14 B2=9")
  pin(tab, "A1 B2")
  explain(tab)
  tab.click("Unpin it")
  expect tab.is_visible("Seat B2, 9 teeth") and tab.is_visible("B2 doesn’t have 9 teeth.")
  tab.click("Take it off")
  expect tab.is_visible("Seat B2, empty") and tab.is_visible("Seat A1, 14 teeth, pinned")
  for label in ["Seat B2, 9 teeth", "Seat B2, 9 teeth, pinned"] {
    tab.click("Undo")
    expect tab.is_visible(label)
  }
}

test "a hint stays when its sprocket is pinned, and then no longer offers to take it off" {
  tab = open_tab("/")
  fit(tab, "B2=9")
  explain(tab)
  expect tab.texts(css(".hint button")) == ["Take it off"]
  pin(tab, "B2")
  expect tab.texts(css(".hint p, .hint button")) == ["B2 doesn’t have 9 teeth.", "Unpin it"]
}

test "a hint goes away when a sprocket moves" {
  tab = open_tab("/")
  tab.click("Give me a hint")
  tab.click("Show me how")
  fit(tab, "C1=14")
  expect tab.count(css(".hint p")) == 0 and tab.is_visible("Give me a hint")
}

// Every pair of these is tried, so each move is followed by each way of taking it back.
test "once a sprocket has moved, there's no hint until another is asked for" {
  set_time_limit(120s)
  tab = open_tab("/")
  tab.click(seat("A1"))
  press_each(tab, "1 4 h")
  var has_moved = false
  for _ in 0..2 {
    press_each(tab, each("8", "1 4", "backspace", "ctrl+z", "ctrl+shift+z"))
    if hubs(tab) != "14 A2 B1 B2 B3 C1 C2" { has_moved = true }
    expect tab.is_visible("Give me a hint") == has_moved
  }
}

// Asks for a hint, and for its second part.
fn explain(tab: BrowserTab) {
  for _ in 0..2 { tab.click(css(".hint button")) }
}

// Follows so many hints, and returns what their equations left.
fn follow(tab: BrowserTab, hints: Int) -> List<Text> {
  var leaves = List<Text>()
  for _ in 0..hints {
    explain(tab)
    leaves.append(tab.texts(css(".leaves")))
    tab.click(css(".hint button"))
  }

  leaves
}

test "hints lead all the way through a machine that needs crosses before a sprocket" {
  set_time_limit(120s)
  tab = open_machine("lathe-3")

  // From 6, 9, 10, 12, 14, 16, 20 and 24: A1/B1 = 2/3, C2/D1 = 4/3, and then A1·C2/(D2·A2) = 16/7.
  expect follow(tab, 3) == [
    "From the chart, A1 can be 6 or 16; B1 can be 9 or 24.",
    "From the chart, C2 can be 12 or 16; D1 can be 9 or 12.",
    "From the chart, A1 must be 16; C2 must be 12; D2 can be 6 or 14; A2 can be 6 or 14.",
  ]
  tab.click("Give me a hint")
  expect tab.is_visible("C2 can be worked out now. Look along its row of the chart.")
  tab.click("Show me how")
  expect tab.texts(css(".hint p"))
    == ["The 12 is the only count left for C2.", "So C2 has 12 teeth."]
  tab.click("Fit 12 on C2")
  _ = follow(tab, 6)
  expect status(tab) == "Solved! Every reading agrees." and tab.count(css(".hint")) == 0
}

test "a long line of reasoning comes an equation at a time, until a count has one seat left" {
  set_time_limit(120s)
  tab = open_machine("orrery-2650")
  fit(tab, "F3=9 G2=20")
  expect follow(tab, 3) == [
    "From the chart, C2 can be 15 or 30; D1 can be 13 or 26.",
    "From the chart, B3 can be 10 or 15; F1 can be 12 or 18.",
    "From the chart, E2 can be 10 or 15; F2 can be 18 or 27.",
  ]

  // 42/13 over 35/3 is 18/65, and dividing out F3/G2, which is 9/20, leaves 8/13.
  explain(tab)
  expect tab.texts(css(".hint p")) == [
    "H’s 42/13 (lever down), divided by F’s 35/3 (lever down). With your sprockets, that leaves:",
    "From the chart, G3 can be 8 or 16; H2 can be 13 or 26.",
    "That rules out 32 open cells.",
  ]
  expect tab.texts(css(".hint .equation")) == ["G3 H2 = 8 13 = 2³ 13"]
  tab.click("Cross off the rest")
  expect follow(tab, 5) == [
    "From the chart, G3 can be 8 or 16; H1 can be 14 or 28.",
    "From the chart, A1 can be 14, 21 or 28; B1 can be 12, 18 or 24.",
    "From the chart, A2 can be 14, 21 or 28; E1 can be 8, 12 or 16.",
    "From the chart, C3 can be 12, 18, 21 or 24; G1 can be 16, 24, 28 or 32.",
    "From the chart, B2 can be 8, 11, 12, 13, 14, 15 or 16; C1 can be 16, 22, 24, 26, 28, 30 or 32.",
  ]

  // Every seat but D2 is either fitted or named above, and none of them can be 33.
  explain(tab)
  expect tab.texts(css(".hint p"))
    == ["D2 is the only seat left for the 33.", "So D2 has 33 teeth."]
  tab.click("Fit 33 on D2")
  expect tab.is_visible("Seat D2, 33 teeth")
}

test "the hint for the last seat needs no equation" {
  tab = open_tab("/")
  fit(tab, whisk_answer.replace(" B2=8", ""))
  tab.click("Give me a hint")
  expect tab.texts(css(".hint p"))
    == ["B2 can be worked out now. Look at what’s left in the stock."]
  tab.click("Show me how")
  expect tab.texts(css(".hint p"))
    == ["There’s one seat left, and one sprocket.", "So B2 has 8 teeth."]
}

test "a hint goes away when a note or a cross changes, and Undo doesn't bring it back" {
  tab = open_tab("/")
  tab.click(seat("C1"))
  tab.click("Give me a hint")
  expect tab.count(css(".hint p")) == 1
  tab.click(each("Has 3", card_cell("8"), "Cross off every count on C1"))
  expect tab.count(css(".hint p")) == 0
  tab.click("Undo")
  expect tab.count(css(".hint p")) == 0
}

test "after a wrong sprocket come the wrong notes, which are rubbed out one by one" {
  set_time_limit(120s)
  tab = open_machine(whisk)
  tab.click("Chart")
  fit(tab, "A2=6")
  for count in ["8", "14"] { tab.click(cell("A1", count)) }
  tab.click(seat("C1"))
  for mark in ["Has 2", "Lacks 3"] { tab.click(mark) }
  explain(tab)
  expect tab.texts(css(".hint p")) == ["A2 doesn’t have 6 teeth."]
  tab.click("Take it off")
  for named in ["The cross on A1’s 14 is wrong.", "The note “Lacks 3” on C1 is wrong."] {
    tab.click("Give me a hint")
    expect tab.texts(css(".hint p")) == ["One of your notes is wrong."]
    tab.click("Show me which")
    expect tab.texts(css(".hint p")) == [named]
    tab.click("Rub it out")
  }

  expect counts(tab, "A1", "crossed") == "8"
  expect tab.count(css(".marks [aria-pressed=true]")) == 1
    and tab.attribute("Has 2", "aria-pressed") == "true"
}

test "a count with one seat left needs no equation" {
  tab = open_machine(whisk)
  tab.click("Chart")
  for name in ["A2", "B1", "B2", "B3", "C1", "C2"] { tab.click(cell(name, "14")) }
  tab.click("Give me a hint")
  expect tab.is_visible("The 14 can be placed now. Look down its column of the chart.")
  tab.click("Show me how")
  expect tab.is_visible("A1 is the only seat left for the 14.") and tab.count(css(".equation")) == 0
  tab.click("Fit 14 on A1")
  expect hubs(tab) == "14 A2 B1 B2 B3 C1 C2"
}

test "with every cell crossed off, seven hints rub out a cross each, and seven solve the machine" {
  set_time_limit(120s)
  tab = open_machine(whisk)
  tab.click("Chart")
  for name in hubs(tab).split(' ') { tab.click(row_button(name)) }
  for rubbed_out in 1..=7 {
    _ = follow(tab, 1)
    expect count_crosses(tab) == 49 - rubbed_out
  }

  _ = follow(tab, 7)
  expect status(tab) == "Solved! Every reading agrees."
}

test "crossing off the rest crosses just the cells that were ruled out, as one Undo" {
  set_time_limit(120s)
  tab = open_machine("orrery-2650")
  tab.click("Chart")
  fit(tab, "F3=9 G2=20")
  tab.click("Give me a hint")
  expect tab.is_visible(
    "Some counts can be crossed off now. Start from the equation in the workings."
  )
  tab.click("Show me how")
  expect tab.name_of(css(".hint .equation")) == "C2 over D1 is 15/13" and count_crosses(tab) == 0
  tab.click("Cross off the rest")
  expect count_crosses(tab) == 32
  expect counts(tab, "C2", "open") == "15 30" and counts(tab, "C2", "out") == "9 20"
  expect counts(tab, "D1", "open") == "13 26" and counts(tab, "D1", "out") == "9 20"
  expect tab.stored(:local, "teeth/orrery-2650")?.contains(`"crosses":[8,10,`) == true
  explain(tab)
  expect tab.name_of(css(".hint .equation")) == "B3 over F1 is 5/6"
  tab.click("Undo")
  expect count_crosses(tab) == 0 and tab.count(css(".chart .kind-fitted")) == 2
}

test "H never follows a hint, which outlasts all that isn't a move, and following it is saved" {
  set_time_limit(120s)
  tab = open_tab("/")
  press_each(tab, "h h h h l c")
  tab.click("Chart")
  tab.click(seat("C1"))
  expect hubs(tab) == "A1 A2 B1 B2 B3 C1 C2" and tab.is_visible("So A1 has 14 teeth.")
  tab.click("Fit 14 on A1")
  tab.reload()
  expect hubs(tab) == "14 A2 B1 B2 B3 C1 C2"
}
