import test_tabs { css, open_tab }
import ./testing/machines { open_machine }
import ./testing/screen { hubs }
import ./testing/steps { card_cell, fit, seat, sprocket }

with test_tabs

test "notes narrow the stock for their own seat, and show beside it" {
  tab = open_tab("/")
  tab.click(seat("B1"))
  tab.click("Has 3")
  tab.click("Has 2")
  expect tab.is_visible("That leaves 6, 18.")
  tab.click("Lacks 3²")
  expect tab.texts(css(".stock:not(.unlikely) text")) == ["6"]
  expect tab.texts(css("[data-seat=B1] .jottings > *")) == ["2·3", "3²"]
  tab.click("Has 7")
  expect tab.is_visible("Nothing in the stock matches these notes.")
  tab.click(seat("A1"))
  expect tab.count(css(".unlikely")) == 0 and tab.count(css(".marks [aria-pressed=true]")) == 0
}

test "a mark replaces one that it contradicts, and a second press rubs it out" {
  tab = open_tab("/")
  tab.click(seat("A1"))
  tab.click("Has 2³")
  tab.click("Lacks 2")
  expect tab.is_visible("That leaves 9.")
  tab.click("Lacks 2")
  expect tab.count(css(".jottings")) == 0
}

test "a sprocket can be fitted against the notes, which are then flagged" {
  tab = open_tab("/")
  tab.click(seat("A1"))
  tab.click("Has 7")
  tab.click(sprocket("14"))
  expect tab.count(css(".broken")) == 0
  tab.click(sprocket("9"))
  expect tab.count(css(".broken")) == 1
  tab.click("Take 9 off")
  expect hubs(tab) == "A1 A2 B1 B2 B3 C1 C2" and tab.count(css(".broken")) == 0
}

test "the card says where the seat's chain goes" {
  tab = open_tab("/")
  tab.click(seat("B1"))
  expect tab.is_visible("Chained to A1 with the lever up, and A2 with the lever down.")
  tab.click(seat("C1"))
  expect tab.is_visible("Chained to B2 with the lever down.")
  tab.visit("/?machine=loom-1")
  tab.click(seat("E1"))
  expect tab.is_visible("Chained to B3.")
}

test "a count is crossed off on the card's row, and then fades in the tray and isn't left" {
  tab = open_tab("/")
  tab.click(seat("A1"))
  expect tab.count(css(".allowed")) == 0
  tab.click("A1, 9 teeth, open")
  expect tab.is_visible("A1, 9 teeth, crossed") and tab.texts(css(".unlikely text")) == ["9"]
  expect tab.is_visible("That leaves 6, 8, 10, 14, 16, 18.")
  tab.click(seat("A2"))
  expect tab.is_visible("A2, 9 teeth, open") and tab.count(css(".unlikely")) == 0
  tab.click(seat("A1"))
  tab.click(card_cell("9"))
  expect tab.count(css(".unlikely, .allowed")) == 0 and tab.is_disabled("Start over")
}

test "what's left omits the counts on other seats, and the card says when that's all of them" {
  tab = open_tab("/")
  fit(tab, "B1=6 C1=18")
  tab.click(seat("C1"))
  tab.click("Has 3")
  expect tab.is_visible("That leaves 9, 18.")
  tab.click(seat("A1"))
  for mark in ["Has 2", "Has 3"] { tab.click(mark) }
  expect tab.is_visible("Every sprocket that matches these notes is on another seat.")
}

test "the row's button crosses off every count, or else clears the crosses and no other note" {
  tab = open_tab("/")
  fit(tab, "B1=6")
  tab.click(seat("A1"))
  tab.click("Has 3")
  tab.click("Cross off every count on A1")
  expect tab.count(css(".kind-crossed")) == 7
  tab.click(card_cell("9"))
  expect tab.is_visible("That leaves 9.")
  tab.click("Clear the crosses on A1")
  expect tab.is_visible("That leaves 9, 18.")
  tab.click("Undo")
  expect tab.is_visible("That leaves 9.") and tab.count(css(".whole-row button")) == 1
  tab.click(seat("B1"))
  expect tab.count(css(".whole-row button")) == 0
}

test "the card gives a shaft's speeds only if they're over six characters long" {
  set_time_limit(120s)
  tab = open_machine("orrery-6688")
  fit(tab, "A2=18 E1=35 E2=32 F2=22")
  tab.click(seat("E1"))
  expect tab.has_text(css(".gauge[data-shaft=E]"), "216/35") and tab.count(css(".speed")) == 0
  tab.click(seat("F2"))
  expect tab.texts(css(".speed")) == [
    "With the lever up, your F turns at 3456/385.",
    "With the lever down, your F turns at 3456/385.",
  ]
}
