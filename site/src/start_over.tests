import test_tabs { BrowserTab, css, open_tab, role, wait }
import ./testing/machines { open_machine }
import ./testing/screen { hubs, status }
import ./testing/steps { fit, press_each, seat, start_over, yes_start_over }

with test_tabs

// Whisk No. 1, with C1 still chosen.
fn open_with_work() -> BrowserTab {
  tab = open_tab("/")
  fit(tab, "A1=14 B1=6")
  tab.click(seat("C1"))
  tab.click("Has 3")
  tab
}

fn has_work(tab: BrowserTab) -> Bool {
  hubs(tab) == "14 A2 6 B2 B3 C1 C2" and tab.texts(css("[data-seat=C1] .jottings")) == ["3"]
}

fn is_asking(tab: BrowserTab) -> Bool { tab.count(css("dialog")) > 0 }

test "the question names the machine, and starts on the safe answer" {
  tab = open_machine("lathe-3")
  fit(tab, "A1=16")
  tab.click("Start over")
  expect tab.has_text(css("dialog"), "Start Lathe No. 3 over?")
  expect tab.has_text(css("dialog"), "Its sprockets and notes will be cleared.")
  expect tab.texts(css("dialog button")) == ["Keep my work", "Start over"]
  expect tab.is_focused("Keep my work")
}

test "keys don't reach the machine while it asks, and Escape keeps the work" {
  set_time_limit(120s)
  tab = open_with_work()
  tab.click("Start over")
  press_each(tab, "l c h 8 ctrl+z ? escape")
  expect not is_asking(tab) and has_work(tab)
  expect ["Lever up", "Crank", "Give me a hint", "Notes on C1"].all(text => tab.is_visible(text))
  tab.reload()
  expect has_work(tab)
}

test "a click outside the question doesn't answer it, or let keys through" {
  set_time_limit(120s)
  tab = open_with_work()
  tab.click("Start over")
  tab.point_at(css("dialog"), -50.0, -50.0)
  tab.pointer_down()
  tab.pointer_up()
  press_each(tab, "l 8 ctrl+z")
  tab.click("Keep my work")
  expect has_work(tab) and tab.is_visible("Lever up")
}

test "a reload with the question open keeps the work" {
  set_time_limit(120s)
  tab = open_with_work()
  saved = tab.stored(:local, "teeth/whisk-1")
  tab.click("Start over")
  expect is_asking(tab) and has_work(tab) and tab.stored(:local, "teeth/whisk-1") == saved
  tab.reload()
  expect not is_asking(tab) and has_work(tab)
}

test "keeping the work leaves Undo and Redo as they were, and gives the focus back" {
  set_time_limit(120s)
  tab = open_tab("/")
  fit(tab, "A1=14 B1=6")
  tab.click("Undo")
  tab.click("Start over")
  if each(true, false) { tab.click("Keep my work") } else { tab.press("escape") }
  expect not is_asking(tab) and tab.is_focused("Start over")
  tab.click("Redo")
  expect hubs(tab) == "14 A2 6 B2 B3 C1 C2"
  tab.click("Undo")
  tab.click("Undo")
  expect hubs(tab) == "A1 A2 B1 B2 B3 C1 C2" and tab.is_disabled("Undo")
}

test "the focus goes to the toolbar's button even if clicking didn't put it there, as in Safari" {
  tab = open_tab("/")
  fit(tab, "A1=14")
  tab.fire_event("Start over", "click")
  tab.click("Keep my work")
  expect tab.is_focused("Start over")
}

test "the second Start over clears the machine, and one Undo brings it all back" {
  set_time_limit(120s)
  tab = open_with_work()
  start_over(tab)
  expect not is_asking(tab) and status(tab) == "0 of 7 fitted · 0 of 4 readings agree"
  expect tab.count(css(".jottings")) == 0
  if each(true, false) { tab.click("Undo") } else { tab.press("ctrl+z") }
  expect has_work(tab)
}

test "notes alone can be cleared by starting over" {
  tab = open_tab("/")
  tab.click(seat("A1"))
  tab.click("Has 7")
  start_over(tab)
  expect tab.count(css(".jottings")) == 0 and tab.is_disabled("Start over")
}

test "after a yes, the focus is on Undo" {
  tab = open_with_work()
  start_over(tab)
  expect tab.is_focused("Undo")
  tab.press("enter")
  expect has_work(tab)
}

test "Back closes the question unanswered, and both machines keep their work" {
  tab = open_tab("/")
  fit(tab, "A1=14")
  tab.click("Next machine")
  fit(tab, "A1=8")
  tab.click("Start over")
  expect is_asking(tab)
  tab.back()
  expect not is_asking(tab) and hubs(tab) == "14 A2 B1 B2 B3 C1 C2"
  expect tab.count(role(:alert)) == 0
  tab.forward()
  expect not is_asking(tab) and hubs(tab).starts_with("8 A2")

  // It can be asked again, and then clears this machine alone.
  start_over(tab)
  expect hubs(tab).starts_with("A1 A2")
  tab.back()
  expect hubs(tab) == "14 A2 B1 B2 B3 C1 C2"
}

// A browser can keep a page that's been left, and show it again just as it was.
test "leaving the page closes the question too" {
  tab = open_tab("/")
  fit(tab, "A1=14")
  tab.click("Start over")
  tab.fire_event(css("dialog"), "pagehide")
  expect not is_asking(tab) and hubs(tab) == "14 A2 B1 B2 B3 C1 C2"
}

test "what another tab fits while the question is open is cleared too, and Undo brings it back" {
  (first, second) = (open_tab("/"), open_tab("/"))
  fit(first, "A1=14")
  first.click("Start over")
  wait(1s)
  fit(second, "B1=6")
  wait(1s)
  first.click(yes_start_over())
  wait(1s)
  expect hubs(second) == "A1 A2 B1 B2 B3 C1 C2"
  first.click("Undo")
  expect hubs(first) == "14 A2 6 B2 B3 C1 C2"
}

test "only a yes stops the crank, and it leaves the lever and the workings alone" {
  set_time_limit(120s)
  tab = open_tab("/")
  fit(tab, "A1=14")
  tab.click("B reads 28 with the lever up")
  press_each(tab, "l c")
  tab.click("Start over")
  tab.click("Keep my work")
  expect tab.is_visible("Stop")
  start_over(tab)
  expect tab.is_visible("Crank") and tab.is_visible("Lever down")
  expect tab.name_of(css(".workings > .equation")) == "A1 over B1 is 7/3"
  tab.click("Undo")
  expect hubs(tab) == "14 A2 B1 B2 B3 C1 C2" and tab.is_visible("Crank")
}
