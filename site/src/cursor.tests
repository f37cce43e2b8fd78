import test_tabs { BrowserTab, css, wait }
import ./testing/geometry { is_in_sight, resize_window }
import ./testing/machines { arranged, open_machine, orrery, whisk }
import ./testing/screen { counts, hubs }
import ./testing/steps { card_cell, cell, press_each, row_button, seat }

with test_tabs

fn focus_after(tab: BrowserTab, keys: Str) -> Text {
  press_each(tab, keys)
  tab.name_of(css("table :focus"))
}

test "the arrow keys move between cells, and stop at the edges" {
  tab = open_machine(whisk)
  tab.click("Chart")
  tab.focus(cell("A2", "8"))
  expect focus_after(tab, "right down") == "B1, 9 teeth, open"
  expect focus_after(tab, "left up up up") == "A1, 8 teeth, open"
  expect focus_after(tab, "left left left") == "Cross off every count on A1"
  expect focus_after(tab, "ctrl+end right down") == "C2, 18 teeth, open"
  expect focus_after(tab, "enter") == "C2, 18 teeth, crossed"
  expect focus_after(tab, "alt+up space") == "C2, 18 teeth, open"
}

test "the arrow keys pass through a fitted seat's row, which has no button" {
  tab = open_machine(whisk, work: arranged(whisk, "A1=14"))
  tab.click("Chart")
  tab.focus(row_button("A2"))
  expect focus_after(tab, "up") == "A1 has 14 teeth"
  expect focus_after(tab, "down up right right right right right") == "A1, 14 teeth, fitted"
  expect focus_after(tab, "enter down") == "A2, 14 teeth, out" and tab.is_disabled("Undo")
}

test "the chart is one stop for Tab, which comes back to the same cell" {
  tab = open_machine(whisk)
  tab.click("Chart")
  expect focus_after(tab, "tab") == "A1, 6 teeth, open"
  expect focus_after(tab, "down right tab shift+tab") == "A2, 8 teeth, open"
  expect tab.count(css(".chart [tabindex='0']")) == 1
}

test "the machine's keys still work from a cell" {
  tab = open_machine(whisk)
  tab.click("Chart")
  tab.click(seat("A1"))
  tab.click(cell("B1", "8"))
  expect focus_after(tab, "l 1 4 right") == "B1, 9 teeth, open"
  expect tab.is_visible("Lever down") and hubs(tab) == "14 A2 B1 B2 B3 C1 C2"
  expect focus_after(tab, "ctrl+z ctrl+z left") == "B1, 8 teeth, open"
}

test "the arrow keys go on after the focused row's button has gone" {
  tab = open_machine(whisk)
  tab.click("Chart")
  tab.click(seat("A1"))
  tab.focus(row_button("A1"))
  expect focus_after(tab, "6 right") == "A1, 6 teeth, fitted"
}

test "the card's row has the arrow keys too" {
  tab = open_machine(whisk)
  tab.click("Chart")
  tab.click(seat("B2"))
  tab.focus(card_cell("8"))
  press_each(tab, "right down enter")
  expect tab.is_focused(card_cell("9")) and counts(tab, "B2", "crossed") == "9"
}

test "on a phone, the focused cell is never behind a heading or the tray" {
  set_time_limit(120s)
  tab = open_machine(orrery)
  (width, height) = each((360, 640), (667, 375))
  window = resize_window(tab, width, height)
  tab.click("Chart")
  tab.press("tab")
  for key in "end pagedown pagedown pagedown home right pageup up up up up up".split(' ') {
    tab.press(key)
    wait(100ms)
    expect tab.is_visible(css(".chart :focus")) and is_in_sight(tab, window, ":focus")
  }
}

test "with an equation over the tray, no key takes the chart's focus behind it" {
  set_time_limit(120s)
  (width, height) = each((700, 800), (768, 1024), (800, 700))
  tab = open_machine(orrery, is_still: true)
  window = resize_window(tab, width, height)
  tab.click("E reads 4 with the lever up")
  tab.click("Chart")
  for (key, times, last) in [
    ("tab", 1, cell("A1", "8")),
    ("down", 20, cell("H2", "8")),
    ("up", 20, cell("A1", "8")),
    ("pagedown", 3, cell("H2", "8")),
    ("end", 1, cell("H2", "35")),
  ] {
    for _ in 0..times {
      tab.press(key)
      expect is_in_sight(tab, window, ":focus")
    }

    expect tab.is_focused(last)
  }
}
