import test_tabs { BrowserTab, css, open_tab, role }
import ./rules/model { Model, fewest_teeth }
import ./testing/machines { open_machine }
import ./testing/screen { hubs }
import ./testing/steps { fit, press_each, seat }

with test_tabs

test "a count can be typed onto the chosen seat" {
  tab = open_tab("/")
  press_each(tab, "6")
  tab.click(seat("A1"))
  press_each(tab, "1")
  expect hubs(tab) == "1_ A2 B1 B2 B3 C1 C2"
  press_each(tab, "4")
  expect hubs(tab) == "14 A2 B1 B2 B3 C1 C2"
  press_each(tab, "8")
  expect hubs(tab) == "8 A2 B1 B2 B3 C1 C2"
  press_each(tab, "backspace")
  expect hubs(tab) == "A1 A2 B1 B2 B3 C1 C2"
}

test "no count is the start of another, or has three digits, so each can be typed" {
  catalog = each(Model.all).catalog()
  expect catalog.all(count => count < 100 and not catalog.any(other => other == count / 10))
  expect catalog.all(count => count / 10 < fewest_teeth <= count)
}

fn type_digits(tab: BrowserTab, digits: Str) {
  press_each(tab, digits.bytes.map(digit => "{Char(digit)}").join(" "))
}

test "every count of the largest stock can be typed" {
  set_time_limit(120s)
  tab = open_machine("orrery-9")
  tab.click(seat("A1"))
  for count in "8 9 10 11 12 13 14 15 20 21 22 24 25 26 27 28 30 32 33 35".split(' ') {
    type_digits(tab, count)
    expect hubs(tab).starts_with("{count} A2")
  }
}

test "a count that isn't in the stock, or is left half typed, changes nothing" {
  tab = open_tab("/")
  tab.click(seat("A1"))
  press_each(tab, "9 1 2 7 0 1 backspace")
  expect hubs(tab) == "9 A2 B1 B2 B3 C1 C2"
  press_each(tab, "1")
  tab.click(seat("A2"))
  press_each(tab, "6 1 escape 8")
  expect hubs(tab) == "9 6 B1 B2 B3 C1 C2"
}

test "typing 28 doesn't fit the 8" {
  tab = open_tab("/")
  fit(tab, "A1=14 B2=8")
  tab.click(seat("A1"))
  press_each(tab, "2 8")
  expect hubs(tab) == "14 A2 B1 8 B3 C1 C2"
}

// A first digit of 6 or more is a whole count, so these are all the numbers that can be typed.
test "a number that's typed fits the sprocket with that many teeth, or nothing" {
  set_time_limit(120s)
  tab = open_machine("{each(Model.all).name}-1")
  stock = tab.texts(css(".stock text"))
  tab.click(seat("A1"))
  for number in 6..60 {
    type_digits(tab, "{number}")
    shown = if stock.has("{number}") { "{number}" } else { "A1" }
    expect tab.texts(css("[data-seat=A1] .hub")) == [shown]
    tab.press("backspace")
  }
}

test "the shortcuts work with nothing focused, and after going to another machine" {
  tab = open_machine("whisk-2")
  tab.click("Previous machine")
  press_each(tab, "l c h h")
  expect tab.is_visible("Lever down") and tab.is_visible("Stop")
  tab.click("Fit 14 on A1")
  press_each(tab, "ctrl+z")
  expect hubs(tab) == "A1 A2 B1 B2 B3 C1 C2"
  press_each(tab, "ctrl+shift+z")
  expect hubs(tab) == "14 A2 B1 B2 B3 C1 C2"
}

test "keys don't reach the machine while the help is open" {
  tab = open_tab("/")
  press_each(tab, "? l")
  expect tab.is_visible(role(:dialog))
  tab.click("Close")
  expect tab.is_visible("Lever up") and not tab.is_visible(role(:dialog))
}
