import test_tabs { css, open_tab }
import ./testing/screen { hubs }
import ./testing/steps { fit, seat, sprocket }

with test_tabs

test "a sprocket and a seat can be chosen in either order" {
  tab = open_tab("/")
  tab.click("14 teeth")
  tab.click("Seat A1, empty")
  tab.click("Seat B1, empty")
  tab.click("6 teeth")
  expect hubs(tab) == "14 A2 6 B2 B3 C1 C2"
  expect tab.is_visible("14 teeth, on A1") and tab.is_visible("Seat B1, 6 teeth")
  expect tab.texts(css(".stock .where")) == ["B1", "A1"]
  expect tab.count(css(".sprocket")) == 2 and tab.count(css(".chain:not(.slack)")) == 1
}

test "a sprocket that's already fitted swaps, and is never on two seats" {
  tab = open_tab("/")
  fit(tab, "A1=14 B1=6 B1=14")
  expect hubs(tab) == "6 A2 14 B2 B3 C1 C2"
  fit(tab, "C2=14")
  expect hubs(tab) == "6 A2 B1 B2 B3 C1 14"
}

test "choosing a thing twice takes the choice back" {
  tab = open_tab("/")
  for target in [
    sprocket("9"), sprocket("9"), seat("A1"), seat("A1"), sprocket("8"), sprocket("8"),
  ] {
    tab.click(target)
  }

  expect hubs(tab) == "A1 A2 B1 B2 B3 C1 C2"
  tab.click(seat("A2"))
  tab.click(sprocket("9"))
  expect hubs(tab) == "A1 9 B1 B2 B3 C1 C2"
  tab.click(sprocket("9"))
  expect hubs(tab) == "A1 A2 B1 B2 B3 C1 C2"
}
