import test_tabs { css, open_tab }
import ./player { fit, hubs, open_saved, orrery_answer, seat, sprocket }

with test_tabs

test "the tray has the stock with its factors, and the seats start empty" {
  tab = open_tab("/")
  expect tab.texts(css(".stock text")) == ["6", "8", "9", "10", "14", "16", "18"]
  expect tab.texts(css(".stock small")) == ["2·3", "2³", "3²", "2·5", "2·7", "2⁴", "2·3²"]
  expect hubs(tab) == "A1 A2 B1 B2 B3 C1 C2"
}

test "a sprocket and a seat can be chosen in either order" {
  tab = open_tab("/")
  tab.click("14 teeth")
  tab.click("Seat A1, empty")
  tab.click("Seat B1, empty")
  tab.click("6 teeth")
  expect hubs(tab) == "14 A2 6 B2 B3 C1 C2"
  expect tab.is_visible("14 teeth, on A1") and tab.is_visible("Seat B1, 6 teeth")
  expect tab.texts(css(".stock .where")) == ["B1", "A1"]
  expect tab.count(css(".sprocket")) == 2 and tab.count(css(".chain:not(.slack)")) == 1
}

test "a sprocket that's already fitted swaps, and is never on two seats" {
  tab = open_tab("/")
  fit(tab, "A1=14 B1=6 B1=14")
  expect hubs(tab) == "6 A2 14 B2 B3 C1 C2"
  fit(tab, "C2=14")
  expect hubs(tab) == "6 A2 B1 B2 B3 C1 14"
}

test "choosing a thing twice takes the choice back" {
  tab = open_tab("/")
  for target in [
    sprocket("9"), sprocket("9"), seat("A1"), seat("A1"), sprocket("8"), sprocket("8"),
  ] {
    tab.click(target)
  }

  expect hubs(tab) == "A1 A2 B1 B2 B3 C1 C2"
  tab.click(seat("A2"))
  tab.click(sprocket("9"))
  expect hubs(tab) == "A1 9 B1 B2 B3 C1 C2"
  tab.click(sprocket("9"))
  expect hubs(tab) == "A1 A2 B1 B2 B3 C1 C2"
}

test "on a phone, a fitted sprocket's label doesn't hide its count in the tray" {
  tab = open_saved("orrery-5", "25")
  tab.resize(360, 740)
  expect not tab.bounding_box(css(".used .where")).overlaps(tab.bounding_box(css(".used text")))
}

test "no count in the largest stock is covered, on a screen of any width" {
  set_time_limit(120s)
  tab = open_saved("orrery-5", orrery_answer.replace(" 15", ""))

  // These are the narrowest screens for each of the tray's layouts.
  for width in [320, 621, 981, 1181] {
    tab.resize(width, 740)
    labels = tab.bounding_boxes(css(".stock .where"))
    for count in tab.bounding_boxes(css(".stock text")) {
      expect not labels.any(label => label.overlaps(count))
    }
  }
}
