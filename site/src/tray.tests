import test_tabs { css, open_tab }
import ./testing/machines { arranged, open_machine, orrery, orrery_answer }
import ./testing/screen { hubs }

with test_tabs

test "the tray has the stock with its factors, and the seats start empty" {
  tab = open_tab("/")
  expect tab.texts(css(".stock text")) == ["6", "8", "9", "10", "14", "16", "18"]
  expect tab.texts(css(".stock small")) == ["2·3", "2³", "3²", "2·5", "2·7", "2⁴", "2·3²"]
  expect hubs(tab) == "A1 A2 B1 B2 B3 C1 C2"
}

test "on a phone, a fitted sprocket's label doesn't hide its count in the tray" {
  tab = open_machine(orrery, work: arranged(orrery, "A1=25"))
  tab.resize(360, 740)
  expect not tab.bounding_box(css(".used .where")).overlaps(tab.bounding_box(css(".used text")))
}

test "no count in the largest stock is covered, on a screen of any width" {
  set_time_limit(120s)
  tab = open_machine(orrery, work: arranged(orrery, orrery_answer.replace(" H2=15", "")))

  // These are the narrowest screens for each of the tray's layouts.
  for width in [320, 621, 981, 1181] {
    tab.resize(width, 740)
    labels = tab.bounding_boxes(css(".stock .where"))
    for count in tab.bounding_boxes(css(".stock text")) {
      expect not labels.any(label => label.overlaps(count))
    }
  }
}
