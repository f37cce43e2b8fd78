import test_tabs { BoundingBox, BrowserTab, css, open_tab, wait }
import ./testing/geometry { is_inside, laptop_window }
import ./testing/machines { arranged, open_machine, orrery, whisk }
import ./testing/screen { count_crosses, counts, hubs }
import ./testing/steps { cell, fit, row_button, seat, sprocket, start_over }

with test_tabs

fn highlighted(tab: BrowserTab) -> List<Text> { tab.texts(css(".chart .heading-one_open")) }

fn red(tab: BrowserTab) -> List<Text> { tab.texts(css(".chart .heading-none_open")) }

test "the button shows and hides a row for each seat and a column for each count, all open" {
  tab = open_tab("/")
  expect tab.count(css(".chart")) == 0 and tab.attribute("Chart", "aria-expanded") == "false"
  tab.click("Chart")
  expect tab.texts(css(".chart thead th")).join(" ") == "6 8 9 10 14 16 18"
  expect tab.texts(css(".chart tbody th")).join(" ") == "A1 A2 B1 B2 B3 C1 C2"
  expect tab.count(css(".chart .kind-open")) == 49 and highlighted(tab) + red(tab) == []
  tab.click("Chart")
  expect tab.count(css(".chart")) == 0 and tab.is_disabled("Undo")
}

test "a row follows the sprockets, notes and crosses, and one open count fits nothing" {
  set_time_limit(120s)
  tab = open_machine(whisk)
  tab.click("Chart")
  fit(tab, "B1=6")
  tab.click(seat("C1"))
  tab.click("Has 3")
  expect counts(tab, "C1", "open") == "9 18" and tab.is_visible("That leaves 9, 18.")
  tab.click(cell("C1", "9"))
  expect highlighted(tab) == ["C1"] and hubs(tab) == "A1 A2 6 B2 B3 C1 C2"
  expect tab.texts(css("[data-seat=C1] .tag")) == ["3 18"]
  expect ["6", "8", "9", "18"].map(count => tab.name_of(cell("C1", count)))
    == ["C1, 6 teeth, out", "C1, 8 teeth, out", "C1, 9 teeth, crossed", "C1, 18 teeth, open"]
  tab.click(seat("B1"))
  tab.click("Take 6 off")
  expect counts(tab, "C1", "open") == "6 18" and highlighted(tab) == []
  expect tab.texts(css("[data-seat=C1] .tag")) == ["3 6 or 18"]
}

test "a cell that's out takes a cross, and one that's fitted doesn't" {
  tab = open_machine(whisk, work: arranged(whisk, "A1=14"))
  tab.click("Chart")
  tab.fire_event(cell("A1", "14"), "click")
  expect tab.name_of(cell("A1", "14")) == "A1, 14 teeth, fitted" and tab.is_disabled("Undo")
  tab.click(cell("A1", "8"))
  tab.click(cell("A2", "14"))
  expect counts(tab, "A1", "crossed") == "8" and counts(tab, "A2", "crossed") == "14"
  tab.click(cell("A1", "8"))
  expect counts(tab, "A1", "out") == "6 8 9 10 16 18"
}

test "a loose sprocket's heading is highlighted with one seat left, and red with none" {
  tab = open_machine(whisk)
  tab.click("Chart")
  for name in ["A2", "B1", "B2", "B3", "C1", "C2"] { tab.click(cell(name, "14")) }
  expect highlighted(tab) == ["14"] and red(tab) == []
  tab.click(cell("A1", "14"))
  expect highlighted(tab) == [] and red(tab) == ["14"]
  fit(tab, "A1=14")
  expect highlighted(tab) + red(tab) == []
}

test "crosses are undone a press at a time, are saved, and never refuse a move" {
  set_time_limit(120s)
  tab = open_machine("orrery-2650")
  tab.click("Chart")
  tab.click(row_button("C2"))
  expect count_crosses(tab) == 20 and red(tab) == ["C2"]
  for count in ["15", "30"] { tab.click(cell("C2", count)) }
  tab.click(seat("C2"))
  expect tab.is_visible("That leaves 15, 30.") and tab.count(css(".unlikely")) == 18
  for _ in 0..3 { tab.click("Undo") }
  expect count_crosses(tab) == 0 and tab.is_disabled("Undo")
  for _ in 0..3 { tab.click("Redo") }
  expect count_crosses(tab) == 18
  tab.reload()
  tab.click("Chart")
  expect count_crosses(tab) == 18 and counts(tab, "C2", "open") == "15 30"
  tab.click(seat("C2"))
  tab.click(sprocket("8"))
  expect counts(tab, "C2", "fitted") == "8" and tab.count(css("[data-seat=C2] .broken")) == 1
  tab.click("Take 8 off")
  expect tab.name_of(cell("C2", "8")) == "C2, 8 teeth, crossed"
}

test "one cross is enough to start over from, and one Undo brings it back" {
  tab = open_machine("whisk-2")
  tab.click("Chart")
  expect tab.is_disabled("Start over")
  tab.click(cell("A1", "8"))
  start_over(tab)
  expect count_crosses(tab) == 0 and tab.is_focused("Undo")
  tab.click("Undo")
  expect counts(tab, "A1", "crossed") == "8"
}

test "two tabs share their crosses" {
  (first, second) = (open_machine(whisk), open_machine(whisk))
  for tab in [first, second] { tab.click("Chart") }
  first.click(cell("A1", "8"))
  wait(1s)
  second.click(cell("A1", "9"))
  wait(1s)
  expect counts(first, "A1", "crossed") == "8 9" and counts(second, "A1", "crossed") == "8 9"
}

test "on a laptop, an Orrery's whole chart is in view with the equation, the board and the tray" {
  set_time_limit(120s)
  (slug, size) = each(("orrery-5", 21), ("orrery-14", 22))
  tab = open_machine(slug)
  tab.click("Chart")
  tab.resize(1280, 800)
  wait(100ms)
  tab.click(css(".gauge[data-shaft=B] button"))
  (chart, cells) = (tab.bounding_box(css(".chart")), tab.bounding_boxes(css(".chart .cell")))
  expect cells.size == size * size and cells.all(box => is_inside(box, chart))
  for box in tab.bounding_boxes(css(".chart, .workings .equation, .seat, .gauge, .tray")) {
    expect is_inside(box, laptop_window) and (box == chart or not box.overlaps(chart))
  }
}

test "on a phone, the chart scrolls within itself, and keeps its headings" {
  set_time_limit(120s)
  tab = open_machine(orrery)
  tab.resize(360, each(640, 740))
  tab.click("Chart")
  tab.scroll_by(css(".chart"), 1000.0, 0.0)
  tab.scroll_by(css(".chart"), 0.0, 1000.0)
  wait(1s)
  expect not tab.overflows_horizontally(css("html"))
  (chart, last) = (tab.bounding_box(css(".chart")), tab.bounding_box(cell("H2", "35")))
  above_dock = BoundingBox {
    ..laptop_window,
    width: 360.0,
    height: tab.bounding_box(css(".dock")).y,
  }

  row = tab.bounding_box(css(".chart [data-row=H2] th"))
  column = tab.bounding_box(css(".chart [data-column='35']"))
  expect is_inside(chart, above_dock) and [last, row, column].all(box => is_inside(box, chart))
  expect row.y == last.y and column.x == last.x and min(last.width, last.height) >= 24.0
}
