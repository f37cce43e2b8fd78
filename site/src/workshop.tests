import test_tabs { css, wait }
import ./testing/machines { loom, open_machine }
import ./testing/steps { seat }

with test_tabs

test "the layout changes at its three widths, and keeps what's chosen and picked" {
  set_time_limit(120s)
  tab = open_machine(loom)
  tab.click("Chart")
  reading = "B reads 96/5 with the lever down"
  tab.click(seat("A1"))
  tab.click(reading)
  for width in [620, 621, 980, 981, 1269, 1270] {
    tab.resize(width, 800)
    wait(100ms)
    (board, chart) = (tab.bounding_box(css(".board")), tab.bounding_box(css(".chart")))
    expect (board.height > board.width) == (width is 620 | 1270)
    expect (chart.x >= board.x + board.width) == (width == 1270)
    expect (chart.y + chart.height <= board.y) == (width != 1270)
    expect tab.is_visible(css(".reminder .equation")) == (width <= 980)
    expect [seat("A1"), reading].all(button => tab.attribute(button, "aria-pressed") == "true")
  }
}
