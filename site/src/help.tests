import test_tabs { css, open_tab, role }

with test_tabs

test "the help explains the chart" {
  tab = open_tab("/")
  tab.click("How to play")
  expect tab.texts(css(".help h3")).has("The chart")
  expect tab.has_text(css(".help"), "Press a cell to add or remove its cross.")
}

test "the help tells of pins and the P key" {
  tab = open_tab("/")
  tab.press("?")
  expect tab.has_text(role(:dialog), "press Pin on the Notes card, or the P key")
  expect tab.has_text(css("dialog dl"), "Pin or unpin")
}
