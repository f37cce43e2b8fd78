import test_tabs { css, open_tab }

with test_tabs

test "the lever moves the chains onto other sprockets" {
  tab = open_tab("/")
  expect tab.count(css(".chain[data-seats=A1-B1], .chain[data-seats=B3-C2]")) == 2
  tab.click("Lever up")
  expect tab.count(css(".chain[data-seats=A2-B1], .chain[data-seats=B2-C1]")) == 2
}
