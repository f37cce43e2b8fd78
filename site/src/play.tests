import test_tabs { css, open_tab, wait }
import ./player { fit, hubs, seat }

with test_tabs

test "moves, notes and starting over can all be undone and redone" {
  tab = open_tab("/")
  expect ["Undo", "Redo", "Start over"].all(button => tab.is_disabled(button))
  fit(tab, "A1=14 B1=6 B1=14")
  tab.click(seat("C1"))
  tab.click("Has 3")
  tab.click("Start over")
  expect hubs(tab) == "A1 A2 B1 B2 B3 C1 C2" and tab.count(css(".jottings")) == 0
  tab.click("Undo")
  expect hubs(tab) == "6 A2 14 B2 B3 C1 C2" and tab.count(css(".jottings")) == 1
  tab.click("Undo")
  tab.click("Undo")
  expect hubs(tab) == "14 A2 6 B2 B3 C1 C2" and tab.count(css(".jottings")) == 0
  tab.click("Redo")
  expect hubs(tab) == "6 A2 14 B2 B3 C1 C2"
}

test "each machine keeps its own work through a reload" {
  tab = open_tab("/")
  fit(tab, "A1=14 B1=6 C1=8")
  tab.click("Undo")
  tab.click(seat("C2"))
  tab.click("Lacks 5")
  tab.click("Next machine")
  expect tab.count(css(".sprocket")) == 0
  tab.click("Previous machine")
  tab.reload()
  expect hubs(tab) == "14 A2 6 B2 B3 C1 C2" and tab.texts(css("[data-seat=C2] s")) == ["5"]
}

test "two tabs on one machine share their moves, and neither can undo the other's" {
  (first, second) = (open_tab("/"), open_tab("/"))
  fit(first, "A1=14")
  wait(1s)
  fit(second, "B1=6")
  wait(1s)
  expect hubs(first) == "14 A2 6 B2 B3 C1 C2" and hubs(second) == hubs(first)
  expect first.is_disabled("Undo") and second.is_enabled("Undo")
}

test "a save that uses a sprocket twice, or one that isn't in the stock, is mended" {
  tab = open_tab("/")
  tab.store(:local, "teeth/whisk-1", `{"seats":[{"teeth":6},{"teeth":6},{"teeth":7},{"teeth":9}]}`)
  tab.reload()
  expect hubs(tab) == "A1 6 B1 9 B3 C1 C2"
}

test "the game goes on when nothing can be saved" {
  tab = open_tab("/")
  tab.set_storage_full(true)
  fit(tab, "A1=14 B1=6")
  expect hubs(tab) == "14 A2 6 B2 B3 C1 C2"
}
