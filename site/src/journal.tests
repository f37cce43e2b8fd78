import test_tabs { css, open_tab, wait }
import ./testing/machines { whisk_answer }
import ./testing/screen { hubs, status }
import ./testing/steps { carry_to, fit, press_each, seat, start_over }

with test_tabs

test "moves, notes and starting over can all be undone and redone" {
  tab = open_tab("/")
  expect ["Undo", "Redo", "Start over"].all(button => tab.is_disabled(button))
  fit(tab, "A1=14 B1=6 B1=14")
  tab.click(seat("C1"))
  tab.click("Has 3")
  start_over(tab)
  expect hubs(tab) == "A1 A2 B1 B2 B3 C1 C2" and tab.count(css(".jottings")) == 0
  tab.click("Undo")
  expect hubs(tab) == "6 A2 14 B2 B3 C1 C2" and tab.count(css(".jottings")) == 1
  tab.click("Undo")
  tab.click("Undo")
  expect hubs(tab) == "14 A2 6 B2 B3 C1 C2" and tab.count(css(".jottings")) == 0
  tab.click("Redo")
  expect hubs(tab) == "6 A2 14 B2 B3 C1 C2"
}

test "each machine keeps its own work through a reload" {
  tab = open_tab("/")
  fit(tab, "A1=14 B1=6 C1=8")
  tab.click("Undo")
  tab.click(seat("C2"))
  tab.click("Lacks 5")
  tab.click("Next machine")
  expect tab.count(css(".sprocket")) == 0
  tab.click("Previous machine")
  tab.reload()
  expect hubs(tab) == "14 A2 6 B2 B3 C1 C2" and tab.texts(css("[data-seat=C2] s")) == ["5"]
}

test "two tabs on one machine share their moves, and neither can undo the other's" {
  (first, second) = (open_tab("/"), open_tab("/"))
  fit(first, "A1=14")
  wait(1s)
  fit(second, "B1=6")
  wait(1s)
  expect hubs(first) == "14 A2 6 B2 B3 C1 C2" and hubs(second) == hubs(first)
  expect first.is_disabled("Undo") and second.is_enabled("Undo")
}

test "a save that uses a sprocket twice, or one that isn't in the stock, is mended" {
  tab = open_tab("/")
  tab.store(:local, "teeth/whisk-1", `{"seats":[{"teeth":6},{"teeth":6},{"teeth":7},{"teeth":9}]}`)
  tab.reload()
  expect hubs(tab) == "A1 6 B1 9 B3 C1 C2"
}

test "the game goes on when nothing can be saved" {
  tab = open_tab("/")
  tab.set_storage_full(true)
  fit(tab, "A1=14 B1=6")
  expect hubs(tab) == "14 A2 6 B2 B3 C1 C2"
}

// What a tab that's opened now finds on the seats, and in the notes.
fn as_saved() -> Text {
  tab = open_tab("/")
  found = ([hubs(tab)] + tab.texts(css(".jottings > *"))).join(" | ")
  tab.close()
  found
}

test "every kind of change is saved as soon as it's made" {
  set_time_limit(120s)
  tab = open_tab("/")
  fit(tab, "A1=14 B1=6")
  expect as_saved() == "14 A2 6 B2 B3 C1 C2"
  tab.click(seat("A1"))
  tab.click("Take 14 off")
  expect as_saved() == "A1 A2 6 B2 B3 C1 C2"
  for mark in ["Has 7", "Lacks 3", "Has 2"] { tab.click(mark) }
  expect as_saved() == "A1 A2 6 B2 B3 C1 C2 | 2·7 | 3"
  start_over(tab)
  expect as_saved() == "A1 A2 B1 B2 B3 C1 C2"
  tab.click("Undo")
  expect as_saved() == "A1 A2 6 B2 B3 C1 C2 | 2·7 | 3"
  tab.click("Redo")
  expect as_saved() == "A1 A2 B1 B2 B3 C1 C2"
}

test "the move that solves a machine is saved too" {
  tab = open_tab("/")
  fit(tab, whisk_answer)
  tab.reload()
  expect status(tab) == "Solved! Every reading agrees."
}

test "a saved note that no button could rub out is dropped, and so are seats past the last" {
  marks = [(4, 1), (2, 99), (7, 1)].map(((prime, exponent)) => {
    "\{\"power\":\{\"prime\":{prime},\"exponent\":{exponent}\},\"divides\":true\}"
  })

  tab = open_tab("/")
  seats = "\{\"marks\":[{marks.join(",")}]\}{`,{}`.repeat(6)},\{\"teeth\":6\}"
  tab.store(:local, "teeth/whisk-1", "\{\"seats\":[{seats}]\}")
  expect as_saved() == "A1 A2 B1 B2 B3 C1 C2 | 7"
}

test "a save that can't be read opens an empty machine" {
  tab = open_tab("/")
  tab.store(:local, "teeth/whisk-1", each("", `{"seats":[`, `{"seats":[{"teeth":0}]}`))
  tab.reload()
  fit(tab, "B1=6")
  expect as_saved() == "A1 A2 6 B2 B3 C1 C2"
}

test "a move that changes nothing leaves Undo and Redo as they were" {
  set_time_limit(120s)
  tab = open_tab("/")
  fit(tab, "A1=14 B1=6")
  tab.click("Undo")
  tab.click(seat("A1"))
  press_each(tab, "1 4")
  tab.click(seat("C1"))
  press_each(tab, "p backspace 7 escape")
  carry_to(tab, seat("A1"), seat("C1"))
  tab.point_at(seat("A1"), 20.0, 20.0)
  tab.pointer_up()
  tab.click("Redo")
  expect hubs(tab) == "14 A2 6 B2 B3 C1 C2"
  for _ in 0..2 { tab.click("Undo") }
  expect hubs(tab) == "A1 A2 B1 B2 B3 C1 C2" and tab.is_disabled("Undo")
}
