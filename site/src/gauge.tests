import test_tabs { css, open_tab }
import ./player { fit, gauge, status, whisk_answer }

with test_tabs

test "the gauges show the readings for both positions of the lever" {
  tab = open_tab("/")
  expect gauge(tab, "A") == "12rpmcrank"
  expect gauge(tab, "B") == "▲28|▼20" and gauge(tab, "C") == "▲63/4|▼80/9"
  expect status(tab) == "0 of 7 fitted · 0 of 4 readings agree"
}

test "a gauge ticks a speed that agrees, and shows one that doesn't" {
  tab = open_tab("/")
  fit(tab, "A1=14 B1=6 A2=9 B3=10 C2=16")
  expect gauge(tab, "B") == "▲28✓|▼20not18" and gauge(tab, "C") == "▲63/4not35/2|▼80/9"
  expect tab.name_of(css("[data-shaft=B] .differs"))
    == "B reads 20 with the lever down, but yours turns at 18"
  expect status(tab) == "5 of 7 fitted · 1 of 4 readings agree"
}

test "only the answer is called solved" {
  tab = open_tab("/")
  fit(tab, whisk_answer)
  expect status(tab) == "Solved! Every reading agrees."
  fit(tab, "C1=16")
  expect status(tab) == "7 of 7 fitted · 2 of 4 readings agree"
}
