import test_tabs { css, open_tab }
import ./player { fit, gauge, hopping_loom, loom, loom_answer, status, whisk_answer }

with test_tabs

test "the gauges show the readings for both positions of the lever" {
  tab = open_tab("/")
  expect gauge(tab, "A") == "12rpmcrank"
  expect gauge(tab, "B") == "▲28|▼20" and gauge(tab, "C") == "▲63/4|▼80/9"
  expect status(tab) == "0 of 7 fitted · 0 of 4 readings agree"
}

test "a gauge ticks a speed that agrees, and shows one that doesn't" {
  tab = open_tab("/")
  fit(tab, "A1=14 B1=6 A2=9 B3=10 C2=16")
  expect gauge(tab, "B") == "▲28✓|▼20not18" and gauge(tab, "C") == "▲63/4not35/2|▼80/9"
  expect tab.name_of(css("[data-shaft=B] .differs"))
    == "B reads 20 with the lever down, but yours turns at 18"
  expect status(tab) == "5 of 7 fitted · 1 of 4 readings agree"
}

test "only the answer is called solved" {
  tab = open_tab("/")
  fit(tab, whisk_answer)
  expect status(tab) == "Solved! Every reading agrees."
  fit(tab, "C1=16")
  expect status(tab) == "7 of 7 fitted · 2 of 4 readings agree"
}

test "a shaft with no reading shows the speed that the player's sprockets give it" {
  tab = open_tab(loom)
  expect gauge(tab, "B") == "▲?|▼96/5"
  fit(tab, "A2=25 B1=10")
  expect gauge(tab, "B") == "▲30|▼96/5"
  tab.click("Lever up")
  expect gauge(tab, "B") == "▲30|▼96/5"
}

test "a circuit that disagrees is shown as jammed, until it's mended" {
  tab = open_tab(loom)
  fit(tab, "{loom_answer} F2=24")

  // 15/18 × 21/14 × 24/9 × 27/30 = 3
  expect status(tab) == "Jammed with the lever up: once round B–C–F–E–B multiplies the speed by 3."
  expect tab.count(css(".chain.jammed")) == 4
    and tab.count(css(".jammed[data-seats=F2-E3], .jammed[data-seats=E3-F2]")) == 1
  expect gauge(tab, "A") == "12jammed" and gauge(tab, "B") == "▲jammed|▼96/5jammed"
  fit(tab, "F2=8")
  expect tab.count(css(".chain.jammed")) == 0 and status(tab) == "Solved! Every reading agrees."
}

test "a circuit jams even before the crank reaches it" {
  tab = open_tab(loom)
  fit(tab, "B2=15 B3=30 C1=18 C2=21 E1=27 E3=9 F1=14 F2=24")
  expect tab.count(css(".chain.jammed")) == 4 and gauge(tab, "A") == "12rpmcrank"
}

test "a jam that only the lever would bring is announced, and drawn once it's pulled" {
  tab = open_tab(hopping_loom)
  fit(tab, "A1=14 A2=27 A3=10 B1=7 B3=9 D1=15 D2=18 D3=25 E1=30 E2=24 E3=20")

  // 14/7 × 9/24 × 20/25 × 15/27 = 1/3
  expect status(tab)
    == "Jammed with the lever down: once round A–B–E–D–A multiplies the speed by 1/3."
  expect gauge(tab, "D") == "▲8✓|▼108/5jammed" and tab.count(css(".chain.jammed")) == 0
  tab.click("Lever up")
  expect tab.count(css(".chain.jammed")) == 4
}
