import test_tabs { css, open_tab }
import ./player { fit, hubs, status }

with test_tabs

test "a hint first says where to look, then why, and then fits the sprocket" {
  tab = open_tab("/")
  tab.click("Give me a hint")
  expect tab.is_visible("A1 can be worked out now. Start from the equation in the workings.")
  expect tab.is_visible("B’s 28 (lever up), divided by the crank’s 12.")
  expect not tab.is_visible("So A1 has 14 teeth.")
  tab.click("Show me how")
  expect tab.texts(css(".leaves")) == ["From the stock, A1 must be 14; B1 must be 6."]
  expect tab.is_visible("So A1 has 14 teeth.")
  tab.click("Fit 14 on A1")
  expect hubs(tab) == "14 A2 B1 B2 B3 C1 C2" and tab.is_visible("Give me a hint")
}

test "a hint finds a wrong sprocket, and takes it off" {
  tab = open_tab("/")
  fit(tab, "A1=14 B2=9")
  tab.click("Give me a hint")
  tab.click("Show me which")
  expect tab.is_visible("B2 doesn’t have 9 teeth.")
  tab.click("Take it off")
  expect hubs(tab) == "14 A2 B1 B2 B3 C1 C2"
}

test "a hint goes away when a sprocket moves" {
  tab = open_tab("/")
  tab.click("Give me a hint")
  tab.click("Show me how")
  fit(tab, "C1=14")
  expect tab.count(css(".hint p")) == 0 and tab.is_visible("Give me a hint")
}

test "hints lead all the way through a machine that needs several steps at once" {
  tab = open_tab("/?machine=lathe-3")
  tab.click("Give me a hint")
  tab.click("Show me how")

  // From 6, 9, 10, 12, 14, 16, 20 and 24: A1/B1 = 2/3, C2/D1 = 4/3, and then A1·C2/(D2·A2) = 16/7.
  expect tab.texts(css(".leaves")) == [
    "From the stock, A1 can be 6 or 16; B1 can be 9 or 24.",
    "From the stock, C2 can be 12 or 16; D1 can be 9 or 12.",
    "From the stock, A1 must be 16; C2 must be 12; D2 can be 6 or 14; A2 can be 6 or 14.",
  ]
  for _ in 0..1 + 7 * 3 { tab.click(css(".hint button")) }
  expect status(tab) == "Solved! Every reading agrees." and tab.count(css(".hint")) == 0
}
