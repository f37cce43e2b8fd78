import test_tabs { BoundingBox, BrowserTab, css, wait }
import ./player { is_in_sight, open_in_window, seat }

with test_tabs

// The same equation may be in the workings, over the tray and on the hint's card.
fn shows_equation(tab: BrowserTab, window: BoundingBox, spoken: Str) -> Bool {
  [".workings >", ".reminder >", ".words >"].any(place => {
    is_in_sight(tab, window, ":is({place} [aria-label='{spoken}'])")
  })
}

test "on a low laptop, a hint's equation is in view with its words, and so is the next one picked" {
  set_time_limit(120s)
  (width, height) = each((1366, 650), (981, 650), (1280, 600))
  (tab, window) = open_in_window("orrery-5", width, height)
  tab.click(seat("A1"))
  tab.press("h")
  wait(100ms)
  expect tab.has_text(css(".hint p"), "A3 can be worked out now")
  expect is_in_sight(tab, window, ".words p") and shows_equation(tab, window, "A3 over E1 is 10/33")
  tab.click("E reads 4 with the lever up")
  wait(100ms)
  expect shows_equation(tab, window, "A3 over A2 is 10/11")
}
