import random
import test_tabs { BoundingBox, BrowserTab, css, wait }
import ./testing/geometry { is_in_sight, is_inside, laptop_window, resize_window }
import ./testing/machines { loom, open_machine, orrery }
import ./testing/screen { status }
import ./testing/steps { card_cell, cell, fit, pin, press_each, seat, sprocket }

with test_tabs

// The same equation may be in the workings, over the tray and on the hint's card.
fn shows_equation(tab: BrowserTab, window: BoundingBox, spoken: Str) -> Bool {
  [".workings >", ".reminder >", ".words >"].any(place => {
    is_in_sight(tab, window, ":is({place} [aria-label='{spoken}'])")
  })
}

test "on a low laptop, a hint's equation is in view with its words, and so is the next one picked" {
  set_time_limit(120s)
  (width, height) = each((1366, 650), (981, 650), (1280, 600))
  tab = open_machine(orrery, is_still: true)
  window = resize_window(tab, width, height)
  tab.click(seat("A1"))
  tab.press("h")
  expect tab.has_text(css(".hint p"), "A3 can be worked out now")
  expect is_in_sight(tab, window, ".words p") and shows_equation(tab, window, "A3 over E1 is 10/33")
  tab.click("E reads 4 with the lever up")
  expect shows_equation(tab, window, "A3 over A2 is 10/11")
}

test "where there's no room for both, a hint has its equation on its own card" {
  set_time_limit(120s)
  tab = open_machine(orrery, is_still: true)
  window = resize_window(tab, 360, 360)
  tab.press("h")
  expect tab.texts(css(".words p")) == ["A3 can be worked out now. Start from this equation."]
  expect is_in_sight(tab, window, ".words > *")
}

test "on a phone, picking a reading leaves the board where it is" {
  set_time_limit(120s)
  tab = open_machine(orrery, is_still: true)
  window = resize_window(tab, 360, 600)
  before = tab.bounding_box(seat("A1"))
  tab.click("E reads 4 with the lever up")
  expect tab.bounding_box(seat("A1")) == before and is_in_sight(tab, window, ".reminder .equation")
}

test "on a phone, taking a sprocket off doesn't scroll away to an old hint" {
  set_time_limit(120s)
  tab = open_machine(loom)
  tab.set_frame_rate(4)
  tab.resize(390, 700)
  tab.click("Give me a hint")
  wait(1s)
  tab.click(seat("A1"))
  tab.click(sprocket("9"))
  wait(1s)
  before = tab.bounding_box(seat("A1")).y
  tab.click(sprocket("9"))
  wait(1s)
  expect tab.bounding_box(seat("A1")).y == before
}

// With a seat chosen, the cards above the hint are at their tallest. Keys scroll nothing into view.
test "on a laptop, each hint of a hard machine has one equation at most, and ends in view" {
  set_time_limit(120s)
  tab = open_machine("{each("orrery-2650", "orrery-138", "loom-4026")}", is_still: true)
  tab.resize(1280, 800)
  tab.click(seat("A1"))
  for _ in 0..45 {
    if tab.count(css(".hint")) == 0 { break }
    press_each(tab, "h h")
    expect tab.count(css(".hint .equation")) <= 1
    cards = tab.bounding_box(css("aside"))
    expect is_inside(cards, laptop_window)
    expect tab.bounding_boxes(css(".hint p, .hint button")).all(box => is_inside(box, cards))
    tab.click(css(".hint button"))
  }

  expect status(tab) == "Solved! Every reading agrees."
}

test "on a laptop, a hint leaves the equation that it points to in view" {
  tab = open_machine(orrery, is_still: true)
  tab.click("Chart")
  tab.resize(1280, 800)
  tab.click(seat("C2"))
  tab.click("Lacks 11")
  for _ in 0..5 {
    tab.click(css(".hint button"))
    wait(100ms)
    (cards, equation) =
      (tab.bounding_box(css("aside")), tab.bounding_boxes(css(".workings .equation"))[0])
    card = tab.bounding_box(css(".hint"))
    expect is_inside(equation, cards) and is_inside(card, cards) and not card.overlaps(equation)
  }
}

fn expect_hint_in_sight(tab: BrowserTab, window: BoundingBox) {
  expect is_in_sight(tab, window, ".words p")
  if tab.has_text(css(".words"), "in the workings") {
    expect is_in_sight(tab, window, ".workings > .equation")
  } else if tab.is_visible(css(".words .equation")) {
    expect is_in_sight(tab, window, ".words .equation")
  }
}

// These are the lowest windows for each layout.
const low_windows = [(360, 600), (700, 600), (981, 600), (1280, 600)]

test "whatever came before, an equation that's picked is in view, and so is a hint that's asked for" {
  set_time_limit(120s)
  (width, height) = each(low_windows)
  tab = open_machine("orrery-2650", is_still: true)
  window = resize_window(tab, width, height)
  var rng = random.new(width)
  tab.click(seat("A1"))

  // The chart is slow to test, and it's here that it takes the board far down beside the cards.
  if width == 981 { tab.click("Chart") }
  choices = ["B", "C", "D", "E", "F", "G", "H"]
      .map(shaft => "[data-shaft={shaft}] button")
      .flat_map(rows => ["{rows}:first-child", "{rows}:last-child"])
    + [".circuits button:first-of-type", ".circuits button:last-child"]
  buttons = choices.map(choice => css(choice)).filter(button => tab.is_visible(button))
  for _ in 0..40 {
    match rng.below(8) {
      0..=2 => {
        tab.press("h")
        expect_hint_in_sight(tab, window)
      }
      3..=5 => {
        tab.click(buttons[rng.below(buttons.size)])
        if tab.is_visible(css(".workings > .equation")) {
          expect shows_equation(tab, window, tab.name_of(css(".workings > .equation")))
        }
      }
      6 => tab.click(css(".hint button"))
      else => tab.focus(if rng.chance(0.5) { "How to play" } else { "Lacks 13" })
    }
  }
}

// Everything that can float is showing: an equation over the tray, a hint and a refusal.
fn open_cluttered(width: Int, height: Int) -> (BrowserTab, BoundingBox) {
  tab = open_machine(orrery, is_still: true)
  window = resize_window(tab, width, height)
  fit(tab, "A1=25")
  pin(tab, "A1")
  tab.click(seat("A1"))
  press_each(tab, "h h backspace")
  (tab, window)
}

test "whatever floats over the page, the cell that any key moves to is wholly in view" {
  set_time_limit(120s)
  (width, height) = each(low_windows)
  (tab, window) = open_cluttered(width, height)
  var rng = random.new(width)
  keys = "up down left right home end pageup pagedown ctrl+home ctrl+end".split(' ').list()
  tab.click("Chart")
  for start in [cell("D1", "20"), card_cell("20")] {
    tab.focus(start)
    for _ in 0..16 {
      // A hint scrolls the page or the cards away from the cell.
      if rng.chance(0.2) { tab.press("h") }
      if rng.chance(0.2) {
        press_each(tab, "shift+tab tab")
      } else {
        tab.press(keys[rng.below(keys.size)])
      }

      expect is_in_sight(tab, window, ":focus")
    }
  }
}

test "Tab never takes the focus behind a hint" {
  set_time_limit(120s)
  (tab, window) = open_cluttered(981, 600)
  tab.focus(css(".circuits button:first-of-type"))
  while not tab.is_focused(css(".hint button")) {
    tab.press("tab")
    expect is_in_sight(tab, window, ":focus")
  }
}

test "tabbing to a seat brings it out from behind the tray" {
  tab = open_machine(orrery)
  tab.resize(600, 700)
  wait(1s)
  tab.press_in("C reads 60/7 with the lever down", "tab")
  expect tab.is_focused(seat("C1"))
  expect not tab.bounding_box(seat("C1")).overlaps(tab.bounding_box(css(".dock")))
}

// With a reading picked, the tray is at its tallest.
test "every seat and reading can be seen while it has the focus" {
  set_time_limit(120s)
  tab = open_machine(orrery)
  tab.set_frame_rate(4)
  (width, height) = each((360, 640), (900, 600), (667, 375))
  tab.resize(width, height)
  wait(1s)
  tab.press_in("B reads 10 with the lever up", "enter")
  tab.focus("Chart")
  for _ in 0..tab.count(css(".board button")) {
    tab.press("tab")
    focused = tab.bounding_box(css(".board :focus"))
    expect 0.0 <= focused.y and focused.y + focused.height <= tab.bounding_box(css(".dock")).y
  }
}
