import random
import test_tabs { BrowserTab, css, open_tab, role, wait }
import ./testing/geometry { expect_pins_in_the_clear, is_inside, resize_window }
import ./testing/machines { arranged, open_machine, orrery, orrery_answer }
import ./testing/screen { counts, hubs, pins }
import ./testing/steps { card_cell, cell, drag, fit, pin, press_each, seat, sprocket, start_over }

with test_tabs

const only_14 = "14 A2 B1 B2 B3 C1 C2"
const held_on_a1 = "The 14 is pinned on A1."

fn message(tab: BrowserTab) -> Text { tab.texts(role(:alert)).join("|") }

// Whisk No. 1, with the 14 pinned on A1 and no seat chosen.
fn open_pinned() -> BrowserTab {
  tab = open_tab("/")
  fit(tab, "A1=14")
  pin(tab, "A1")
  tab
}

test "P pins and unpins the chosen seat's sprocket, and Backspace is refused in between" {
  tab = open_tab("/")
  tab.press("p")
  tab.click(seat("A1"))
  tab.press("p")
  expect tab.is_disabled("Undo") and not tab.is_visible("Pin") and message(tab) == ""
  press_each(tab, "1 4 p")
  expect tab.texts(css(".notebook header button")) == ["Unpin"] and pins(tab) == "14"
  expect tab.is_visible("Seat A1, 14 teeth, pinned") and tab.is_visible("14 teeth, on A1, pinned")
  tab.press("backspace")
  expect hubs(tab) == only_14 and message(tab) == held_on_a1
  tab.press("p")
  expect message(tab) == "" and pins(tab) == ""
  expect tab.is_visible("Seat A1, 14 teeth") and tab.is_visible("14 teeth, on A1")
  expect tab.texts(css(".notebook header button")) == ["Take 14 off", "Pin"]
  tab.press("backspace")
  expect hubs(tab) == "A1 A2 B1 B2 B3 C1 C2"
}

test "the card's button keeps the focus, and each press is one Undo, as is a P that's held down" {
  tab = open_tab("/")
  fit(tab, "A1=14")
  tab.click(seat("A1"))
  tab.click("Pin")
  expect tab.is_focused("Unpin")
  tab.click("Unpin")
  expect tab.is_focused("Pin")
  tab.key_down("p")
  tab.key_repeat("p")
  tab.key_up("p")
  for label in ["Unpin", "Pin", "Unpin", "Pin"] {
    expect tab.is_visible(label) and hubs(tab) == only_14
    tab.click("Undo")
  }

  expect tab.is_disabled("Undo")
}

test "Pin is where Unpin was, so a second press can't take the sprocket off" {
  tab = open_pinned()
  tab.resize(each(360, 1280), 800)
  tab.click(seat("A1"))
  tab.focus("Unpin")
  before = tab.bounding_box("Unpin")
  tab.click("Unpin")
  expect tab.bounding_box("Pin") == before
}

test "dragging, choosing and typing are all refused, and leave nothing to undo" {
  set_time_limit(120s)
  tab = open_tab("/")
  fit(tab, "B1=6 A1=14")
  pin(tab, "A1")

  // Each is tried alone too, since the message of one would pass for that of the next.
  for way in each("1", "2", "3", "4", "5", "1 2 3 4 5").split(' ') {
    match way {
      "1" => drag(tab, seat("A1"), seat("B1"))
      "2" => drag(tab, seat("A1"), sprocket("9"))
      "3" => drag(tab, seat("B1"), seat("A1"))
      "4" => fit(tab, "A1=10")
      else => {
        tab.press("escape")
        tab.click(seat("C1"))
        press_each(tab, "1 4")
      }
    }

    expect hubs(tab) == "14 A2 6 B2 B3 C1 C2" and message(tab) == held_on_a1
  }

  tab.click("Undo")
  expect hubs(tab) == "14 A2 6 B2 B3 C1 C2" and pins(tab) == ""
}

test "of two pins, the one that was aimed at is named, and other sprockets still swap" {
  set_time_limit(120s)
  tab = open_pinned()
  fit(tab, "B1=6")
  pin(tab, "B1")
  drag(tab, seat("A1"), seat("B1"))
  expect message(tab) == "The 6 is pinned on B1."
  fit(tab, "A2=8 B2=10")
  drag(tab, seat("A2"), seat("B2"))
  expect hubs(tab) == "14 10 6 8 B3 C1 C2" and pins(tab) == "6 14" and message(tab) == ""
}

test "a refusal leaves Redo as it was, and a pinned seat still takes notes" {
  set_time_limit(120s)
  tab = open_pinned()
  fit(tab, "B1=6")
  tab.click("Undo")
  tab.click(seat("C1"))
  press_each(tab, "1 4")
  expect hubs(tab) == only_14 and message(tab) == held_on_a1
  tab.click("Redo")
  expect hubs(tab) == "14 A2 6 B2 B3 C1 C2"
  tab.click(seat("A1"))
  tab.click("Has 7")
  expect tab.texts(css(".jottings")) == ["7"] and pins(tab) == "14"
  for _ in 0..3 { tab.click("Undo") }
  expect hubs(tab) == only_14 and pins(tab) == "" and tab.count(css(".jottings")) == 0
}

test "a pinned sprocket is in the chart like any other, and its seat takes crosses" {
  tab = open_pinned()
  tab.click("Chart")
  tab.click(cell("A1", "9"))
  expect counts(tab, "A1", "fitted") == "14" and counts(tab, "A1", "crossed") == "9"
  expect counts(tab, "B1", "out") == "14" and pins(tab) == "14"
}

test "a pin outlasts a reload, goes with Start over, and comes back with one Undo" {
  tab = open_pinned()
  tab.reload()
  expect pins(tab) == "14"
  start_over(tab)
  expect hubs(tab) == "A1 A2 B1 B2 B3 C1 C2" and pins(tab) == "" and tab.is_disabled("Start over")
  tab.click("Undo")
  expect hubs(tab) == only_14 and pins(tab) == "14"
}

test "all 21 pins of an Orrery show, and cover nothing, in a window of any width" {
  set_time_limit(120s)
  tab = open_machine(orrery, work: arranged(orrery, orrery_answer, are_pinned: true))
  tab.set_frame_rate(4)

  // After the narrowest phone come the narrowest screens for each of the tray's other layouts.
  for width in [360, 621, 981, 1181, 1280] {
    tab.resize(width, 800)
    if width == 1280 { tab.click("Chart") }
    wait(1s)
    expect tab.count(css(".board .pin")) == 21 and tab.count(css(".tray .pin")) == 21
    expect_pins_in_the_clear(tab)
  }
}

test "with the pinned seat chosen, no count can be picked or typed over it" {
  tab = open_pinned()
  tab.click(seat("A1"))

  // The 14 is there already, so this isn't a move.
  press_each(tab, "1 4")
  expect message(tab) == ""
  way = each("8", "14", "typed")
  if way == "typed" { press_each(tab, "1 0") } else { tab.click(sprocket(way)) }
  expect hubs(tab) == only_14 and message(tab) == held_on_a1
}

test "the message goes when the work changes in any way, and Undo doesn't bring it back" {
  set_time_limit(120s)
  tab = open_pinned()
  tab.click(seat("C1"))
  press_each(tab, "8 ctrl+z 1 4")

  // None of these changes the work.
  press_each(tab, "l h p backspace")
  wait(1m)
  expect message(tab) == held_on_a1
  way = each("Undo", "Redo", sprocket("9"), card_cell("9"), "Start over")
  if way == "Start over" { start_over(tab) } else { tab.click(way) }
  expect message(tab) == ""
  tab.click(if way == "Undo" { "Redo" } else { "Undo" })
  expect hubs(tab) == only_14 and message(tab) == ""
}

test "a pin holds in another tab too, until either takes it out" {
  (first, second) = (open_tab("/"), open_tab("/"))
  fit(first, "A1=14")
  pin(first, "A1")
  wait(1s)
  fit(second, "B1=14")
  expect hubs(second) == only_14 and message(second) == held_on_a1 and message(first) == ""
  pin(first, "A1")
  wait(1s)
  expect message(second) == ""
  fit(second, "B1=14")
  wait(1s)
  expect hubs(first) == "A1 A2 14 B2 B3 C1 C2"
}

test "the message doesn't follow the player to another machine" {
  tab = open_pinned()
  fit(tab, "B1=14")
  expect message(tab) == held_on_a1
  tab.click("Next machine")
  expect message(tab) == ""
}

test "the message is in view however the page is scrolled, and moves or hides no control" {
  set_time_limit(120s)
  tab = open_pinned()
  tab.click(seat("A1"))
  for (width, height) in [(360, 640), (667, 375), (900, 600), (1270, 400), (1920, 1080)] {
    window = resize_window(tab, width, height)
    tab.focus("How to play")
    wait(100ms)
    controls = tab.bounding_boxes(css("button, a"))
    tab.press("backspace")
    expect tab.bounding_boxes(css("button, a")) == controls
    shown = tab.bounding_box(role(:alert))
    expect not controls.any(control => control.overlaps(shown))
    tab.focus("Give me a hint")
    expect is_inside(tab.bounding_box(role(:alert)), window)
    press_each(tab, "p p")
  }
}

// A slow model of Whisk No. 1's seats. An empty seat has 0 teeth.
data Spot { name: Text, teeth: Int = 0, is_pinned: Bool = false }

// Puts a count on a seat, or empties it, whatever is pinned.
fn forced(spots: List<Spot>, aimed: Size, teeth: Int) -> List<Spot> {
  var after = copy spots
  for edit spot in after {
    if teeth > 0 and spot.teeth == teeth { spot.teeth = spots[aimed].teeth }
  }

  after[aimed].teeth = teeth
  after
}

test "any run of moves, pins, Undos and Redos goes as the model says" {
  set_time_limit(120s)
  var rng = random.new(each(1..=4))
  var past = ["A1 A2 B1 B2 B3 C1 C2".split(' ').map(name => Spot { name })].list()
  var now = 0
  var said = ""
  tab = open_tab("/")
  var refusals = 0
  for _ in 0..80 {
    (spots, aimed) = (copy past[now], rng.below(7))
    keys =
      ["6", "8", "9", "1 4", "backspace", "p", "p", "p", "ctrl+z", "ctrl+shift+z"][rng.below(10)]
    tab.click(seat(spots[aimed].name))
    press_each(tab, "{keys} escape")
    var wanted = copy spots
    match keys {
      "ctrl+z" => now = max(0, now - 1)
      "ctrl+shift+z" => now = min(past.size - 1, now + 1)
      "p" => wanted[aimed].is_pinned = spots[aimed].teeth > 0 and not spots[aimed].is_pinned
      else => wanted = forced(spots, aimed, keys.replace(" ", "").to_int() else 0)
    }

    disturbed = spots.filter(spot => keys != "p" and spot.is_pinned and not wanted.has(spot))
    if disturbed.min_by(spot => spot != spots[aimed]) is some(spot) {
      said = "The {spot.teeth} is pinned on {spot.name}."
      refusals += 1
    } else if wanted != spots {
      now += 1
      past.truncate(now)
      past.push(wanted)
    }

    if past[now] != spots { said = "" }
    expect hubs(tab)
      == past[now].map(spot => if spot.teeth > 0 { "{spot.teeth}" } else { spot.name }).join(" ")
    expect tab.texts(css(".seat:has(.pin) .name"))
      == past[now].filter(spot => spot.is_pinned).map(spot => spot.name)
    expect message(tab) == said and tab.is_enabled("Redo") == (now < past.size - 1)
  }

  expect refusals > 0
}
