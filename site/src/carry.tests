import random
import test_tabs { BrowserTab, css, open_blank_tab, open_tab, role, wait }
import ./testing/machines { open_machine, orrery, whisk_answer }
import ./testing/screen { hubs }
import ./testing/steps { Pointer, Stop, carry_to, drag, drag_through, fit, pin, seat, sprocket }

with test_tabs

test "a sprocket is dragged onto a seat, from seat to seat, and back to the tray" {
  tab = open_tab("/")
  drag(tab, sprocket("14"), seat("B2"))
  drag(tab, sprocket("6"), seat("B1"))
  expect hubs(tab) == "A1 A2 6 14 B3 C1 C2"
  drag(tab, seat("B2"), seat("B1"))
  expect hubs(tab) == "A1 A2 14 6 B3 C1 C2"
  drag(tab, seat("B2"), sprocket("9"))
  expect hubs(tab) == "A1 A2 14 B2 B3 C1 C2"
  expect tab.count(css(".carried, .stock[aria-pressed=true]")) == 0
}

test "a drag that's dropped nowhere, or is called off, changes nothing" {
  tab = open_tab("/")
  fit(tab, "A1=14")
  drag(tab, seat("A1"), css("h1"))
  carry_to(tab, seat("A1"), seat("C1"))
  expect tab.count(css(".carried")) == 1 and tab.count(css(".aimed[data-seat=C1]")) == 1
  tab.press("escape")
  tab.pointer_up()
  expect hubs(tab) == "14 A2 B1 B2 B3 C1 C2" and tab.count(css(".carried, .aimed")) == 0
}

test "a sprocket that's put back where it was picked up isn't clicked" {
  tab = open_tab("/")
  tab.click(seat("A1"))
  carry_to(tab, sprocket("9"), seat("C1"))
  tab.point_at(sprocket("9"), 20.0, 20.0)
  tab.pointer_up()
  expect hubs(tab) == "A1 A2 B1 B2 B3 C1 C2"
}

test "a finger can tap or drag, and a touch that's interrupted drops nothing" {
  tab = open_blank_tab()
  tab.add_touch_screen()
  tab.resize(390, 800)
  tab.visit("/")
  tab.tap(seat("A1"))
  tab.tap(sprocket("14"))
  for name in ["B1", "B2"] {
    tab.finger_down(sprocket("6"), 15.0, 15.0)
    tab.finger_move(seat(name), 5.0, 5.0)
    tab.finger_move(seat(name), 15.0, 15.0)
    if name == "B1" { tab.finger_up() } else { tab.cancel_touch() }
  }

  expect hubs(tab) == "14 A2 6 B2 B3 C1 C2" and tab.count(css(".carried")) == 0
}

fn open_for(pointer: Pointer) -> BrowserTab {
  tab = open_blank_tab()
  if pointer == :finger { tab.add_touch_screen() }
  tab.visit("/")
  tab
}

test "a slip in the tray takes nothing off, isn't refused, and leaves Redo as it was" {
  set_time_limit(120s)
  pointer = each(Pointer.all)
  tab = open_for(pointer)
  fit(tab, "A1=14")
  if each(false, true) { pin(tab, "A1") }
  fit(tab, "B1=6")
  tab.click("Undo")
  tab.press("escape")
  slips: List<List<Stop>> = [
    [Stop { target: sprocket("14"), x: 25.0 }],
    [Stop { target: sprocket("14"), x: 80.0 }],
    [Stop { target: seat("B2") }, Stop { target: sprocket("14") }],
  ]
  for stops in slips {
    drag_through(tab, pointer, sprocket("14"), stops)
    expect hubs(tab) == "14 A2 B1 B2 B3 C1 C2" and tab.count(role(:alert)) == 0
  }

  tab.click("Redo")
  expect hubs(tab) == "14 A2 6 B2 B3 C1 C2"
}

test "a finger's slip in the tray isn't also a tap, and the next tap is one" {
  tab = open_for(:finger)
  fit(tab, "A1=14")
  tab.tap(seat(each("A1", "B1")))
  for count in ["14", "6"] {
    drag_through(tab, :finger, sprocket(count), [Stop { target: sprocket(count), x: 25.0 }])
  }

  expect hubs(tab) == "14 A2 B1 B2 B3 C1 C2"
  tab.tap(sprocket("14"))
  expect tab.is_visible("Seat A1, empty")
}

test "a fitted sprocket is dragged from the tray to another seat, and off from there unless pinned" {
  set_time_limit(120s)
  tab = open_tab("/")
  fit(tab, "A1=14")
  tab.press("escape")
  drag(tab, sprocket("14"), seat("B1"))
  expect hubs(tab) == "A1 A2 14 B2 B3 C1 C2"
  drag(tab, seat("B1"), sprocket("14"))
  expect hubs(tab) == "A1 A2 B1 B2 B3 C1 C2"
  tab.click("Undo")
  pin(tab, "B1")
  drag(tab, seat("B1"), sprocket("14"))
  expect hubs(tab) == "A1 A2 14 B2 B3 C1 C2"
  expect tab.texts(role(:alert)) == ["The 14 is pinned on B1."]
}

type Place = in_tray(Text) | on_seat(Size) | elsewhere

const seat_names: List<Text> = ["A1", "A2", "B1", "B2", "B3", "C1", "C2"]

fn Place.target(self) -> Text {
  match self {
    :in_tray(count) => sprocket(count)
    :on_seat(at) => seat(seat_names[at])
    :elsewhere => css("h1")
  }
}

// A slow model of a drag, on what each seat shows. Only its two ends matter.
fn after_drag(shown: List<Text>, from: Place, to: Place) -> List<Text> {
  var after = copy shown
  count = match from {
    :in_tray(count) => count
    :on_seat(at) if shown[at] != seat_names[at] => shown[at]
    else => return after
  }

  if to is :on_seat(aimed) {
    if shown.find(count) is some(left) {
      after[left] = if shown[aimed] == seat_names[aimed] { seat_names[left] } else { shown[aimed] }
    }

    after[aimed] = count
  } else if from is :on_seat(left) and to is :in_tray(_) {
    after[left] = seat_names[left]
  }

  after
}

// A1's 14 is pinned throughout. A seat or a sprocket is often chosen, so that a release which was
// also taken for a click would be a move.
test "any drag, by any path, does just what its two ends say, to the work and to its history" {
  set_time_limit(120s)
  pointer = each(Pointer.all)
  var rng = random.new(1), now = 0
  tab = open_for(pointer)
  fit(tab, whisk_answer.replace(" C2=16", ""))
  pin(tab, "A1")
  tab.reload()
  var past = [tab.texts(css(".seat .hub"))].list()
  places = ["6", "8", "9", "10", "14", "16", "18"].map(count => Place.in_tray(count))
    + List.filled_by(7, at => Place.on_seat(at))
    + [Place.elsewhere]
  for _ in 0..30 {
    if now > 0 and rng.chance(0.3) {
      tab.click("Undo")
      now -= 1
    }

    (shown, from) = (copy past[now], places[rng.below(14)])
    if from is :on_seat(at) and shown[at] == seat_names[at] { continue }
    tab.press("escape")
    if rng.chance(0.7) { tab.click(places[rng.below(14)].target()) }
    var path = List.filled_by(rng.below(3), _ => places[rng.below(15)])
    path.push(if rng.chance(0.3) { from } else { places[rng.below(15)] })
    said = tab.texts(role(:alert))
    drag_through(
      tab,
      pointer,
      from.target(),
      path.map(place => Stop { target: place.target(), x: 26.0 }),
    )
    wanted = after_drag(shown, from, path[path.size - 1])
    if wanted == shown {
      expect tab.texts(role(:alert)) == said
    } else if wanted[0] != "14" {
      expect tab.texts(role(:alert)) == ["The 14 is pinned on A1."]
    } else {
      now += 1
      past.truncate(now)
      past.push(wanted)
    }

    expect tab.texts(css(".seat .hub")) == past[now]
    expect tab.is_enabled("Undo") == (now > 0) and tab.is_enabled("Redo") == (now < past.size - 1)
  }
}

// The board is taller than this window, and its lower seats start out behind the tray.
fn open_tall_machine() -> BrowserTab {
  tab = open_machine(orrery)
  tab.set_frame_rate(4)
  tab.resize(600, 700)
  wait(1s)
  tab
}

test "a sprocket lands on the seat that the wheel has brought under it" {
  tab = open_tall_machine()
  carry_to(tab, sprocket("9"), seat("A1"))
  tab.scroll_by(seat("A1"), 0.0, tab.bounding_box(seat("B1")).y - tab.bounding_box(seat("A1")).y)
  wait(1s)
  tab.pointer_up()
  expect tab.texts(css(".stock .where")) == ["B1"]
}

// Whatever is under the pointer is what counts, however it came to be there. The seat that's lit
// is the one that gets the sprocket, and the tray covers any seat that has scrolled behind it.
test "a drop goes to what's under the pointer by then, and just that seat is lit" {
  set_time_limit(120s)
  tab = open_tall_machine()
  (over, pixels, under) = each(
    ("A1", 0.0, "A1"),
    ("A1", 100.0, ""),
    ("B2", 200.0, "C2"),
    ("E1", 400.0, "G1"),
    ("C2", 0.0, ""),
  )
  carry_to(tab, sprocket("9"), seat(over))
  tab.scroll_by(seat("B1"), 0.0, pixels)
  wait(1s)
  expect tab.texts(css(".aimed .hub")).join(" ") == under
  tab.pointer_up()
  expect tab.texts(css(".stock .where")).join(" ") == under
}
