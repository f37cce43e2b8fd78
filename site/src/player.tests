// Steps that the page tests share. Whisk No. 1, which the page opens on, is this machine:
//
//     lever up:    A1 → B1, B3 → C2      B turns at 28 and C at 63/4
//     lever down:  A2 → B1, B2 → C1      B turns at 20 and C at 80/9
import json
import test_tabs { BoundingBox, BrowserTab, css, open_tab }
import ./rules/model { Serial }
import ./work { Work }

pub const whisk_answer = "A1=14 A2=10 B1=6 B2=8 B3=9 C1=18 C2=16"

pub fn seat(name: Str) -> Text { css("button[data-seat={name}]") }

pub fn sprocket(count: Str) -> Text { css("button[data-teeth='{count}']") }

// Fits sprockets that are written as "A1=14 B1=6", and leaves no seat chosen.
pub fn fit(tab: BrowserTab, arrangement: Str) {
  for pair in arrangement.split(' ') {
    (name, count) = pair.cut('=')
    tab.click(sprocket(count else panic("a pair is written as A1=14")))
    tab.click(seat(name))
  }
}

// Presses on one thing and moves to another, without letting go.
pub fn carry_to(tab: BrowserTab, from: Str, to: Str) {
  tab.point_at(from, 20.0, 20.0)
  tab.pointer_down()
  tab.point_at(to, 10.0, 10.0)
  tab.point_at(to, 20.0, 20.0)
}

pub fn drag(tab: BrowserTab, from: Str, to: Str) {
  carry_to(tab, from, to)
  tab.pointer_up()
}

pub fn press_each(tab: BrowserTab, keys: Str) {
  for key in keys.split(' ') { tab.press(key) }
}

// Pins the sprockets on seats that are written as "A1 B1", and leaves no seat chosen.
pub fn pin(tab: BrowserTab, names: Str) {
  for name in names.split(' ') {
    tab.click(seat(name))
    press_each(tab, "p escape")
  }
}

// The question's own Start over, which has the same label as the toolbar's.
pub fn yes_start_over() -> Text { css("dialog button", text: "Start over") }

pub fn start_over(tab: BrowserTab) {
  tab.click("Start over")
  tab.click(yes_start_over())
}

// Opens a machine with a saved count on each seat, which is quicker than fitting a large one.
pub fn open_saved(slug: Str, teeth: Str, are_pinned: Bool = false) -> BrowserTab {
  pin_field = if are_pinned { `,"pinned":true` } else { "" }
  seats = teeth.split(' ').map(count => "\{\"teeth\":{count},\"marks\":[]{pin_field}\}")
  tab = open_tab("/")
  tab.store(:local, "teeth/{slug}", "\{\"seats\":[{seats.join(",")}]\}")
  tab.visit("/?machine={slug}")
  tab
}

pub fn open_work(serial: Serial, work: Work) -> BrowserTab {
  tab = open_tab("/")
  tab.set_reduced_motion(true)
  tab.store(:local, "teeth/{serial.slug()}", json.encode(work.to_saved()))
  tab.visit("/?machine={serial.slug()}")
  tab
}

// What each seat shows: its count, or its name if it's empty.
pub fn hubs(tab: BrowserTab) -> Text { tab.texts(css(".seat .hub")).join(" ") }

// The rows of a shaft's gauge, with a bar between them.
pub fn gauge(tab: BrowserTab, shaft: Str) -> Text {
  tab.texts(css(".gauge[data-shaft={shaft}] .line")).map(row => row.replace(" ", "")).join("|")
}

// The counts that have a pin on the board, from the fewest teeth. The tray has to show the same.
pub fn pins(tab: BrowserTab) -> Text {
  on_board = tab.texts(css(".seat:has(.pin) .hub")).sorted_by(count => count.to_int() else 0)
  expect tab.texts(css(".stock:has(.pin) text")) == on_board
  on_board.join(" ")
}

pub fn status(tab: BrowserTab) -> Text { tab.texts(css(".standing")).join("") }

// Loom No. 1 has the circuit B–C–F–E, with the chains B2–C1, C2–F1, F2–E3 and E1–B3. A hangs from
// B1, on A2 with the lever up and A1 with it down. D hangs from E2, on D1 and then D2.
pub const loom = "/?machine=loom-1"

pub const loom_answer =
  "A1=16 A2=25 B1=10 B2=15 B3=30 C1=18 C2=21 D1=24 D2=22 E1=27 E2=12 E3=9 F1=14 F2=8"

// Loom No. 2 has the circuit A–B–E–D, and the lever moves three of its chains.
pub const hopping_loom = "/?machine=loom-2"

// Orrery No. 5 has the circuits A–B–F–E and B–C–G–F, which share the chain B3–F1, and a third round
// both. The lever moves A2–E1 to A3, and E2–F2 to E3. H hangs from G3, and D from H1.
pub const orrery_answer = "25 11 10 30 12 13 14 21 28 8 33 20 22 26 16 24 27 18 9 35 15"

// A cell of the chosen seat's row, on the Notes card.
pub fn card_cell(count: Str) -> Text { css(".notebook [data-count='{count}']") }

pub fn cell(name: Str, count: Str) -> Text {
  css(".chart [data-row={name}] [data-count='{count}']")
}

pub fn row_button(name: Str) -> Text { css(".chart [data-row={name}] .whole-row button") }

pub fn open_chart(slug: Str) -> BrowserTab {
  tab = open_tab("/?machine={slug}")
  tab.click("Chart")
  tab
}

// The counts in a seat's row of the chart that are of this kind.
pub fn counts(tab: BrowserTab, name: Str, kind: Str) -> Text {
  tab.texts(css(".chart [data-row={name}] .kind-{kind}")).join(" ")
}

pub fn count_crosses(tab: BrowserTab) -> Int { tab.count(css(".chart .kind-crossed")) }

pub fn is_inside(inner: BoundingBox, outer: BoundingBox) -> Bool {
  outer.x <= inner.x
    and inner.x + inner.width <= outer.x + outer.width
    and outer.y <= inner.y
    and inner.y + inner.height <= outer.y + outer.height
}

// Opens a machine in a window of this size, and returns the window's box too.
pub fn open_in_window(slug: Str, width: Int, height: Int) -> (BrowserTab, BoundingBox) {
  tab = open_tab("/?machine={slug}")
  tab.set_reduced_motion(true)
  tab.resize(width, height)
  (tab, BoundingBox { x: 0.0, y: 0.0, width: F64(width), height: F64(height) })
}

fn boxes_of(tab: BrowserTab, selector: Str) -> List<BoundingBox> {
  if tab.is_visible(css(selector)) { tab.bounding_boxes(css(selector)) } else { [] }
}

// Whether all the matches can be wholly seen: they're in the window and in whatever scrolls them,
// and nothing that floats is over them. It's false if there are none.
pub fn is_in_sight(tab: BrowserTab, window: BoundingBox, selector: Str) -> Bool {
  boxes = boxes_of(tab, selector)
  frames = boxes_of(tab, ":is(aside, .chart):has({selector})") + [window]
  covers =
    boxes_of(tab, ":is(.dock, .hint, .refusal):not(:has({selector})), .chart:has({selector}) th")
  not boxes.is_empty() and boxes.all(box => {
    frames.all(frame => is_inside(box, frame)) and not covers.any(cover => cover.overlaps(box))
  })
}

// No pin, on the board or in the tray, covers a count, a gauge, a label or another pin.
pub fn expect_pins_in_the_clear(tab: BrowserTab) {
  panel = tab.bounding_box(css(".stage"))
  for (part, others) in [
    (".board", ".hub, .gauge, .tag, .chart"),
    (".tray", ".stock text, .stock small, .where"),
  ] {
    (pins, kept_clear) = (tab.bounding_boxes(css("{part} .pin")), tab.bounding_boxes(css(others)))
    for at, box in pins {
      expect is_inside(box, panel) and box.width >= 9.0
      expect not kept_clear.any(other => other.overlaps(box))
      expect not pins[..at].any(other => other.overlaps(box))
    }
  }
}

pub const laptop_window = BoundingBox { x: 0.0, y: 0.0, width: 1280.0, height: 800.0 }
