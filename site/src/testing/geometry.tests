// Checks where things are drawn.
import test_tabs { BoundingBox, BrowserTab, css }

pub const laptop_window = BoundingBox { x: 0.0, y: 0.0, width: 1280.0, height: 800.0 }

// Returns the window's new box.
pub fn resize_window(tab: BrowserTab, width: Int, height: Int) -> BoundingBox {
  tab.resize(width, height)
  BoundingBox { x: 0.0, y: 0.0, width: F64(width), height: F64(height) }
}

pub fn is_inside(inner: BoundingBox, outer: BoundingBox) -> Bool {
  outer.x <= inner.x
    and inner.x + inner.width <= outer.x + outer.width
    and outer.y <= inner.y
    and inner.y + inner.height <= outer.y + outer.height
}

fn boxes_of(tab: BrowserTab, selector: Str) -> List<BoundingBox> {
  if tab.is_visible(css(selector)) { tab.bounding_boxes(css(selector)) } else { [] }
}

// Whether all the matches can be wholly seen: they're in the window and in whatever scrolls them,
// and nothing that floats is over them. It's false if there are none.
pub fn is_in_sight(tab: BrowserTab, window: BoundingBox, selector: Str) -> Bool {
  boxes = boxes_of(tab, selector)
  frames = boxes_of(tab, ":is(aside, .chart):has({selector})") + [window]
  covers =
    boxes_of(tab, ":is(.dock, .hint, .refusal):not(:has({selector})), .chart:has({selector}) th")
  not boxes.is_empty() and boxes.all(box => {
    frames.all(frame => is_inside(box, frame)) and not covers.any(cover => cover.overlaps(box))
  })
}

pub fn expect_pins_in_the_clear(tab: BrowserTab) {
  expect_in_the_clear(tab, ".board .pin", ".hub, .gauge, .tag, .chart")
  expect_in_the_clear(tab, ".tray .pin", ".stock text, .stock small, .where")
  expect tab.bounding_boxes(css(".pin")).all(box => box.width >= 9.0)
}

pub fn expect_labels_in_the_clear(tab: BrowserTab) {
  expect_in_the_clear(tab, ".tag", ".hub, .gauge, .chart")
  expect_words_fit(tab, ".tag .name, .jottings > *", ".tag")
}

pub fn expect_gauges_in_the_clear(tab: BrowserTab) {
  expect_in_the_clear(tab, ".gauge", ".hub, .tag, .board .pin, .chart")
  expect_words_fit(tab, ".gauge *", ".gauge")
}

// Each of the parts is inside the dark panel, and covers no other part and none of the neighbors.
fn expect_in_the_clear(tab: BrowserTab, parts: Str, neighbors: Str) {
  panel = tab.bounding_box(css(".stage"))
  (boxes, kept_clear) = (tab.bounding_boxes(css(parts)), tab.bounding_boxes(css(neighbors)))
  for at, box in boxes {
    expect is_inside(box, panel)
    expect not kept_clear.any(other => other.overlaps(box))
    expect not boxes[..at].any(other => other.overlaps(box))
  }
}

// All the words are inside one of the holders, and the page doesn't slide sideways.
fn expect_words_fit(tab: BrowserTab, words: Str, holders: Str) {
  boxes = tab.bounding_boxes(css(holders))
  for word in tab.bounding_boxes(css(words)) { expect boxes.any(box => is_inside(word, box)) }
  expect not tab.overflows_horizontally(css("html"))
}
