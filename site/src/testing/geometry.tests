// Checks where things are drawn.
import test_tabs { BoundingBox, BrowserTab, css }

pub const laptop_window = BoundingBox { x: 0.0, y: 0.0, width: 1280.0, height: 800.0 }

// Returns the window's new box.
pub fn resize_window(tab: BrowserTab, width: Int, height: Int) -> BoundingBox {
  tab.resize(width, height)
  BoundingBox { x: 0.0, y: 0.0, width: F64(width), height: F64(height) }
}

pub fn is_inside(inner: BoundingBox, outer: BoundingBox) -> Bool {
  outer.x <= inner.x
    and inner.x + inner.width <= outer.x + outer.width
    and outer.y <= inner.y
    and inner.y + inner.height <= outer.y + outer.height
}

fn boxes_of(tab: BrowserTab, selector: Str) -> List<BoundingBox> {
  if tab.is_visible(css(selector)) { tab.bounding_boxes(css(selector)) } else { [] }
}

// Whether all the matches can be wholly seen: they're in the window and in whatever scrolls them,
// and nothing that floats is over them. It's false if there are none.
pub fn is_in_sight(tab: BrowserTab, window: BoundingBox, selector: Str) -> Bool {
  boxes = boxes_of(tab, selector)
  frames = boxes_of(tab, ":is(aside, .chart):has({selector})") + [window]
  covers =
    boxes_of(tab, ":is(.dock, .hint, .refusal):not(:has({selector})), .chart:has({selector}) th")
  not boxes.is_empty() and boxes.all(box => {
    frames.all(frame => is_inside(box, frame)) and not covers.any(cover => cover.overlaps(box))
  })
}

// No pin, on the board or in the tray, covers a count, a gauge, a label or another pin.
pub fn expect_pins_in_the_clear(tab: BrowserTab) {
  panel = tab.bounding_box(css(".stage"))
  for (part, others) in [
    (".board", ".hub, .gauge, .tag, .chart"),
    (".tray", ".stock text, .stock small, .where"),
  ] {
    (pins, kept_clear) = (tab.bounding_boxes(css("{part} .pin")), tab.bounding_boxes(css(others)))
    for at, box in pins {
      expect is_inside(box, panel) and box.width >= 9.0
      expect not kept_clear.any(other => other.overlaps(box))
      expect not pins[..at].any(other => other.overlaps(box))
    }
  }
}
