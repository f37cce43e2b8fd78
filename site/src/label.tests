import test_tabs { BoundingBox, css, open_tab, wait }
import ./player { fit, seat }

with test_tabs

fn is_inside(inner: BoundingBox, outer: BoundingBox) -> Bool {
  outer.x <= inner.x
    and inner.x + inner.width <= outer.x + outer.width
    and outer.y <= inner.y
    and inner.y + inner.height <= outer.y + outer.height
}

test "on a phone, the notes on a left-hand seat stay inside the panel" {
  set_time_limit(120s)
  tab = open_tab("/?machine=orrery-5")
  tab.resize(360, 740)
  fit(tab, "A1=25")
  tab.click(seat("A1"))
  var lacks = List<Text>()
  tab.click("Has 5²")
  for prime in ["2", "3", "7", "11", "13"] {
    tab.click("Lacks {prime}")
    lacks.push(prime)
    wait(100ms)
    expect is_inside(tab.bounding_box(css(".tag")), tab.bounding_box(css(".stage")))
    expect tab.is_visible(css(".tag .name", text: "A1")) and tab.has_text(css(".tag"), "5²")
    expect tab.texts(css(".tag s")) == lacks or tab.has_text(css(".tag"), "…")
  }
}
