import test_tabs { BrowserTab, css, open_tab, wait }
import ./player { fit, loom, seat }

with test_tabs

test "the lever moves the chains onto other sprockets" {
  tab = open_tab("/")
  expect tab.count(css(".chain[data-seats=A1-B1], .chain[data-seats=B3-C2]")) == 2
  tab.click("Lever up")
  expect tab.count(css(".chain[data-seats=A2-B1], .chain[data-seats=B2-C1]")) == 2
}

// Where a seat's button is on the screen, and the radius of the circle that its chain should
// follow. Loom No. 1 is 1040 units wide, and its largest sprocket has 30 teeth and a radius of 94.
fn pitch_circle(tab: BrowserTab, name: Str, teeth: F64) -> (F64, F64, F64) {
  hub = tab.bounding_box(seat(name))
  scale = tab.bounding_box(css(".board")).width / 1040.0
  (hub.x + hub.width / 2.0, hub.y + hub.height / 2.0, teeth * 94.0 / 30.0 * scale)
}

fn expect_wrapped(tab: BrowserTab, path: Str, ends: [(Str, F64)]) {
  circles = ends.map(((name, teeth)) => pitch_circle(tab, name, teeth))
  drawn = tab.bounding_boxes(css(path))[0]
  left = circles.map(((x, _, radius)) => x - radius).min() else 0.0
  right = circles.map(((x, _, radius)) => x + radius).max() else 0.0
  top = circles.map(((_, y, radius)) => y - radius).min() else 0.0
  bottom = circles.map(((_, y, radius)) => y + radius).max() else 0.0
  expect (drawn.x - left).abs() < 1.0 and (drawn.x + drawn.width - right).abs() < 1.0
  expect (drawn.y - top).abs() < 1.0 and (drawn.y + drawn.height - bottom).abs() < 1.0
}

test "a chain is drawn round its own sprockets, and dashed round those that it would hop to" {
  tab = open_tab(loom)
  tab.set_reduced_motion(true)
  fit(tab, "A1=16 A2=25 B1=10 B3=30 E1=27")
  expect_wrapped(tab, "[data-seats=A2-B1] .outer", [("A2", 25.0), ("B1", 10.0)])
  expect_wrapped(tab, "[data-seats=B3-E1] .outer", [("B3", 30.0), ("E1", 27.0)])
  expect_wrapped(tab, ".other-way", [("A1", 16.0), ("B1", 10.0)])
  tab.click("Lever up")
  expect_wrapped(tab, "[data-seats=A1-B1] .outer", [("A1", 16.0), ("B1", 10.0)])
  expect_wrapped(tab, ".other-way", [("A2", 25.0), ("B1", 10.0)])
}

test "the largest machine fits the screen, and no gauge covers a seat" {
  tab = open_tab("/?machine=orrery-5")
  tab.resize(each(360, 700, 1280), 800)
  wait(1s)
  expect not tab.overflows_horizontally(css("html"))
  for gauge in tab.bounding_boxes(css(".gauge")) {
    expect not tab.bounding_boxes(css(".seat")).any(seat => seat.overlaps(gauge))
  }
}

test "no run of clicks, keys and reloads breaks the page" {
  set_time_limit(120s)
  tab = open_tab(each("/", loom))
  tab.set_frame_rate(4)
  tab.run_random_steps(80)
}
