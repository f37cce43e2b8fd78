import test_tabs { BrowserTab, css, open_tab, wait }
import ./testing/machines {
  arranged, loom, loom_answer, open_machine, orrery, orrery_answer, whisk_answer,
}
import ./testing/screen { status }
import ./testing/steps { fit, seat }

with test_tabs

fn degrees(tab: BrowserTab, selector: Str) -> F64 {
  transform = tab.attribute(css(selector), "transform") else panic("it has a transform")
  transform.replace("rotate(", "").replace(")", "").to_float() else panic("it's a rotation")
}

// Watches for a second, and compares how far each sprocket turns with the handle, which does 12
// rpm.
fn measure_rpm(tab: BrowserTab, seats: [Str]) -> Text {
  selectors =
    [".handle g"].map(text => Text(text)) + seats.map(seat => ".sprocket[data-seat={seat}] path")
  before = selectors.map(selector => degrees(tab, selector))
  wait(1s)
  turned =
    List.filled_by(selectors.size, at => (degrees(tab, selectors[at]) - before[at] + 360.0) % 360.0)
  expect (turned[0] - 72.0).abs() < 2.5
  turned[1..].map(angle => (12.0 * angle / turned[0]).to_fixed(2)).join(" ")
}

test "the solved machine runs at its true speeds, in both positions of the lever" {
  set_time_limit(120s)
  tab = open_tab("/")
  fit(tab, whisk_answer)
  wait(100ms)
  expect measure_rpm(tab, ["A2", "B1", "B2", "C1"]) == "12.00 28.00 28.00 15.75"
  tab.click("Lever up")
  expect measure_rpm(tab, ["A1", "B3", "C2"]) == "12.00 20.00 8.89"
  tab.click("On to Whisk No. 2")
  expect tab.is_visible("Crank") and not tab.is_visible("On to Whisk No. 3")
}

test "a machine is solved with its sprockets pinned, and runs at the same speeds" {
  set_time_limit(120s)
  tab = open_machine(orrery, work: arranged(orrery, orrery_answer, are_pinned: each(false, true)))
  wait(100ms)
  expect status(tab) == "Solved! Every reading agrees."
  expect measure_rpm(tab, ["A1", "B1", "C1", "D1", "E1", "F1", "G1", "H1"])
    == "12.00 10.00 8.57 5.00 4.00 5.00 6.67 4.00"
}

test "cranking a half-built machine turns just what the chains reach" {
  tab = open_tab("/")
  fit(tab, "A1=16 B1=8 C2=9")
  tab.click("Crank")
  wait(100ms)
  expect measure_rpm(tab, ["A1", "B1", "C2"]) == "12.00 24.00 0.00"
  tab.click("Stop")
  stopped_at = degrees(tab, ".handle g")
  wait(1s)
  expect degrees(tab, ".handle g") == stopped_at
}

test "a chain moves one link for each tooth that passes" {
  tab = open_tab("/")
  fit(tab, "A1=16 B1=8")
  tab.click("Crank")
  wait(300ms)
  links = 16.0 * (degrees(tab, ".handle g") - 216.0) / 360.0
  offset = tab.attribute(css(".chain:not(.slack)"), "stroke-dashoffset")?.to_float() else 0.0
  expect 0.5 < links < 1.0 and (-offset / (tau * 4.2) - links).abs() < 0.01
}

test "a chain further on keeps pace with its own sprocket, in the position that the lever is in" {
  tab = open_tab("/")
  fit(tab, "A2=10 B1=6 B2=8 C1=18")
  tab.click("Lever up")
  expect tab.count(css(".chain.slack")) == 0
  tab.click("Crank")
  wait(200ms)

  // B makes 10/6 of a turn for each of the crank's, and B2 has eight teeth.
  links = 8.0 * 10.0 / 6.0 * (degrees(tab, ".handle g") - 216.0) / 360.0
  offset = tab.attribute(css(".chain[data-seats=B2-C1]"), "stroke-dashoffset")?.to_float() else 0.0
  expect 0.3 < links < 1.0 and (-offset / (tau * 4.2) - links).abs() < 0.01
}

test "a jammed machine strains, and doesn't turn" {
  set_time_limit(120s)
  tab = open_machine(loom)
  fit(tab, loom_answer.replace("F2=8", "F2=24"))
  tab.click("Crank")
  before = degrees(tab, ".handle g")
  wait(1s)
  expect degrees(tab, ".handle g") == before and tab.count(css(".straining")) == 1
}

test "the machine waits to be cranked by someone who asked for less motion" {
  tab = open_tab("/")
  tab.set_reduced_motion(true)
  fit(tab, whisk_answer)
  expect tab.is_visible("Crank")
}

test "a fitted sprocket is drawn with a gap for each of its teeth" {
  tab = open_tab("/")
  fit(tab, "B2=9")
  outline = tab.attribute(css(".sprocket[data-seat=B2] path"), "d") else ""
  expect outline.cut('Z').0.bytes.count(byte => byte == 'A') == 9
}

test "the lever moves the chains onto other sprockets" {
  tab = open_tab("/")
  expect tab.count(css(".chain[data-seats=A1-B1], .chain[data-seats=B3-C2]")) == 2
  tab.click("Lever up")
  expect tab.count(css(".chain[data-seats=A2-B1], .chain[data-seats=B2-C1]")) == 2
}

// Where a seat's button is on the screen, and the radius of the circle that its chain should
// follow. Loom No. 1 is 1040 units wide, and its largest sprocket has 30 teeth and a radius of 94.
fn pitch_circle(tab: BrowserTab, name: Str, teeth: F64) -> (F64, F64, F64) {
  hub = tab.bounding_box(seat(name))
  scale = tab.bounding_box(css(".board")).width / 1040.0
  (hub.x + hub.width / 2.0, hub.y + hub.height / 2.0, teeth * 94.0 / 30.0 * scale)
}

fn expect_wrapped(tab: BrowserTab, path: Str, ends: [(Str, F64)]) {
  circles = ends.map(((name, teeth)) => pitch_circle(tab, name, teeth))
  drawn = tab.bounding_boxes(css(path))[0]
  left = circles.map(((x, _, radius)) => x - radius).min() else 0.0
  right = circles.map(((x, _, radius)) => x + radius).max() else 0.0
  top = circles.map(((_, y, radius)) => y - radius).min() else 0.0
  bottom = circles.map(((_, y, radius)) => y + radius).max() else 0.0
  expect (drawn.x - left).abs() < 1.0 and (drawn.x + drawn.width - right).abs() < 1.0
  expect (drawn.y - top).abs() < 1.0 and (drawn.y + drawn.height - bottom).abs() < 1.0
}

test "a chain is drawn round its own sprockets, and dashed round those that it would hop to" {
  tab = open_machine(loom, is_still: true)
  fit(tab, "A1=16 A2=25 B1=10 B3=30 E1=27")
  expect_wrapped(tab, "[data-seats=A2-B1] .outer", [("A2", 25.0), ("B1", 10.0)])
  expect_wrapped(tab, "[data-seats=B3-E1] .outer", [("B3", 30.0), ("E1", 27.0)])
  expect_wrapped(tab, ".other-way", [("A1", 16.0), ("B1", 10.0)])
  tab.click("Lever up")
  expect_wrapped(tab, "[data-seats=A1-B1] .outer", [("A1", 16.0), ("B1", 10.0)])
  expect_wrapped(tab, ".other-way", [("A2", 25.0), ("B1", 10.0)])
}
