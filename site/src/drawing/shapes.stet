// The outlines of sprockets and chains, as SVG paths. Angles are in radians, and go clockwise.
import math { pi, tau }
import ./plan { Circle, Point }

const origin = Point { x: 0.0, y: 0.0 }

// A sprocket that's centered on the origin, with a gap between two teeth at angle zero.
pub fn sprocket_outline(teeth: Int, radius_per_tooth: F64) -> Text {
  radius = F64(teeth) * radius_per_tooth
  step = tau / F64(teeth)
  roller = 1.45 * radius_per_tooth
  tip = radius + 1.7 * radius_per_tooth
  var path = "M{origin.moved(radius, -0.23 * step).text()}"
  for tooth in 0..teeth {
    gap = F64(tooth) * step
    path.add("A{roller} {roller} 0 0 0 {origin.moved(radius, gap + 0.23 * step).text()}")
    path.add("L{origin.moved(tip, gap + 0.43 * step).text()}")
    path.add("L{origin.moved(tip, gap + 0.57 * step).text()}")
    path.add("L{origin.moved(radius, gap + 0.77 * step).text()}")
  }

  "{path}Z{windows(radius - 3.4 * radius_per_tooth)}"
}

// The openings between the spokes, through which the sprockets behind can be seen.
fn windows(rim: F64) -> Text {
  boss = 22.0
  half_spoke = 3.6
  if rim < boss + 7.0 { return "" }
  spokes = if rim < 48.0 { 4 } else { 5 }
  var path = ""
  for spoke in 0..spokes {
    (from, to) = (tau * F64(spoke) / F64(spokes), tau * F64(spoke + 1) / F64(spokes))
    path.add("M{origin.moved(rim, from + half_spoke / rim).text()}")
    path.add("A{rim} {rim} 0 0 1 {origin.moved(rim, to - half_spoke / rim).text()}")
    path.add("L{origin.moved(boss, to - half_spoke / boss).text()}")
    path.add("A{boss} {boss} 0 0 0 {origin.moved(boss, from + half_spoke / boss).text()}Z")
  }

  path
}

// A chain that's pulled tight round two circles. `heading` points from the first to the second, and
// the chain leaves each of them at `spread` to either side of that.
pub type Loop { from: Circle, to: Circle, heading: F64, spread: F64, straight: F64 }

pub fn Loop.new(from: Circle, to: Circle) -> Loop {
  (dx, dy) = (to.center.x - from.center.x, to.center.y - from.center.y)
  distance = dx.hypot(dy)
  spread = ((from.radius - to.radius) / distance).acos()
  Loop { from, to, heading: dy.atan2(dx), spread, straight: distance * spread.sin() }
}

// The path starts halfway along a straight run, where the one odd link is least noticed. Each
// bend is two arcs, so that every loop has the same commands and CSS can slide one into another.
pub fn Loop.path(self) -> Text {
  (outward, back) = (@heading - @spread, @heading + @spread)
  start = on(@from, back).moved(@straight / 2.0, back - pi / 2.0)
  "M{start.text()}L{on(@from, back).text()}{arc(@from, @heading + pi)}{arc(@from, outward)}"
    + "L{on(@to, outward).text()}{arc(@to, @heading)}{arc(@to, back)}Z"
}

// The angles at which the two sprockets must stand, for the chain's rollers to sit in their gaps.
pub fn Loop.mesh_angles(self) -> (F64, F64) {
  to_first = @straight / 2.0
  to_second = to_first + @from.radius * (tau - 2.0 * @spread) + @straight
  (@heading + @spread - to_first / @from.radius, @heading - @spread - to_second / @to.radius)
}

fn on(circle: Circle, angle: F64) -> Point { circle.center.moved(circle.radius, angle) }

fn arc(circle: Circle, angle: F64) -> Text {
  radius = circle.radius.to_fixed(2)
  "A{radius} {radius} 0 0 1 {on(circle, angle).text()}"
}

test "a sprocket is drawn with as many teeth as it has" {
  teeth = each(6, 7, 35)
  (rim, _) = sprocket_outline(teeth, 2.7).cut('Z')
  expect rim.bytes.count(byte => byte == 'A') == teeth
}

test "a chain runs round the outside of both circles" {
  left = Circle { center: Point { x: 20.0, y: 50.0 }, radius: 10.0 }
  right = Circle { center: Point { x: 120.0, y: 50.0 }, radius: 10.0 }
  expect Loop(left, right).path()
    == "M70.00 60.00L20.00 60.00"
      + "A10.00 10.00 0 0 1 10.00 50.00A10.00 10.00 0 0 1 20.00 40.00L120.00 40.00"
      + "A10.00 10.00 0 0 1 130.00 50.00A10.00 10.00 0 0 1 120.00 60.00Z"
}
