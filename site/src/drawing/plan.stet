// Where everything goes on the board, in the drawing's own units.
import ../rules/machine { Machine, Seat, Shaft, ShaftPlace, Teeth }
import ../rules/riddle { Riddle }

const grid_pitch = 340.0

// A shaft is drawn slanting away down and to the right, so that each of its sprockets can be seen.
const seat_step = 43.0
const overhang = 38.0

// A shaft's gauge hangs above it and to the right, in the corner that chains leave clear.
const gauge_offset = 122.0
const right_margin = 215.0
const top_margin = 185.0
const margin = 145.0

// How far a seat's button reaches from its center.
const seat_reach = 30.0

// On the smallest board, the tallest gauge reaches this far above and below its center.
const gauge_reach = 76.0

// There, its shaft's own seats and pins can be level with it until this far right of the shaft.
const gauge_clearance = 10.0

// That board has room for three lines of a label in this height.
const middle_label_height = 78.0

const empty_seat_radius = 27.0
const largest_radius = 94.0
const largest_radius_per_tooth = 4.2

pub data Point { x: F64, y: F64 }

pub fn Point.moved(self, distance: F64, angle: F64) -> Point {
  Point { x: @x + distance * angle.cos(), y: @y + distance * angle.sin() }
}

pub fn Point.text(self) -> Text { "{@x.to_fixed(2)} {@y.to_fixed(2)}" }

pub data Circle { center: Point, radius: F64 }

// Every sprocket has teeth of the same size, so its radius is in proportion to its count.
pub data Plan {
  width: F64,
  height: F64,
  shafts: List<Point>,
  seats: List<Point>,
  radius_per_tooth: F64,
}

// An upright plan swaps rows for columns, which suits a phone.
pub fn Plan.new(riddle: Riddle, is_upright: Bool) -> Plan {
  machine = riddle.machine
  places = machine.shafts.map(place => {
    if is_upright { ShaftPlace { column: place.row, row: place.column } } else { place }
  })

  left = places.map(place => place.column).min() else 0
  top = places.map(place => place.row).min() else 0
  shafts = places.map(place => Point {
    x: margin + F64(place.column - left) * grid_pitch,
    y: top_margin + F64(place.row - top) * grid_pitch,
  })

  Plan {
    width: (shafts.map(point => point.x).max() else 0.0) + right_margin,
    height: (shafts.map(point => point.y).max() else 0.0) + margin,
    seats: List.filled_by(machine.seats.size, seat => seat_center(machine, shafts, seat)),
    shafts,
    radius_per_tooth: min(
      largest_radius_per_tooth,
      largest_radius / F64(riddle.stock.max() else 1),
    ),
  }
}

fn seat_center(machine: Machine, shafts: [Point], seat: Seat) -> Point {
  shaft = machine.seats[seat]
  middle = F64(machine.seats_on(shaft).size - 1) / 2.0
  offset = (F64(machine.place_on_shaft(seat)) - middle) * seat_step
  Point { x: shafts[shaft].x + offset, y: shafts[shaft].y + offset }
}

// The two ends of a shaft, which stand a little beyond its sprockets.
pub fn Plan.axle(self, machine: Machine, shaft: Shaft) -> (Point, Point) {
  reach = F64(machine.seats_on(shaft).size - 1) / 2.0 * seat_step + overhang
  Point { x, y } = @shafts[shaft]
  (Point { x: x - reach, y: y - reach }, Point { x: x + reach, y: y + reach })
}

pub fn Plan.gauge(self, shaft: Shaft) -> Point {
  Point { x: @shafts[shaft].x + gauge_offset, y: @shafts[shaft].y - gauge_offset }
}

// How far a gauge may spread each way. With no `right`, it goes on past the board to the edge of
// the panel.
pub data GaugeRoom { left: F64, right: F64? }

// It runs from the gauge's own shaft to the first seat of the next one along.
pub fn Plan.gauge_room(self, shaft: Shaft) -> GaugeRoom {
  Point { x, y } = @shafts[shaft]
  neighbor = @shafts.filter(other => other.y == y and other.x > x).map(it => it.x).min()
  GaugeRoom {
    left: x + gauge_clearance,
    right: neighbor.map(next => next - seat_step - seat_reach),
  }
}

// The part of its room that a label keeps to, so as to be beside its seat.
pub type Anchor = top | middle | bottom

// The space that's kept for a seat's label, which is to the left of the seat. With no `left`, it
// goes on past the board to the edge of the panel.
pub data LabelRoom { left: F64?, top: F64, bottom: F64, anchor: Anchor }

// A shaft's labels share the space between the gauges, and each starts below the seat before it.
pub fn Plan.label_room(self, machine: Machine, seat: Seat) -> LabelRoom {
  shaft = @shafts[machine.seats[seat]]
  seats = machine.seats_on(machine.seats[seat])
  neighbor = @shafts.filter(other => other.y == shaft.y and other.x < shaft.x).map(it => it.x).max()

  // A neighbor's seats slant too, so a label that's higher up can go further.
  left = neighbor.map(x => x + seat_reach + seat_step + min(0.0, @seats[seat].y - shaft.y))
  under_first = @seats[seats[0]].y + seat_reach
  if seat == seats[0] {
    top = shaft.y - if neighbor is none { top_margin } else { gauge_offset - gauge_reach }
    LabelRoom { left, top, bottom: under_first, anchor: :bottom }
  } else if seat != seats.last() {
    LabelRoom { left, top: under_first, bottom: under_first + middle_label_height, anchor: :middle }
  } else {
    top = if seats.size == 2 { @seats[seat].y } else { under_first + middle_label_height }
    LabelRoom { left, top, bottom: shaft.y + grid_pitch - gauge_offset - gauge_reach, anchor: :top }
  }
}

// The circle that a chain follows round a seat.
pub fn Plan.circle(self, seat: Seat, teeth: Teeth?) -> Circle {
  radius = if teeth is some(count) { F64(count) * @radius_per_tooth } else { empty_seat_radius }
  Circle { center: @seats[seat], radius }
}
