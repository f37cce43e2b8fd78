import ../rules/model { Model, Serial }
import ../rules/setter { set_puzzle }

fn distance(a: Point, b: Point) -> F64 { (a.x - b.x).hypot(a.y - b.y) }

test "every seat has its own place on the board, and sprockets on different shafts never touch" {
  riddle = set_puzzle(Serial { model: each(Model.all), number: each(1..=5) }).riddle
  largest = riddle.stock.last()
  for is_upright in [false, true] {
    plan = Plan(riddle, is_upright)
    for seat, center in plan.seats {
      radius = plan.circle(seat, largest).radius
      expect radius < center.x < plan.width - radius and radius < center.y < plan.height - radius
      for other, elsewhere in plan.seats[..seat] {
        shares_shaft = riddle.machine.seats[other] == riddle.machine.seats[seat]
        room = if shares_shaft { empty_seat_radius } else { radius }
        expect distance(center, elsewhere) > 2.0 * room
      }
    }
  }
}

// A room's right edge is at its seat's hub, so it's no further right than the seat's center.
test "a label's room is on the board, and clear of every other seat and room" {
  riddle = set_puzzle(Serial { model: each(Model.all), number: each(1..=5) }).riddle
  machine = riddle.machine
  for is_upright in [false, true] {
    plan = Plan(riddle, is_upright)
    for seat, center in plan.seats {
      room = plan.label_room(machine, seat)
      left = room.left else 0.0
      expect 0.0 <= room.top < room.bottom <= plan.height and left < center.x
      for other, elsewhere in plan.seats {
        if other == seat { continue }
        theirs = plan.label_room(machine, other)
        expect room.bottom <= theirs.top
          or theirs.bottom <= room.top
          or elsewhere.x <= left
          or center.x <= (theirs.left else 0.0)
        expect room.bottom <= elsewhere.y - seat_reach
          or elsewhere.y + seat_reach <= room.top
          or elsewhere.x + seat_reach <= left
          or center.x <= elsewhere.x - seat_reach
      }
    }
  }
}
