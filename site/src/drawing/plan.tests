import ../rules/model { Model, Serial }
import ../rules/setter { set_puzzle }

fn distance(a: Point, b: Point) -> F64 { (a.x - b.x).hypot(a.y - b.y) }

test "every seat has its own place on the board, and sprockets on different shafts never touch" {
  riddle = set_puzzle(Serial { model: each(Model.all), number: each(1..=5) }).riddle
  largest = riddle.stock.last()
  for is_upright in [false, true] {
    plan = Plan(riddle, is_upright)
    for seat, center in plan.seats {
      radius = plan.circle(seat, largest).radius
      expect radius < center.x < plan.width - radius and radius < center.y < plan.height - radius
      for other, elsewhere in plan.seats[..seat] {
        shares_shaft = riddle.machine.seats[other] == riddle.machine.seats[seat]
        room = if shares_shaft { empty_seat_radius } else { radius }
        expect distance(center, elsewhere) > 2.0 * room
      }
    }
  }
}
