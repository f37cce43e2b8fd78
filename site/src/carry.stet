// Dragging a sprocket from the tray or a seat. Nothing changes until it's dropped.
import browser
import page
import extra/sortable/dragging
import ./play { play }
import ./rules/machine { Seat, Teeth }

// A drop counts for the nearest seat, if it's within this many of that seat's widths.
const reach = 1.0

pub helper carry(game: play, on.lift) {
  pub var count: Teeth? = none
  pub var target: Seat? = none

  live drag = dragging.drag<Teeth>(
    on.lift: lift(value),
    on.follow: aim(),
    on.drop: drop(),
    on.cancel: let_go(),
  )

  pub live place = @drag.pointer

  pub fn begin(count: Teeth, event: PointerEvent) {
    @drag.begin(count, event.handle, on_handle: true)
  }

  fn lift(count: Teeth) {
    @count = count
    on.lift()

    // This keeps the release from clicking the button that the drag began on.
    @drag.capture_in(document.body)
    aim()
  }

  fn aim() {
    distances = List.filled_by(game.bench.fitted.size, seat => distance_to(seat))
    nearest = distances.find_min_by(distance => distance)
    @target = if nearest is some(seat) and distances[seat] <= reach { seat } else { none }
  }

  fn distance_to(seat: Seat) -> F64 {
    box = page.rect("button[data-seat={game.machine.seat_name(seat)}]")
      else panic("every seat is drawn")
    (box.x + box.width / 2.0 - @place.x).hypot(box.y + box.height / 2.0 - @place.y) / box.width
  }

  // A sprocket that's dropped on the tray comes off the machine. Anywhere else, it goes back.
  fn drop() {
    carried = @count else return
    if is_over_tray() {
      if game.bench.seat_of(carried) is some(seat) { game.remove(seat) }
    } else if @target is some(seat) {
      game.fit(seat, carried)
    }

    let_go()
  }

  fn is_over_tray() -> Bool {
    box = page.rect(".dock") else return false
    box.x <= @place.x <= box.x + box.width and box.y <= @place.y <= box.y + box.height
  }

  pub fn let_go() {
    @drag.stop()
    (@count, @target) = (none, none)
  }
}
