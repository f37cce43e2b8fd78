// Dragging a sprocket from the tray or a seat. Nothing changes until it's dropped.
import browser
import page
import extra/sortable/dragging
import ./play { play }
import ./rules/machine { Seat, Teeth }

// A drop counts for the nearest seat, if it's within this many of that seat's widths.
const reach = 1.0

// Where a drag began.
pub type Origin = tray | seat

pub helper carry(game: play, on.lift) {
  pub var count: Teeth? = none
  pub var target: Seat? = none
  var origin = Origin.tray

  // Whether the latest press became a drag, even if that's over now.
  pub var has_lifted = false

  live drag = dragging.drag<(Teeth, Origin)>(
    on.lift: lift(value.0, value.1),
    on.follow: aim(),
    on.drop: drop(),
    on.cancel: let_go(),
  )

  pub live place = @drag.pointer

  // The board can move under a pointer that's still, as it does when the wheel is turned.
  task keep_aim {
    run while @count is not none

    loop {
      _ = await Window.next_frame()
      aim()
    }
  }

  pub fn begin(count: Teeth, origin: Origin, event: PointerEvent) {
    if @drag.begin((count, origin), event.handle, on_handle: true) { @has_lifted = false }
  }

  fn lift(count: Teeth, origin: Origin) {
    (@count, @origin, @has_lifted) = (count, origin, true)
    on.lift()

    // This keeps the release from clicking the button that the drag began on.
    @drag.capture_in(document.body)
    aim()
  }

  // The tray comes first, since seats can scroll behind it.
  fn aim() {
    @target = if is_over_tray() { none } else { nearest_seat() }
  }

  fn nearest_seat() -> Seat? {
    distances = List.filled_by(game.bench.fitted.size, seat => distance_to(seat))
    seat = try distances.find_min_by(distance => distance)
    if distances[seat] <= reach { seat } else { none }
  }

  fn distance_to(seat: Seat) -> F64 {
    box = page.rect("button[data-seat={game.machine.seat_name(seat)}]")
      else panic("every seat is drawn")
    (box.x + box.width / 2.0 - @place.x).hypot(box.y + box.height / 2.0 - @place.y) / box.width
  }

  // A sprocket that's carried from its seat to the tray comes off the machine. Any other that
  // misses the seats goes back.
  fn drop() {
    carried = @count else return
    aim()
    if @target is some(seat) {
      game.fit(seat, carried)
    } else if @origin == :seat and is_over_tray() and game.bench.seat_of(carried) is some(seat) {
      game.remove(seat)
    }

    let_go()
  }

  fn is_over_tray() -> Bool {
    box = page.rect(".dock") else return false
    box.x <= @place.x <= box.x + box.width and box.y <= @place.y <= box.y + box.height
  }

  pub fn let_go() {
    @drag.stop()
    (@count, @target) = (none, none)
  }
}
