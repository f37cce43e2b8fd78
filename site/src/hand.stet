// What the player is pointing at. A sprocket is fitted by choosing it and a seat, in either order,
// or by dragging it there.
import ./carry { Origin, carry }
import ./play { play }
import ./rules/machine { Seat, Teeth }
import ./rules/model { fewest_teeth }

pub helper hand(game: play) {
  // At most one of these is set.
  pub var seat: Seat? = none
  pub var held: Teeth? = none

  // The first digit of a count, while the second is awaited.
  pub var tens: Int? = none

  live dragged = carry(game, on.lift: (@held, @tens) = (none, none))
  pub live carried = @dragged.count
  pub live carried_to = @dragged.place
  pub live drop_target = @dragged.target
  pub live has_lifted = @dragged.has_lifted

  pub fn grab(count: Teeth, origin: Origin, event: PointerEvent) {
    @dragged.begin(count, origin, event)
  }

  pub fn press_seat(pressed: Seat) {
    @tens = none
    if @held is some(count) {
      game.fit(pressed, count)
      let_go()
    } else {
      @seat = if @seat == pressed { none } else { pressed }
    }
  }

  // The seat stays chosen, so that one sprocket after another can be tried on it.
  pub fn press_sprocket(count: Teeth) {
    @tens = none
    if @seat is some(seat) {
      if game.bench.fitted[seat] == count { game.remove(seat) } else { game.fit(seat, count) }
    } else {
      @held = if @held == count { none } else { count }
    }
  }

  // A digit that's too small to be a count waits for a second, whatever is in the stock. Otherwise
  // that second digit would be taken for a count of its own.
  pub fn type_digit(digit: Int) {
    chosen = @seat else return
    if @tens is none and 0 < digit < fewest_teeth {
      @tens = digit
      return
    }

    typed = (@tens else 0) * 10 + digit
    @tens = none
    if Teeth.of(typed) is some(count) and game.bench.stock.has(count) { game.fit(chosen, count) }
  }

  pub fn empty_seat() {
    if @tens is none and @seat is some(seat) { game.remove(seat) }
    @tens = none
  }

  pub fn toggle_pin() { game.toggle_pin(@seat else return) }

  pub fn let_go() {
    @dragged.let_go()
    (@seat, @held, @tens) = (none, none, none)
  }
}
