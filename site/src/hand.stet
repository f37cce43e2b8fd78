// What the player is pointing at. A sprocket is fitted by choosing it and a seat, in either order.
import ./play { play }
import ./rules/machine { Seat, Teeth }

pub helper hand(game: play) {
  // At most one of these is set.
  pub var seat: Seat? = none
  pub var held: Teeth? = none

  pub fn press_seat(pressed: Seat) {
    if @held is some(count) {
      game.fit(pressed, count)
      let_go()
    } else {
      @seat = if @seat == pressed { none } else { pressed }
    }
  }

  // The seat stays chosen, so that one sprocket after another can be tried on it.
  pub fn press_sprocket(count: Teeth) {
    if @seat is some(seat) {
      if game.bench.fitted[seat] == count { game.remove(seat) } else { game.fit(seat, count) }
    } else {
      @held = if @held == count { none } else { count }
    }
  }

  pub fn let_go() { (@seat, @held) = (none, none) }
}
