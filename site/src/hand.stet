// What the player is pointing at. A sprocket is fitted by choosing it and a seat, in either order,
// or by dragging it there.
import ./carry
import ./play { play }
import ./rules/machine { Seat, Teeth }
import ./rules/model { fewest_teeth }

pub type Choice = nothing | seat(Seat) | sprocket(Teeth)

pub helper hand(game: play) {
  pub var choice = Choice.nothing

  // The first digit of a count, while the second is awaited.
  pub var tens: Int? = none

  pub live carry = carry.carry(game, on.lift: make_way_for_drag())

  fn make_way_for_drag() {
    @tens = none
    if @choice is :sprocket(_) { @choice = :nothing }
  }

  pub fn press_seat(pressed: Seat) {
    @tens = none
    if @choice is :sprocket(count) {
      game.fit(pressed, count)
      let_go()
    } else {
      toggle_choice(:seat(pressed))
    }
  }

  // The seat stays chosen, so that one sprocket after another can be tried on it.
  pub fn press_sprocket(count: Teeth) {
    @tens = none
    if @choice is :seat(seat) {
      if game.bench.fitted[seat] == count { game.remove(seat) } else { game.fit(seat, count) }
    } else {
      toggle_choice(:sprocket(count))
    }
  }

  fn toggle_choice(pressed: Choice) {
    @choice = if @choice == pressed { :nothing } else { pressed }
  }

  // A digit that's too small to be a count waits for a second, whatever is in the stock. Otherwise
  // that second digit would be taken for a count of its own.
  pub fn type_digit(digit: Int) {
    :seat(chosen) = @choice else return
    if @tens is none and 0 < digit < fewest_teeth {
      @tens = digit
      return
    }

    typed = (@tens else 0) * 10 + digit
    @tens = none
    if Teeth.of(typed) is some(count) and game.bench.stock.has(count) { game.fit(chosen, count) }
  }

  pub fn empty_seat() {
    if @tens is none and @choice is :seat(seat) { game.remove(seat) }
    @tens = none
  }

  pub fn toggle_pin() {
    if @choice is :seat(seat) { game.toggle_pin(seat) }
  }

  pub fn let_go() {
    @carry.let_go()
    (@choice, @tens) = (:nothing, none)
  }
}
