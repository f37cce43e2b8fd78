// The message that a pin has stopped a move.
import ./play { play }

pub view Refusal(game: play) {
  if game.refusal is some(pin) {
    // Each refusal is a new alert, so that it's announced even if its words are the same.
    <p key={game.refusals} class="refusal" role="alert">
      "The {pin.count} is pinned on {game.machine.seat_name(pin.seat)}."
    </p>
  }
}
