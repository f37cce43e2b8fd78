// The pin that's drawn on a sprocket, and the message that one has stopped a move.
import icons { Icon }
import ./play { play }

// Its parent sets its size and place, and tells a screen reader of it.
pub view Pin() { <span class="pin"><Icon name={icons.pin}/></span> }

pub view Refusal(game: play) {
  if game.refusal is some(pin) {
    // Each refusal is a new alert, so that it's announced even if its words are the same.
    <p key={game.refusals} class="refusal" role="alert">
      "The {pin.count} is pinned on {game.machine.seat_name(pin.seat)}."
    </p>
  }
}
