// The pin that's drawn on a sprocket, and the message that one has stopped a move.
import icons { Icon }
import ./play { Refusal, play }

// Its parent sets its size and place, and tells a screen reader of it.
pub view Pin() { <span class="pin"><Icon name={icons.pin}/></span> }

pub view RefusalMessage(game: play) {
  if game.refusal is some(Refusal { pin, number }) {
    // A screen reader announces an alert that's new.
    <p key={number} class="refusal" role="alert">
      "The {pin.count} is pinned on {game.machine.seat_name(pin.seat)}."
    </p>
  }
}
