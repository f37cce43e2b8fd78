// Which equation the player is looking at: that of one reading, of two, or of a circuit.
import ./play { play }
import ./rules/clue { Clue, compare }
import ./rules/riddle { Reading, crank_reading }

// `on.pick` is given the equation that each press of a reading or a circuit leaves.
pub helper study(game: play, on.pick: Clue?) {
  pub var clue: Clue? = none

  // The readings behind the equation. One that's alone is compared with the crank.
  pub live picked: List<Reading> = match @clue?.source {
    some(:readings(first, second)) => [first, second].filter(reading => reading != crank_reading)
    else => []
  }

  // The solved machine is shown without anything written over it.
  task tidy_up {
    run while game.is_solved

    @clue = none
  }

  // A third reading starts afresh.
  pub fn press_reading(pressed: Reading) {
    others = @picked.filter(reading => reading != pressed)
    chosen = if @picked.has(pressed) {
      others
    } else if others.size == 1 {
      others + [pressed]
    } else {
      [pressed]
    }

    @clue = match chosen.sorted_by(reading => (reading.shaft, Int(reading.lever))) {
      [only] => compare(game.riddle, crank_reading, only)
      [first, second] => compare(game.riddle, first, second)
      else => none
    }

    on.pick(@clue)
  }

  pub fn show(clue: Clue) { @clue = clue }

  pub fn press_clue(pressed: Clue) {
    @clue = if @clue == pressed { none } else { pressed }
    on.pick(@clue)
  }
}
