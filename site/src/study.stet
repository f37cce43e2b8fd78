// Which equation the player is looking at: that of one reading, of two, or of a circuit.
import ./play { play }
import ./rules/clue { Clue, compare }
import ./rules/riddle { Reading, crank_reading }

pub helper study(game: play) {
  pub var clue: Clue? = none

  // How many times the player has pressed a reading or a circuit.
  pub var picks = 0

  // The readings behind the equation. One that's alone is compared with the crank.
  pub live picked: List<Reading> = match @clue?.source {
    some(:readings(first, second)) => [first, second].filter(reading => reading != crank_reading)
    else => []
  }

  // The solved machine is shown without anything written over it.
  task tidy_up {
    run while game.is_solved

    @clue = none
  }

  // A third reading starts afresh.
  pub fn press_reading(pressed: Reading) {
    @picks += 1
    others = @picked.filter(reading => reading != pressed)
    chosen = if @picked.has(pressed) {
      others
    } else if others.size == 1 {
      others + [pressed]
    } else {
      [pressed]
    }

    @clue = match chosen.sorted_by(reading => (reading.shaft, Int(reading.lever))) {
      [only] => compare(game.riddle, crank_reading, only)
      [first, second] => compare(game.riddle, first, second)
      else => none
    }
  }

  pub fn show(clue: Clue) { @clue = clue }

  pub fn press_clue(pressed: Clue) {
    @picks += 1
    @clue = if @clue == pressed { none } else { pressed }
  }
}
