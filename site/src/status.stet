// One line that says how the machine stands.
import ./play { play }
import ./rules/inspection { Jam }
import ./rules/machine { circuit_name }
import ./rules/model { Serial }
import ./shelf { address }

pub view Status(game: play, serial: Serial) {
  live fitted = game.bench.count_fitted()
  live agreeing = game.inspection.count_agreeing(game.riddle)

  // A jam that's on the board now comes before one that the lever would bring.
  live jam = game.inspection.jams.min_by(jam => jam.lever != game.motor.lever)

  <div class="report">
    <p class="standing" class.good={game.is_solved} class.bad={@jam is not none} role="status">
      if game.is_solved {
        "Solved! Every reading agrees."
      } else if @jam is some(jam) {
        {describe(jam)}
      } else {
        "{@fitted} of {game.bench.stock.size} fitted · {@agreeing} of {game.riddle.readings.size} readings agree"
      }
    </p>
    if game.is_solved and serial.plus(1) is some(next) {
      <a class="button primary small" href={address(next)}>"On to {next.title()}"</a>
    }
  </div>
}

fn describe(jam: Jam) -> Text {
  "Jammed with the lever {jam.lever.name}: once round {circuit_name(jam.shafts)} multiplies the speed by {jam.gain.text()}."
}
