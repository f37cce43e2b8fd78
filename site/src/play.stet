// The state of one puzzle while it's being played.
import ./progress
import ./rules/bench { Bench }
import ./rules/inspection { inspect }
import ./rules/machine { Lever, Seat, Teeth }
import ./rules/model { Serial }
import ./rules/setter { set_puzzle }

pub helper play(serial: Serial) {
  pub live puzzle = set_puzzle(serial)
  pub live riddle = @puzzle.riddle
  pub live machine = @riddle.machine

  pub var bench = Bench(@riddle.stock)
  pub var lever = Lever.up

  pub live inspection = inspect(@machine, @bench)
  pub live is_solved = @puzzle.is_solved_by(@bench)

  task record_solution {
    run while @is_solved

    progress.note_solved(serial)
  }

  pub fn fit(seat: Seat, count: Teeth) { @bench.fit(seat, count) }

  pub fn remove(seat: Seat) { @bench.remove(seat) }

  pub fn pull_lever() { @lever = @lever.other() }
}
