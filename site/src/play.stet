// The state of one puzzle while it's being played.
import ./progress
import ./rules/bench { Bench }
import ./rules/inspection { inspect }
import ./rules/machine { Lever, Seat, Shaft, Teeth }
import ./rules/model { Serial }
import ./rules/notes { Mark, Notes }
import ./rules/setter { set_puzzle }

const longest_frame_ms = 250.0

pub helper play(serial: Serial) {
  pub live puzzle = set_puzzle(serial)
  pub live riddle = @puzzle.riddle
  pub live machine = @riddle.machine

  pub var bench = Bench(@riddle.stock)
  pub var notes = List.filled(@riddle.stock.size, Notes())
  pub var lever = Lever.up
  pub var is_cranking = false
  pub var seconds_cranked = 0.0

  pub live inspection = inspect(@machine, @bench)
  pub live is_solved = @puzzle.is_solved_by(@bench)

  task celebrate {
    run while @is_solved

    progress.note_solved(serial)
    if not Window.matches_media("(prefers-reduced-motion: reduce)") { @is_cranking = true }
  }

  task keep_time {
    run while @is_cranking

    var last_frame = await Window.next_frame()
    loop {
      now = await Window.next_frame()

      // A hidden tab gets no frames, so a long gap is cut short.
      @seconds_cranked += min(now - last_frame, longest_frame_ms) / 1000.0
      last_frame = now
    }
  }

  // How many turns a shaft has made at its present speed.
  pub fn turns_made(shaft: Shaft) -> F64 {
    rpm = @inspection.motion(@lever).speed(shaft) else return 0.0
    rpm.to_float() * @seconds_cranked / 60.0
  }

  pub fn toggle_crank() { @is_cranking = not @is_cranking }

  pub fn fit(seat: Seat, count: Teeth) { @bench.fit(seat, count) }

  pub fn remove(seat: Seat) { @bench.remove(seat) }

  pub fn toggle_mark(seat: Seat, mark: Mark) { @notes[seat].toggle(mark) }

  pub fn pull_lever() { @lever = @lever.other() }
}
