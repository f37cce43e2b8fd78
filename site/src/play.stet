// One puzzle while it's being played: how its machine stands, and the moves that can be made on it.
import ./journal
import ./motor
import ./progress
import ./rules/bench { Pinned }
import ./rules/hint { Hint }
import ./rules/inspection { inspect }
import ./rules/machine { Seat, Teeth }
import ./rules/model { Serial }
import ./rules/notes { Mark }
import ./rules/setter { set_puzzle }
import ./work { Work }

// Refusals in a row are numbered, so that each is announced even if its pin is the same.
pub data Refusal { pin: Pinned, number: Int }

pub helper play(serial: Serial) {
  pub live puzzle = set_puzzle(serial)
  pub live riddle = @puzzle.riddle
  pub live machine = @riddle.machine

  pub live journal = journal.journal(serial, @riddle.stock)
  pub live bench = @journal.work.bench
  pub live notes = @journal.work.notes
  pub live is_untouched = @journal.work == Work(@riddle.stock)

  pub live inspection = inspect(@machine, @bench)
  pub live is_solved = @puzzle.is_solved_by(@bench)
  pub live motor = motor.motor(@inspection)

  // Why the last move was refused, until the work changes.
  pub var refusal: Refusal? = none

  task celebrate {
    run while @is_solved

    progress.note_solved(serial)
    if not Window.matches_media("(prefers-reduced-motion: reduce)") { @motor.start_crank() }
  }

  task forget_refusal {
    restart on @journal.work

    @refusal = none
  }

  pub fn fit(seat: Seat, count: Teeth) { try_move(it => it.bench.fit(seat, count)) }

  pub fn remove(seat: Seat) { try_move(it => it.bench.remove(seat)) }

  pub fn toggle_pin(seat: Seat) { try_move(it => it.bench.toggle_pin(seat)) }

  pub fn toggle_mark(seat: Seat, mark: Mark) { try_move(it => it.notes[seat].toggle_mark(mark)) }

  pub fn toggle_cross(seat: Seat, count: Teeth) {
    try_move(it => it.notes[seat].toggle_cross(count))
  }

  pub fn toggle_all_crosses(seat: Seat) {
    try_move(it => it.notes[seat].toggle_all_crosses(it.bench.stock))
  }

  pub fn follow(hint: Hint) { try_move(it => it.follow(hint)) }

  pub fn start_over() {
    try_move(it => it.clear())
    @motor.stop_crank()
  }

  fn try_move(move: fn(edit Work) fails Pinned) {
    @journal.change(move) catch pin {
      @refusal = Refusal { pin, number: (@refusal?.number else 0) + 1 }
    }
  }
}
