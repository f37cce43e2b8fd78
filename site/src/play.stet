// The state of one puzzle while it's being played.
import widgets/dialog
import ./journal
import ./progress
import ./rules/bench { Pinned }
import ./rules/hint { Hint }
import ./rules/inspection { inspect }
import ./rules/machine { Lever, Seat, Shaft, Teeth }
import ./rules/model { Serial }
import ./rules/notes { Mark }
import ./rules/setter { set_puzzle }
import ./work { Work }

const longest_frame_ms = 250.0

// Refusals in a row are numbered, so that each is announced even if its pin is the same.
pub data Refusal { pin: Pinned, number: Int }

pub helper play(serial: Serial) {
  pub live puzzle = set_puzzle(serial)
  pub live riddle = @puzzle.riddle
  pub live machine = @riddle.machine

  pub live journal = journal.journal(serial, @riddle.stock)
  pub live bench = @journal.work.bench
  pub live notes = @journal.work.notes
  pub live is_untouched = @journal.work == Work(@riddle.stock)

  // Why the last move was refused, until the work changes.
  pub var refusal: Refusal? = none

  var is_asking = false
  pub var lever = Lever.up
  pub var is_cranking = false
  pub var seconds_cranked = 0.0

  pub live inspection = inspect(@machine, @bench)
  pub live is_solved = @puzzle.is_solved_by(@bench)

  task celebrate {
    run while @is_solved

    progress.note_solved(serial)
    if not Window.matches_media("(prefers-reduced-motion: reduce)") { @is_cranking = true }
  }

  task forget_refusal {
    restart on @journal.work

    @refusal = none
  }

  task keep_time {
    run while @is_cranking

    var last_frame = await Window.next_frame()
    loop {
      now = await Window.next_frame()

      // A hidden tab gets no frames, so a long gap is cut short.
      @seconds_cranked += min(now - last_frame, longest_frame_ms) / 1000.0
      last_frame = now
    }
  }

  // How many turns a shaft has made at its present speed.
  pub fn turns_made(shaft: Shaft) -> F64 {
    rpm = @inspection.motion(@lever).speed(shaft) else return 0.0
    rpm.to_float() * @seconds_cranked / 60.0
  }

  pub fn toggle_crank() { @is_cranking = not @is_cranking }

  pub fn fit(seat: Seat, count: Teeth) { try_move(it => it.bench.fit(seat, count)) }

  pub fn remove(seat: Seat) { try_move(it => it.bench.remove(seat)) }

  pub fn toggle_pin(seat: Seat) { try_move(it => it.bench.toggle_pin(seat)) }

  pub fn toggle_mark(seat: Seat, mark: Mark) { try_move(it => it.notes[seat].toggle(mark)) }

  pub fn toggle_cross(seat: Seat, count: Teeth) {
    try_move(it => it.notes[seat].toggle_cross(count))
  }

  pub fn toggle_all_crosses(seat: Seat) {
    try_move(it => it.notes[seat].toggle_all_crosses(it.bench.stock))
  }

  pub fn follow(hint: Hint) { try_move(it => it.follow(hint)) }

  fn try_move(move: fn(edit Work) fails Pinned) {
    @journal.change(move) catch pin {
      @refusal = Refusal { pin, number: (@refusal?.number else 0) + 1 }
    }
  }

  pub fn ask_to_start_over() { @is_asking = true }

  // Unlike an action, a task stops when the machine is left, and its question goes with it.
  task start_over {
    run while @is_asking

    is_sure = await dialog.confirm(
      "Start {serial.title()} over?",
      detail: "Its sprockets and notes will be cleared.",
      accept: "Start over",
      decline: "Keep my work",
      is_destructive: true,
    )

    @is_asking = false
    if not is_sure {
      Window.focus("start-over")
      return
    }

    try_move(it => it.clear())
    @is_cranking = false

    // Start over is disabled now, so it can't take the focus back.
    Window.focus("undo")
  }

  // A browser can keep a page that's been left, and would bring the question back with it.
  task withdraw_question {
    run while @is_asking

    await Window.wait_for(["pagehide"])
    @is_asking = false
  }

  pub fn pull_lever() { @lever = @lever.other() }
}
