// The state of one puzzle while it's being played.
import storage
import extra/undo
import widgets/dialog
import ./progress
import ./rules/bench { Pinned }
import ./rules/hint { Hint }
import ./rules/inspection { inspect }
import ./rules/machine { Lever, Seat, Shaft, Teeth }
import ./rules/model { Serial }
import ./rules/notes { Mark }
import ./rules/setter { set_puzzle }
import ./work { SavedWork, Work }

const longest_frame_ms = 250.0

pub helper play(serial: Serial) {
  pub live puzzle = set_puzzle(serial)
  pub live riddle = @puzzle.riddle
  pub live machine = @riddle.machine

  live saved =
    storage.slot("teeth/{serial.slug()}", SavedWork {}, on.outside_change: follow_other_tab())

  pub var work = Work.from_saved(@saved.value, @riddle.stock)
  var history = undo.History<Work>.new()
  pub live bench = @work.bench
  pub live notes = @work.notes
  pub live can_undo = @history.can_undo()
  pub live can_redo = @history.can_redo()
  pub live is_untouched = @work == Work(@riddle.stock)

  // The pin that stopped the last move, and how many moves have been stopped.
  pub var refusal: Pinned? = none
  pub var refusals = 0

  var is_asking = false
  pub var lever = Lever.up
  pub var is_cranking = false
  pub var seconds_cranked = 0.0

  pub live inspection = inspect(@machine, @bench)
  pub live is_solved = @puzzle.is_solved_by(@bench)

  task celebrate {
    run while @is_solved

    progress.note_solved(serial)
    if not Window.matches_media("(prefers-reduced-motion: reduce)") { @is_cranking = true }
  }

  task forget_refusal {
    restart on @work

    @refusal = none
  }

  task keep_time {
    run while @is_cranking

    var last_frame = await Window.next_frame()
    loop {
      now = await Window.next_frame()

      // A hidden tab gets no frames, so a long gap is cut short.
      @seconds_cranked += min(now - last_frame, longest_frame_ms) / 1000.0
      last_frame = now
    }
  }

  // How many turns a shaft has made at its present speed.
  pub fn turns_made(shaft: Shaft) -> F64 {
    rpm = @inspection.motion(@lever).speed(shaft) else return 0.0
    rpm.to_float() * @seconds_cranked / 60.0
  }

  pub fn toggle_crank() { @is_cranking = not @is_cranking }

  pub fn fit(seat: Seat, count: Teeth) { try_move(it => it.bench.fit(seat, count)) }

  pub fn remove(seat: Seat) { try_move(it => it.bench.remove(seat)) }

  // A change that fails leaves the work and its history as they were.
  fn try_move(move: fn(edit Work) fails Pinned) {
    @history.change(edit @work, move) catch pin {
      @refusal = pin
      @refusals += 1
      return
    }

    save()
  }

  pub fn toggle_pin(seat: Seat) {
    @history.change(edit @work, it => it.bench.toggle_pin(seat))
    save()
  }

  pub fn toggle_mark(seat: Seat, mark: Mark) {
    @history.change(edit @work, it => it.notes[seat].toggle(mark))
    save()
  }

  pub fn toggle_cross(seat: Seat, count: Teeth) {
    @history.change(edit @work, it => it.notes[seat].toggle_cross(count))
    save()
  }

  pub fn toggle_all_crosses(seat: Seat) {
    @history.change(edit @work, it => it.notes[seat].toggle_all_crosses(it.bench.stock))
    save()
  }

  pub fn follow(hint: Hint) { try_move(it => it.follow(hint)) }

  pub fn ask_to_start_over() { @is_asking = true }

  // Unlike an action, a task stops when the machine is left, and its question goes with it.
  task start_over {
    run while @is_asking

    is_sure = await dialog.confirm(
      "Start {serial.title()} over?",
      detail: "Its sprockets and notes will be cleared.",
      accept: "Start over",
      decline: "Keep my work",
      is_destructive: true,
    )

    @is_asking = false
    if not is_sure {
      Window.focus("start-over")
      return
    }

    @history.change(edit @work, it => it.clear())
    @is_cranking = false
    save()

    // Start over is disabled now, so it can't take the focus back.
    Window.focus("undo")
  }

  // A browser can keep a page that's been left, and would bring the question back with it.
  task withdraw_question {
    run while @is_asking

    await Window.wait_for(["pagehide"])
    @is_asking = false
  }

  pub fn step_back() {
    if @history.undo(edit @work) { save() }
  }

  pub fn step_forward() {
    if @history.redo(edit @work) { save() }
  }

  fn save() { @saved.set(@work.to_saved()) }

  // The history goes too, or Undo here would erase what was done there.
  fn follow_other_tab() {
    @work = Work.from_saved(@saved.value, @riddle.stock)
    @history.clear()
  }

  pub fn pull_lever() { @lever = @lever.other() }
}
