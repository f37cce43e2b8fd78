// The player's work on one puzzle, with its history and its save. Only this file can change the
// work, and it saves each change.
import storage
import extra/undo
import ./rules/bench { Pinned }
import ./rules/machine { Teeth }
import ./rules/model { Serial }
import ./work { SavedWork, Work }

pub helper journal(serial: Serial, stock: [Teeth]) {
  live saved =
    storage.slot("teeth/{serial.slug()}", SavedWork {}, on.outside_change: follow_other_tab())

  pub var work = Work.from_saved(@saved.value, stock)
  var history = undo.History<Work>.new()
  pub live can_undo = @history.can_undo()
  pub live can_redo = @history.can_redo()

  // A move is one Undo. One that fails, or changes nothing, leaves Undo and Redo as they were.
  pub fn change(move: fn(edit Work) fails Pinned) {
    @history.change(edit @work, move)
    save()
  }

  pub fn step_back() {
    if @history.undo(edit @work) { save() }
  }

  pub fn step_forward() {
    if @history.redo(edit @work) { save() }
  }

  fn save() { @saved.set(@work.to_saved()) }

  // The history goes too, or Undo here would erase what was done there.
  fn follow_other_tab() {
    @work = Work.from_saved(@saved.value, stock)
    @history.clear()
  }
}
