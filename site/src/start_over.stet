// The question that's asked before a machine's work is cleared.
import widgets/dialog
import ./play { play }
import ./rules/model { Serial }

// `on.answer` is told whether the work was cleared. A question that's withdrawn has no answer.
pub helper question(game: play, serial: Serial, on.answer: Bool) {
  var is_asking = false

  pub fn ask() { @is_asking = true }

  // Unlike an action, a task stops when the machine is left, and its question goes with it.
  task await_answer {
    run while @is_asking

    is_sure = await dialog.confirm(
      "Start {serial.title()} over?",
      detail: "Its sprockets and notes will be cleared.",
      accept: "Start over",
      decline: "Keep my work",
      is_destructive: true,
    )

    @is_asking = false
    if is_sure { game.start_over() }
    on.answer(is_sure)
  }

  // A browser can keep a page that's been left, and would bring the question back with it.
  task withdraw {
    run while @is_asking

    await Window.wait_for(["pagehide"])
    @is_asking = false
  }
}
