// The keys. One list of commands feeds both the handler and the help.
import widgets/shortcuts { Command }
import ./hand { hand }
import ./hints { hints }
import ./play { play }

pub type Action = pull_lever | crank | hint | take_off | pin | let_go | undo | redo | help

pub const commands: List<Command<Action>> = [
  Command { id: Action.pull_lever, label: "Pull the lever", keys: "l" },
  Command { id: Action.crank, label: "Crank, or stop", keys: "c" },
  Command { id: Action.hint, label: "Ask for a hint", keys: "h" },
  Command { id: Action.take_off, label: "Empty the chosen seat", keys: "backspace" },
  Command { id: Action.pin, label: "Pin or unpin the chosen seat’s sprocket", keys: "p" },
  Command { id: Action.let_go, label: "Choose nothing", keys: "escape" },
  Command { id: Action.undo, label: "Undo", keys: "mod+z" },
  Command { id: Action.redo, label: "Redo", keys: "mod+shift+z" },
  Command { id: Action.help, label: "Show this help", keys: "?" },
]

pub helper keyboard(game: play, hand: hand, hints: hints, on.help) {
  var listener = shortcuts.Listener()

  pub fn press(event: KeyEvent) {
    if event.key.parse_digits(10) is some(digit) and not (event.ctrl or event.meta or event.alt) {
      if not event.repeat { hand.type_digit(digit) }
      return
    }

    match @listener.press(event, commands) else return {
      :pull_lever => game.motor.pull_lever()
      :crank => game.motor.toggle_crank()
      :hint => hints.ask()
      :take_off => hand.empty_seat()
      :pin => if not event.repeat { hand.toggle_pin() }
      :let_go => hand.let_go()
      :undo => game.journal.step_back()
      :redo => game.journal.step_forward()
      :help => on.help()
    }
  }
}
