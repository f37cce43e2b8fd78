// The controls above the board.
import icons { Icon }
import ./motor { motor }
import ./notation { arrow }
import ./play { play }
import ./rules/model { Serial }
import ./start_over

pub view LeverSwitch(motor: motor) {
  <button class="lever" class.down={motor.lever == :down} on.click={motor.pull_lever()}>
    <svg viewBox="0 0 34 34" aria-hidden="true">
      <g class="arm"><path d="M5 17H24"/><circle cx="26" cy="17" r="4.5"/></g>
      <path class="mount" d="M2 8a9 9 0 0 1 0 18z"/>
    </svg>
    <span>"Lever {motor.lever.name}"</span>
    <i aria-hidden="true">{arrow(motor.lever)}</i>
  </button>
}

pub view CrankSwitch(motor: motor) {
  <button class="crank" on.click={motor.toggle_crank()}>
    if motor.is_cranking {
      <Icon name={icons.pause}/> "Stop"
    } else {
      <Icon name={icons.play}/> "Crank"
    }
  </button>
}

pub view ChartSwitch(edit is_shown: Bool) {
  <button class="chart-switch" aria-expanded={@is_shown} on.click={@is_shown = not @is_shown}>
    <Icon name={icons.grid_3x3}/> "Chart"
  </button>
}

pub view HistoryButtons(game: play, serial: Serial) {
  // After a yes, Start over is disabled, so it can't take the focus back.
  live question = start_over.question(
    game,
    serial,
    on.answer: Window.focus(if value { "undo" } else { "start-over" }),
  )

  <div class="history">
    <IconButton
      id="undo"
      label="Undo"
      disabled={not game.journal.can_undo}
      on.click={game.journal.step_back()}
    >
      <Icon name={icons.undo_2}/>
    </IconButton>
    <IconButton
      label="Redo"
      disabled={not game.journal.can_redo}
      on.click={game.journal.step_forward()}
    >
      <Icon name={icons.redo_2}/>
    </IconButton>
    <IconButton
      id="start-over"
      label="Start over"
      disabled={game.is_untouched}
      on.click={@question.ask()}
    >
      <Icon name={icons.eraser}/>
    </IconButton>
  </div>
}

view IconButton(label: Str, children: view(), ...button) {
  <button class="ghost icon" aria-label={label} data-tip={label} ...>children()</button>
}
