// The card that gives a hint in two parts: first where to look, and then the reasoning.
import icons { Icon }
import ./equation { Equation }
import ./play { play }
import ./rules/bench { Bench }
import ./rules/clue { Clue }
import ./rules/hint { Hint, Line, find_hint }
import ./rules/machine { Machine, Seat, Teeth }
import ./study { study }
import ./workings { origin }

pub data Asked { bench: Bench, hint: Hint, is_explained: Bool = false }

pub helper hints(game: play, study: study) {
  var asked: Asked? = none

  // A hint is about one arrangement, so it goes as soon as a sprocket moves.
  pub live shown: Asked? = if @asked?.bench == game.bench { @asked } else { none }

  // It doesn't come back with the sprocket, since its card would scroll the board away unasked.
  task forget {
    run while @shown is none

    @asked = none
  }

  pub fn ask() {
    if @shown is some(shown) {
      @asked = Asked { ..shown, is_explained: true }
      return
    }

    hint = find_hint(game.puzzle, game.bench) else return
    @asked = Asked { bench: game.bench, hint }
    if first_clue(hint) is some(clue) { study.show(clue) }
  }

  // Does what the hint says.
  pub fn follow() {
    match @shown?.hint else return {
      :misfit(seat, _) => game.remove(seat)
      :next(seat, count, _) => game.fit(seat, count)
    }
  }
}

fn first_clue(hint: Hint) -> Clue? {
  :next(_, _, lines) = hint else return none
  if lines.first()?.step is some(:use_clue(clue)) { clue } else { none }
}

pub view HintCard(game: play, hints: hints, study: study) {
  task stay_in_view {
    restart on hints.shown

    if hints.shown is none { return }
    await next_draw()
    Window.scroll_into_view("hint")
  }

  <section id="hint" class="panel hint" aria-label="Hint">
    <div class="words" aria-live="polite">
      if hints.shown is some(asked) {
        if asked.is_explained {
          <Explanation game={game} hint={asked.hint}/>
        } else {
          <Nudge game={game} hint={asked.hint} study={study}/>
        }
      }
    </div>

    // It's one button throughout, so that it keeps the focus.
    <button on.click={if hints.shown?.is_explained == true { hints.follow() } else { hints.ask() }}>
      <Icon name={icons.lightbulb}/>
      {button_label(game.machine, hints.shown)}
    </button>
  </section>
}

fn button_label(machine: Machine, shown: Asked?) -> Text {
  asked = shown else return "Give me a hint"
  match asked.hint {
    :misfit(_, _) => if asked.is_explained { "Take it off" } else { "Show me which" }
    :next(seat, count, _) => if asked.is_explained {
      "Fit {count} on {machine.seat_name(seat)}"
    } else {
      "Show me how"
    }
  }
}

// The player may have picked another equation since asking, and then the card shows the hint's own.
view Nudge(game: play, hint: Hint, study: study) {
  match hint {
    :misfit(_, _) => <p>"A sprocket that you’ve fitted is on the wrong seat."</p>
    :next(seat, _, _) => {
      lead = "{game.machine.seat_name(seat)} can be worked out now."
      match first_clue(hint) {
        none => <p>"{lead} Look at what’s left in the stock."</p>
        some(clue) if clue == study.clue => <p>"{lead} Start from the equation in the workings."</p>
        some(clue) => {
          <p>"{lead} Start from this equation."</p>
          <Equation game={game} clue={clue}/>
        }
      }
    }
  }
}

view Explanation(game: play, hint: Hint) {
  match hint {
    :misfit(seat, count) => <p>
      <strong>"{game.machine.seat_name(seat)} doesn’t have {count} teeth."</strong>
    </p>
    :next(seat, count, lines) => {
      if lines.is_empty() { <p>"There’s one seat left, and one sprocket."</p> }
      for at, line in lines key at { <Reasoning game={game} line={line}/> }
      <p><strong>"So {game.machine.seat_name(seat)} has {count} teeth."</strong></p>
    }
  }
}

view Reasoning(game: play, line: Line) {
  <div class="reasoning">
    match line.step {
      :use_clue(clue) => {
        rest = clue.remainder(game.bench.fitted)
        <p class="muted">
          {origin(clue.source)} if rest.gearing != clue.gearing {
            " With your sprockets, that leaves:"
          }
        </p>
        <Equation game={game} clue={rest}/>
        <p class="leaves">
          "From the stock, {line.leaves.map(((seat, counts)) => describe_counts(game.machine, seat, counts)).join("; ")}."
        </p>
      }
      :find_seat(count) => <p class="leaves">
        "The {count} has been ruled out for every seat but one."
      </p>
    }
  </div>
}

fn describe_counts(machine: Machine, seat: Seat, counts: [Teeth]) -> Text {
  words = counts.map(count => "{count}")
  name = machine.seat_name(seat)
  if words.size == 1 { return "{name} must be {words[0]}" }
  "{name} can be {words[..words.size - 1].join(", ")} or {words[words.size - 1]}"
}
