// The card that gives a hint in two parts: first where to look, and then the reasoning.
import icons { Icon }
import ./equation { Equation }
import ./hints { Asked, hints }
import ./play { play }
import ./rules/bench { Bench }
import ./rules/chart { one_of }
import ./rules/clue { Clue }
import ./rules/hint { Hint, Narrowing }
import ./rules/machine { Machine }
import ./sight { sight }
import ./study { study }
import ./workings { origin }

pub view HintCard(game: play, hints: hints, study: study, sight: sight) {
  // The focus alone won't do, since the card would then move between a press and its release.
  var was_just_pressed = false

  // Without room for both, the card stops floating, so that it can't cover the workings.
  live may_float = (hints.shown is not none or @was_just_pressed) and sight.has_room_for_both

  // Nor can it point to the workings then, or when they have another equation.
  live can_point_to_workings =
    sight.has_room_for_both and study.clue == hints.shown?.hint.narrowing()?.clue

  <section
    id="hint"
    class="panel hint"
    class.may-float={@may_float}
    aria-label="Hint"
    on.click={@was_just_pressed = true}
    on.focusout={@was_just_pressed = false}
  >
    <div class="words" aria-live="polite">
      if hints.shown is some(asked) {
        if asked.is_explained {
          <Explanation game={game} hint={asked.hint}/>
        } else {
          <Nudge game={game} hint={asked.hint} can_point_to_workings={@can_point_to_workings}/>
        }
      }
    </div>

    // It's one button throughout, so that it keeps the focus.
    <button on.click={if hints.shown?.is_explained == true { hints.follow() } else { hints.ask() }}>
      <Icon name={icons.lightbulb}/>
      {button_label(game.machine, game.bench, hints.shown)}
    </button>
  </section>
}

fn button_label(machine: Machine, bench: Bench, shown: Asked?) -> Text {
  asked = shown else return "Give me a hint"
  if not asked.is_explained {
    return if asked.hint is :fit(..) | :cross_off(..) { "Show me how" } else { "Show me which" }
  }

  match asked.hint {
    :misfit(seat, _) => if bench.pinned[seat] { "Unpin it" } else { "Take it off" }
    :wrong_cross(_, _) | :wrong_mark(_, _) => "Rub it out"
    :fit(seat, count, _) => "Fit {count} on {machine.seat_name(seat)}"
    :cross_off(_, _) => "Cross off the rest"
  }
}

view Nudge(game: play, hint: Hint, can_point_to_workings: Bool) {
  match hint {
    :misfit(_, _) => <p>"A sprocket that you’ve fitted is on the wrong seat."</p>
    :wrong_cross(_, _) | :wrong_mark(_, _) => <p>"One of your notes is wrong."</p>
    :fit(seat, count, reason) => {
      lead = "{game.machine.seat_name(seat)} can be worked out now."
      match reason {
        :last_seat => <p>"{lead} Look at what’s left in the stock."</p>
        :only_count => <p>"{lead} Look along its row of the chart."</p>
        :only_seat => <p>"The {count} can be placed now. Look down its column of the chart."</p>
        :equation(narrowing) => <StartFrom
          game={game}
          lead={lead}
          clue={narrowing.clue}
          can_point_to_workings={can_point_to_workings}
        />
      }
    }
    :cross_off(_, narrowing) => <StartFrom
      game={game}
      lead="Some counts can be crossed off now."
      clue={narrowing.clue}
      can_point_to_workings={can_point_to_workings}
    />
  }
}

view StartFrom(game: play, lead: Str, clue: Clue, can_point_to_workings: Bool) {
  if can_point_to_workings {
    <p>"{lead} Start from the equation in the workings."</p>
  } else {
    <p>"{lead} Start from this equation."</p>
    <Equation game={game} clue={clue}/>
  }
}

view Explanation(game: play, hint: Hint) {
  match hint {
    :misfit(seat, count) => <Conclusion>
      "{game.machine.seat_name(seat)} doesn’t have {count} teeth."
    </Conclusion>
    :wrong_cross(seat, count) => <Conclusion>
      "The cross on {game.machine.seat_name(seat)}’s {count} is wrong."
    </Conclusion>
    :wrong_mark(seat, mark) => <Conclusion>
      "The note “{mark.text()}” on {game.machine.seat_name(seat)} is wrong."
    </Conclusion>
    :fit(seat, count, reason) => {
      name = game.machine.seat_name(seat)
      match reason {
        :last_seat => <p>"There’s one seat left, and one sprocket."</p>
        :only_count => <p>"The {count} is the only count left for {name}."</p>
        :only_seat => <p>"{name} is the only seat left for the {count}."</p>
        :equation(narrowing) => <Reasoning game={game} narrowing={narrowing}/>
      }
      <Conclusion>"So {name} has {count} teeth."</Conclusion>
    }
    :cross_off(cells, narrowing) => {
      <Reasoning game={game} narrowing={narrowing}/>
      <Conclusion>"That rules out {cells.size.with_noun("open cell", "open cells")}."</Conclusion>
    }
  }
}

view Conclusion(children: view()) { <p><strong>children()</strong></p> }

view Reasoning(game: play, narrowing: Narrowing) {
  rest = narrowing.clue.remainder(game.bench.fitted)

  <div class="reasoning">
    <p class="muted">
      {origin(narrowing.clue.source)}
      if rest.gearing != narrowing.clue.gearing { " With your sprockets, that leaves:" }
    </p>
    <Equation game={game} clue={rest}/>
    <p class="leaves">"From the chart, {describe_leaves(game.machine, narrowing)}."</p>
  </div>
}

fn describe_leaves(machine: Machine, narrowing: Narrowing) -> Text {
  parts = narrowing.leaves.map(((seat, counts)) => {
    "{machine.seat_name(seat)} {if counts.size == 1 { "must" } else { "can" }} be {one_of(counts)}"
  })

  parts.join("; ")
}
