// The card that turns readings and circuits into equations. It does the dividing, and leaves the
// reasoning to the player.
import ./equation { Equation, product_name }
import ./example { Example }
import ./notation { arrow }
import ./play { play }
import ./rules/clue { Clue, Source, circuits }
import ./rules/machine { Machine, circuit_name, crank_rpm, shaft_name }
import ./rules/riddle { Reading, crank_reading }
import ./study { study }

pub view Workings(game: play, study: study) {
  <section id="workings" class="panel workings" aria-label="Workings">
    <h2>"Workings"</h2>
    if study.clue is some(clue) {
      <p class="origin">{origin(clue.source)}</p>
      <Equation game={game} clue={clue}/>
      <Upshot game={game} clue={clue}/>
      if study.picked.size == 1 {
        <p class="muted">"Pick a second reading to compare the two."</p>
      }
    } else if game.is_solved {
      <p>
        "No other arrangement of this stock gives these readings. Pull the lever, and watch the speeds change."
      </p>
    } else {
      <p>"Put every sprocket on a seat, so that the shafts turn at the speeds on their gauges."</p>
      <Example/>
      <p>
        "Gauges read with the lever up (▲) and down (▼). The lever moves some chains onto their dashed paths."
      </p>
      <p><strong>"Pick a reading on a gauge"</strong> " to see what it says about the teeth."</p>
    }
    <Circuits game={game} study={study}/>
  </section>
}

pub fn origin(source: Source) -> Text {
  match source {
    :circuit(shafts, _) => "Once round {circuit_name(shafts)} has to give the same speed back."
    :readings(first, second) => "{describe(second)}, divided by {describe(first)}."
  }
}

fn describe(reading: Reading) -> Text {
  if reading == crank_reading { return "the crank’s {crank_rpm}" }
  "{shaft_name(reading.shaft)}’s {reading.rpm.text()} (lever {reading.lever.name})"
}

// What the equation comes to with the sprockets that are on the machine now.
view Upshot(game: play, clue: Clue) {
  live rest = clue.remainder(game.bench.fitted)

  if clue.gearing.value(game.bench.fitted) is some(value) {
    if value == clue.ratio {
      <p class="upshot success">"Your sprockets give {value.text()} too."</p>
    } else {
      <p class="upshot danger">"Your sprockets give {value.text()} instead."</p>
    }
  } else {
    if @rest.gearing != clue.gearing {
      <p>"With what you’ve fitted, that leaves:"</p>
      <div class="remainder"><Equation game={game} clue={@rest}/></div>
    }
    if multiples(game.machine, @rest) is some(text) { <p class="upshot">{text}</p> }
  }
}

// The ratio is in lowest terms, so its top divides the product above, and its bottom the one below.
fn multiples(machine: Machine, clue: Clue) -> Text? {
  sides = [(clue.gearing.over, clue.ratio.top), (clue.gearing.under, clue.ratio.bottom)]
  if sides.any(((seats, factor)) => seats.is_empty() and factor > 1) {
    return "No whole number of teeth can do that."
  }

  if sides.any(((seats, _)) => seats.is_empty()) { return none }
  facts = sides
    .filter(((_, factor)) => factor > 1)
    .map(((seats, factor)) => { "{product_name(machine, seats)} is a multiple of {factor}" })

  if facts.is_empty() { none } else { "So {facts.join(", and ")}." }
}

// A circuit that the lever changes has a button for each position.
view Circuits(game: play, study: study) {
  live all = circuits(game.riddle).sorted_by(clue => (clue.gearing.over.size, origin(clue.source)))

  if not @all.is_empty() {
    <div class="circuits" role="group" aria-label="Circuits">
      <span class="muted">"Circuits"</span>
      for at, clue in @all key at {
        :circuit(shafts, lever) = clue.source else continue
        changes = @all.count(other => other.source is :circuit(same, _) and same == shafts) > 1
        <button class="small" aria-pressed={study.clue == clue} on.click={study.press_clue(clue)}>
          {circuit_name(shafts)}
          if changes { " {arrow(lever)}" }
        </button>
      }
    </div>
  }
}
