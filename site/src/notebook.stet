// The card for the chosen seat: where its chain goes, and the player's notes on its count.
import ./chart_table { LoneRow }
import ./equation { SeatName }
import ./hand { hand }
import ./notation { is_long }
import ./play { play }
import ./rules/chart { counts_left }
import ./rules/machine { Lever, Machine, Seat, Shaft, shaft_name }
import ./rules/notes { Mark, notable_powers }

pub view Notebook(game: play, hand: hand) {
  <section class="panel notebook" aria-label="Notes">
    if hand.choice is :seat(seat) {
      <SeatNotes game={game} seat={seat}/>
    } else {
      <h2>"Notes"</h2>
      <p class="muted">
        "Choose a seat to fit a sprocket on it, to note its prime factors, or to cross counts off."
      </p>
    }
  </section>
}

view SeatNotes(game: play, seat: Seat) {
  live notes = game.notes[seat]
  live left = counts_left(game.bench, seat, @notes)

  <header>
    <h2>"Notes on " <SeatName game={game} seat={seat}/></h2>
    if game.bench.fitted[seat] is some(count) {
      if not game.bench.pinned[seat] {
        <button class="small" on.click={game.remove(seat)}>"Take {count} off"</button>
      }
      <button class="small pin-switch" on.click={game.toggle_pin(seat)}>
        if game.bench.pinned[seat] { "Unpin" } else { "Pin" }
      </button>
    }
  </header>
  <p class="muted partner">{describe_chain(game.machine, seat)}</p>
  <LongSpeeds game={game} shaft={game.machine.seats[seat]}/>
  <MarkButtons game={game} seat={seat} divides={true} label="Has"/>
  <MarkButtons game={game} seat={seat} divides={false} label="Lacks"/>
  <LoneRow game={game} seat={seat}/>
  if not @notes.is_empty() {
    <p class="allowed">
      if not @left.is_empty() {
        "That leaves {@left.map(count => "{count}").join(", ")}."
      } else if game.bench.stock.any(count => @notes.allow(count)) {
        "Every sprocket that matches these notes is on another seat."
      } else {
        "Nothing in the stock matches these notes."
      }
    </p>
  }
}

// The shaft's gauge may have no room for these.
view LongSpeeds(game: play, shaft: Shaft) {
  for lever in Lever.all {
    if game.inspection.motion(lever).speed(shaft) is some(rpm) and is_long(rpm) {
      <p class="speed">
        "With the lever {lever.name}, your {shaft_name(shaft)} turns at {rpm.text()}."
      </p>
    }
  }
}

view MarkButtons(game: play, seat: Seat, divides: Bool, label: Str) {
  <div class="marks" class.against={not divides}>
    <span>{label}</span>
    <div>
      for power in notable_powers(game.bench.stock) key power.value() {
        mark = Mark { power, divides }
        <button
          aria-label={mark.text()}
          aria-pressed={game.notes[seat].marks.has(mark)}
          on.click={game.toggle_mark(seat, mark)}
        >
          {power.text()}
        </button>
      }
    </div>
  </div>
}

fn describe_chain(machine: Machine, seat: Seat) -> Text {
  (up, down) = (machine.partner(seat, :up), machine.partner(seat, :down))
  if up == down and up is some(other) { return "Chained to {machine.seat_name(other)}." }
  parts = Lever.all.filter_map(lever => {
    "{machine.seat_name(try machine.partner(seat, lever))} with the lever {lever.name}"
  })

  "Chained to {parts.join(", and ")}."
}
