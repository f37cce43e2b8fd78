// A clue, written out as fractions.
import ./play { play }
import ./rules/clue { Clue }
import ./rules/machine { Machine, Seat }
import ./rules/primes { factored }

pub view Equation(game: play, clue: Clue) {
  (top, bottom) = (clue.ratio.top, clue.ratio.bottom)

  <div class="equation" role="math" aria-label={spoken(game.machine, clue)}>
    <span class="fraction seats">
      <span><Product game={game} seats={clue.gearing.over}/></span>
      <span><Product game={game} seats={clue.gearing.under}/></span>
    </span>
    "="
    <Stacked class="ratio" top="{top}" bottom="{bottom}"/>
    if factored(top) != "{top}" or factored(bottom) != "{bottom}" {
      "="
      <Stacked top={factored(top)} bottom={factored(bottom)}/>
    }
  </div>
}

view Stacked(top: Str, bottom: Str, ...span) {
  <span class="fraction" ...>
    <span>{top}</span>
    if bottom != "1" { <span>{bottom}</span> }
  </span>
}

view Product(game: play, seats: [Seat]) {
  if seats.is_empty() { "1" }
  for at, seat in seats key at {
    if at > 0 { "×" }
    <SeatName game={game} seat={seat}/>
  }
}

pub view SeatName(game: play, seat: Seat) {
  <b class="metal-{game.machine.place_on_shaft(seat)}">{game.machine.seat_name(seat)}</b>
}

pub fn product_name(machine: Machine, seats: [Seat]) -> Text {
  if seats.is_empty() { "1" } else { seats.map(seat => machine.seat_name(seat)).join(" × ") }
}

fn spoken(machine: Machine, clue: Clue) -> Text {
  over = product_name(machine, clue.gearing.over)
  "{over} over {product_name(machine, clue.gearing.under)} is {clue.ratio.text()}"
}
