// The chart of what can go where, and the one row of it that's on the Notes card.
import icons { Icon }
import ./play { play }
import ./rules/chart { kind_of, seat_heading }
import ./rules/machine { Seat, Teeth }

pub view LoneRow(game: play, seat: Seat) {
  <table class="lone" role="grid" aria-label="Counts for {game.machine.seat_name(seat)}">
    <tbody><Row game={game} seat={seat}/></tbody>
  </table>
}

view Row(game: play, seat: Seat) {
  live name = game.machine.seat_name(seat)
  live heading = seat_heading(game.bench, seat, game.notes[seat])

  <tr class="metal-{game.machine.place_on_shaft(seat)}" data-row={@name}>
    <th scope="row" class="heading-{@heading.name}">{@name}</th>
    <td class="whole-row">
      if game.bench.fitted[seat] is none { <RowButton game={game} seat={seat}/> }
    </td>
    for count in game.bench.stock {
      <td><CellButton game={game} seat={seat} count={count}/></td>
    }
  </tr>
}

view RowButton(game: play, seat: Seat, ...button) {
  live name = game.machine.seat_name(seat)
  live clears = not game.notes[seat].crosses.is_empty()
  live label =
    if @clears { "Clear the crosses on {@name}" } else { "Cross off every count on {@name}" }

  <button
    class="plain"
    aria-label={@label}
    data-tip={@label}
    on.click={game.toggle_all_crosses(seat)}
    ...
  >
    <Icon name={if @clears { icons.rotate_ccw } else { icons.list_x }}/>
  </button>
}

view CellButton(game: play, seat: Seat, count: Teeth, ...button) {
  live kind = kind_of(game.bench, seat, game.notes[seat], count)

  <button
    class="plain cell kind-{@kind.name}"
    data-count={count}
    aria-label="{game.machine.seat_name(seat)}, {count} teeth, {@kind.name}"
    aria-disabled={@kind == :fitted}
    on.click={if @kind != :fitted { game.toggle_cross(seat, count) }}
    ...
  >
    "{count}"
  </button>
}
