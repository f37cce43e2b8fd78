// The chart of what can go where, and the one row of it that's on the Notes card.
import icons { Icon }
import extra/data_table/cells { Cell }
import ./cursor { cursor }
import ./play { play }
import ./rules/chart { Heading, count_heading, kind_of, seat_heading }
import ./rules/machine { Seat, Teeth }

// A row's own button is in column 0, and its counts come after that.
const first_count = Cell { line: 0, column: 1 }

pub view Chart(game: play) {
  live size = game.bench.stock.size
  live keys = cursor("chart", first_count, Cell { line: @size - 1, column: @size })

  <div class="chart" style.--count={@size}>
    <table role="grid" aria-label="What can go where" on.keydown={@keys.press(event)}>
      <thead>
        <tr>
          <td class="corner" colspan="2"></td>
          for count in game.bench.stock {
            heading = count_heading(game.bench, game.notes, count)
            <HeadingCell scope="col" heading={heading} data-column={count}>"{count}"</HeadingCell>
          }
        </tr>
      </thead>
      <tbody>
        for seat in 0..@size {
          <Row game={game} seat={seat} keys={@keys} line={seat}/>
        }
      </tbody>
    </table>
  </div>
}

pub view LoneRow(game: play, seat: Seat) {
  live keys = cursor("card", first_count, Cell { line: 0, column: game.bench.stock.size })

  <table
    class="lone"
    role="grid"
    aria-label="Counts for {game.machine.seat_name(seat)}"
    on.keydown={@keys.press(event)}
  >
    <tbody><Row game={game} seat={seat} keys={@keys} line={0}/></tbody>
  </table>
}

view Row(game: play, seat: Seat, keys: cursor, line: Size) {
  live name = game.machine.seat_name(seat)
  live heading = seat_heading(game.bench, seat, game.notes[seat])
  live start = Cell { line, column: 0 }

  <tr class="metal-{game.machine.place_on_shaft(seat)}" data-row={@name}>
    <HeadingCell scope="row" heading={@heading}>{@name}</HeadingCell>
    <td class="whole-row" on.focusin={keys.note_focus(@start)}>
      if game.bench.fitted[seat] is some(count) {
        // With nothing here, the arrow keys couldn't go on down the column.
        <span id={keys.id_of(@start)} tabindex={keys.tab_index(@start)}>
          <span class="sr-only">"{@name} has {count} teeth"</span>
        </span>
      } else {
        <RowButton
          game={game}
          seat={seat}
          id={keys.id_of(@start)}
          tabindex={keys.tab_index(@start)}
        />
      }
    </td>
    for at, count in game.bench.stock key count {
      cell = Cell { line, column: at + 1 }
      <td on.focusin={keys.note_focus(cell)}>
        <CellButton
          game={game}
          seat={seat}
          count={count}
          id={keys.id_of(cell)}
          tabindex={keys.tab_index(cell)}
        />
      </td>
    }
  </tr>
}

view HeadingCell(heading: Heading, children: view(), ...th) {
  <th class="heading-{heading.name}" title={remark(heading)} ...>children()</th>
}

table remark(heading: Heading) -> Str? {
  :plain     => none
  :one_open  => "One open cell"
  :none_open => "No open cell"
}

view RowButton(game: play, seat: Seat, ...button) {
  live name = game.machine.seat_name(seat)
  live clears = not game.notes[seat].crosses.is_empty()
  live label = if @clears {
    "Clear the crosses on {@name}"
  } else {
    "Cross off every count on {@name}"
  }

  <button
    class="plain"
    aria-label={@label}
    title={@label}
    on.click={game.toggle_all_crosses(seat)}
    ...
  >
    <Icon name={if @clears { icons.rotate_ccw } else { icons.list_x }}/>
  </button>
}

view CellButton(game: play, seat: Seat, count: Teeth, ...button) {
  live kind = kind_of(game.bench, seat, game.notes[seat], count)

  <button
    class="plain cell kind-{@kind.name}"
    data-count={count}
    aria-label="{game.machine.seat_name(seat)}, {count} teeth, {@kind.name}"
    aria-disabled={@kind == :fitted}
    on.click={if @kind != :fitted { game.toggle_cross(seat, count) }}
    ...
  >
    "{count}"
  </button>
}
