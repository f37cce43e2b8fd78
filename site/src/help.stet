// The rules, and how to play.
import widgets/dialog
import widgets/shortcuts
import ./example { Example }
import ./keyboard { commands }
import ./rules/machine { crank_rpm }

pub view Help(on.close) {
  <dialog.Dialog class="help" aria-label="How to play" on.close={on.close()}>
    <header>
      <h2>"How to play"</h2>
      <button class="small" on.click={on.close()}>"Close"</button>
    </header>
    <p>
      "The tinkerer has stripped the machine, and kept only a few notes of how fast it ran. "
      "Put each sprocket of the stock on a seat, so that every reading comes true. Just one arrangement does."
    </p>
    <Example/>
    <h3>"The machine"</h3>
    <ul>
      <li>
        "The crank turns shaft A at {crank_rpm} turns a minute. Sprockets on one shaft turn together."
      </li>
      <li>
        "A chain multiplies the speed by its driving sprocket’s teeth, and divides it by the driven one’s."
      </li>
      <li>
        "The lever moves some chains onto other sprockets. A reading was taken with it up (▲) or down (▼)."
      </li>
      <li>
        "A gauge shows “…” if it has no room for the speed that your sprockets give. Choose a seat on that shaft, and the Notes card has it."
      </li>
      <li>"A closed circuit of chains has to bring the same speed back, or the machine jams."</li>
    </ul>
    <h3>"Working it out"</h3>
    <ul>
      <li>
        "Pick a reading to see its equation. Pick a second, and the sprockets that they share cancel."
      </li>
      <li>
        "Follow the rare primes. If a ratio is 7/3, a multiple of 7 is on top, and the stock has few of those."
      </li>
      <li>
        "Choose a seat to note the factors that it has or lacks. Sprockets that don’t match then fade."
      </li>
      <li>
        "Once you’re sure of a sprocket, choose its seat and press Pin on the Notes card, or the P key. "
        "No move can then take it off, carry it away or put another in its place, until you unpin it the same way."
      </li>
      <li>"You never have to guess, and a hint will show you the next step from your chart."</li>
    </ul>
    <h3>"The chart"</h3>
    <ul>
      <li>
        "Chart shows a row for each seat and a column for each count. It knows only your own sprockets, notes and crosses."
      </li>
      <li>
        "A cell is fitted (a disk), crossed off by you (a cross), out (faint) or still open (a tile). "
        "It’s out if the seat has another sprocket, the sprocket is on another seat, or the seat’s factor notes rule it out."
      </li>
      <li>
        "Press a cell to add or remove its cross. The button on an empty seat’s row clears its crosses, or crosses off every count if it has none. "
        "So to note “15 or 30”, press that button, and then the 15 and the 30."
      </li>
      <li>
        "The heading of an empty seat or a loose sprocket turns yellow when it has one open cell, and red when it has none."
      </li>
    </ul>
    <h3>"Keys"</h3>
    <p>
      "With a seat chosen, type a number of teeth to fit that sprocket. In the chart, the arrow keys move between cells, and Enter or Space presses one."
    </p>
    <shortcuts.Sheet commands={commands}/>
  </dialog.Dialog>
}
