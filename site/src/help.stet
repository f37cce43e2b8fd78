// The rules, and how to play.
import widgets/dialog
import widgets/shortcuts
import ./example { Example }
import ./keyboard { commands }
import ./rules/machine { crank_rpm }

pub view Help(on.close) {
  <dialog.Dialog class="help" aria-label="How to play" on.close={on.close()}>
    <header>
      <h2>"How to play"</h2>
      <button class="small" on.click={on.close()}>"Close"</button>
    </header>
    <p>
      "The tinkerer has stripped the machine, and kept only a few notes of how fast it ran. "
      "Put each sprocket of the stock on a seat, so that every reading comes true. Just one arrangement does."
    </p>
    <Example/>
    <h3>"The machine"</h3>
    <ul>
      <li>
        "The crank turns shaft A at {crank_rpm} turns a minute. Sprockets on one shaft turn together."
      </li>
      <li>
        "A chain multiplies the speed by its driving sprocket’s teeth, and divides it by the driven one’s."
      </li>
      <li>
        "The lever moves some chains onto other sprockets. A reading was taken with it up (▲) or down (▼)."
      </li>
      <li>"A closed circuit of chains has to bring the same speed back, or the machine jams."</li>
    </ul>
    <h3>"Working it out"</h3>
    <ul>
      <li>
        "Pick a reading to see its equation. Pick a second, and the sprockets that they share cancel."
      </li>
      <li>
        "Follow the rare primes. If a ratio is 7/3, a multiple of 7 is on top, and the stock has few of those."
      </li>
      <li>
        "Choose a seat to note the factors that it has or lacks. Sprockets that don’t match then fade."
      </li>
      <li>"You never have to guess, and a hint will show you the next step."</li>
    </ul>
    <h3>"Keys"</h3>
    <p>"With a seat chosen, type a number of teeth to fit that sprocket."</p>
    <shortcuts.Sheet commands={commands}/>
  </dialog.Dialog>
}
