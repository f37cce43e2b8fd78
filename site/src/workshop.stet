// The screen for one puzzle.
import ./board { Board }
import ./hand { hand }
import ./play { play }
import ./rules/model { Serial }
import ./tray { Tray }

pub view Workshop(serial: Serial) {
  live game = play(serial)
  live pointer = hand(@game)

  <main class="workshop">
    <section class="stage dark" aria-label="The machine">
      <button on.click={@game.pull_lever()}>"Lever {@game.lever.name}"</button>
      <Board game={@game} pointer={@pointer}/>
      <Tray game={@game} pointer={@pointer}/>
    </section>
  </main>
}
