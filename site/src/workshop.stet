// The screen for one puzzle.
import ./board { Board }
import ./controls { CrankSwitch, LeverSwitch }
import ./hand { hand }
import ./play { play }
import ./rules/model { Serial }
import ./status { Status }
import ./tray { Tray }

pub view Workshop(serial: Serial) {
  live game = play(serial)
  live pointer = hand(@game)

  <main class="workshop">
    <section class="stage dark" aria-label="The machine">
      <div class="toolbar">
        <LeverSwitch game={@game}/>
        <CrankSwitch game={@game}/>
      </div>
      <Status game={@game} serial={serial}/>
      <Board game={@game} pointer={@pointer}/>
      <Tray game={@game} pointer={@pointer}/>
    </section>
  </main>
}
