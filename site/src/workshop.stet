// The screen for one puzzle.
import ./board { Board }
import ./controls { CrankSwitch, HistoryButtons, LeverSwitch }
import ./equation { Equation }
import ./hand { hand }
import ./hints { HintCard, hints }
import ./notebook { Notebook }
import ./play { play }
import ./rules/model { Serial }
import ./status { Status }
import ./study { study }
import ./tray { Tray }
import ./workings { Workings }

pub view Workshop(serial: Serial) {
  live game = play(serial)
  live pointer = hand(@game)
  live studied = study(@game)
  live hinter = hints(@game, @studied)

  <main class="workshop">
    <section class="stage dark" aria-label="The machine">
      <div class="toolbar">
        <LeverSwitch game={@game}/>
        <CrankSwitch game={@game}/>
        <HistoryButtons game={@game}/>
      </div>
      <Status game={@game} serial={serial}/>
      <Board game={@game} pointer={@pointer} study={@studied}/>
      <div class="dock">
        // A small screen has no room beside the board, so the equation is repeated here.
        if @studied.clue is some(clue) {
          <div class="reminder"><Equation game={@game} clue={clue}/></div>
        }
        <Tray game={@game} pointer={@pointer}/>
      </div>
    </section>
    <aside>
      <Workings game={@game} study={@studied}/>
      <Notebook game={@game} pointer={@pointer}/>
      if not @game.is_solved { <HintCard game={@game} hints={@hinter}/> }
    </aside>
  </main>
}
