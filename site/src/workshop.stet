// The screen for one puzzle. Its state is in the helpers here, which start afresh with each puzzle.
import icons { Icon }
import widgets/dialog
import widgets/tooltips
import ./board { Board }
import ./chart_table { Chart }
import ./controls { ChartSwitch, CrankSwitch, HistoryButtons, LeverSwitch }
import ./equation { Equation }
import ./hand { hand }
import ./help { Help }
import ./hint_card { HintCard }
import ./hints
import ./keyboard
import ./notebook { Notebook }
import ./notice { LinkNotice }
import ./pins { RefusalMessage }
import ./play { play }
import ./rules/model { Serial }
import ./shelf { Shelf }
import ./sight { uncover_focus_after_tab }
import ./status { Status }
import ./study { study }
import ./tray { Carried, Tray }
import ./workings { Workings }

pub view Workshop(serial: Serial) {
  var shows_help = false
  live game = play(serial)
  live hand = hand.hand(@game)
  live sight = sight.sight()
  live study = study.study(@game, on.pick: @sight.show_pick(value))
  live hints = hints.hints(@game, @study, on.show: @sight.show_hint(value))
  live keyboard = keyboard.keyboard(@game, @hand, @hints, on.help: @shows_help = true)

  <div class="page" on.keydown={@keyboard.press(event)}>
    <title>"{serial.title()} · Teeth on Every Sprocket"</title>
    <header>
      <h1>"Teeth on Every Sprocket"</h1>
      <Shelf open={serial}/>
      <button
        class="ghost icon"
        aria-label="How to play"
        data-tip="How to play"
        on.click={@shows_help = true}
      >
        <Icon name={icons.circle_question_mark}/>
      </button>
    </header>
    <main class="workshop" on.keyup={uncover_focus_after_tab(event)}>
      <Stage serial={serial} game={@game} hand={@hand} study={@study}/>
      <aside>
        <Workings game={@game} study={@study}/>
        <Notebook game={@game} hand={@hand}/>
        if not @game.is_solved {
          <HintCard game={@game} hints={@hints} study={@study} sight={@sight}/>
        }
      </aside>
    </main>
    if @shows_help { <Help on.close={@shows_help = false}/> }
    <dialog.ConfirmDialog/>
    <RefusalMessage game={@game}/>
    <Carried carry={@hand.carry}/>
    <tooltips.Tooltips/>
  </div>
}

view Stage(serial: Serial, game: play, hand: hand, study: study) {
  var shows_chart = false

  <section class="stage dark" aria-label="The machine">
    <LinkNotice opened={serial}/>
    <div class="toolbar">
      <LeverSwitch motor={game.motor}/>
      <CrankSwitch motor={game.motor}/>
      <ChartSwitch is_shown={edit @shows_chart}/>
      <HistoryButtons game={game} serial={serial}/>
    </div>
    <div class="floor" class.charted={@shows_chart}>
      <Status game={game} serial={serial}/>
      if @shows_chart { <Chart game={game}/> }
      <div class="board-space">
        <Board game={game} hand={hand} study={study} shares_stage={@shows_chart}/>
      </div>
    </div>
    <div class="dock">
      // A small screen has no room beside the board, so the equation is repeated here.
      if study.clue is some(clue) {
        <div class="reminder"><Equation game={game} clue={clue}/></div>
      }
      <Tray game={game} hand={hand}/>
    </div>
  </section>
}
