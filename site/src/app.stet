import ./drawing/plan { Plan }
import ./machinery { Machinery }
import ./play { play }
import ./rules/model { Serial }

view Page() {
  live game = play(Serial { model: :whisk, number: 1 })

  <main class="flow">
    <h1>"Teeth on Every Sprocket"</h1>
    <div class="board"><Machinery game={@game} plan={Plan(@game.riddle, false)}/></div>
    <button on.click={@game.pull_lever()}>"Lever {@game.lever.name}"</button>
  </main>
}
