// The board: the drawing of the machine, with a gauge by each shaft and a button over each seat.
import ./drawing/plan { Plan }
import ./gauge { Gauge }
import ./hand { hand }
import ./label { Label }
import ./machinery { Machinery }
import ./pins { Pin }
import ./play { play }
import ./rules/machine { Seat }
import ./study { study }

const narrow_screen = "(max-width: 620px)"

// On a screen that's this wide, workshop.css puts the chart beside the board.
const wide_screen = "(min-width: 1270px)"

pub view Board(game: play, hand: hand, study: study, shares_stage: Bool) {
  var is_narrow = Window.matches_media(narrow_screen)
  var is_wide = Window.matches_media(wide_screen)
  live plan = Plan(game.riddle, @is_narrow or (@is_wide and shares_stage))

  task follow_screen {
    loop {
      await Window.wait_for(["resize"])
      @is_narrow = Window.matches_media(narrow_screen)
      @is_wide = Window.matches_media(wide_screen)
    }
  }

  <div class="board" style.--width={@plan.width} style.--height={@plan.height}>
    <Machinery game={game} plan={@plan}/>
    for shaft in 0..@plan.shafts.size {
      <Gauge game={game} study={study} plan={@plan} shaft={shaft}/>
      for seat in game.machine.seats_on(shaft) {
        <SeatButton game={game} hand={hand} study={study} plan={@plan} seat={seat}/>
      }
    }
  </div>
}

view SeatButton(game: play, hand: hand, study: study, plan: Plan, seat: Seat) {
  live name = game.machine.seat_name(seat)
  live count = game.bench.fitted[seat]
  live is_pinned = game.bench.pinned[seat]
  live is_chosen = hand.choice == :seat(seat)
  live is_inviting = hand.choice is :sprocket(_)
  live contents = if @count is some(count) { "{count} teeth" } else { "empty" }

  <button
    class="plain seat metal-{game.machine.place_on_shaft(seat)}"
    class.vacant={@count is none}
    class.inviting={@is_inviting}
    class.aimed={hand.carry.target == seat}
    style.--x={plan.seats[seat].x}
    style.--y={plan.seats[seat].y}
    data-seat={@name}
    aria-label="Seat {@name}, {@contents}{if @is_pinned { ", pinned" } else { "" }}"
    aria-pressed={@is_chosen}
    on.click={hand.press_seat(seat)}
    on.pointerdown={if @count is some(count) { hand.carry.begin(count, :seat, event) }}
  >
    <span class="hub">
      if @is_chosen and hand.tens is some(digit) {
        "{digit}_"
      } else if @count is some(count) {
        "{count}"
      } else {
        {@name}
      }
    </span>
    if study.clue is some(clue) {
      if clue.gearing.over.has(seat) { <span class="role over">"×"</span> }
      if clue.gearing.under.has(seat) { <span class="role under">"÷"</span> }
    }
    if @is_pinned { <Pin/> }
    <Label game={game} plan={plan} seat={seat}/>
  </button>
}
