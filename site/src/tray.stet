// The stock of sprockets. Each keeps its place in the tray, and says where it has been fitted.
import ./carry { carry }
import ./drawing/shapes { sprocket_outline }
import ./hand { hand }
import ./pins { Pin }
import ./play { play }
import ./rules/machine { Teeth }
import ./rules/primes { factored }

// On a narrow screen, a stock that's larger than this is split into even rows.
const longest_narrow_row = 11

pub view Tray(game: play, hand: hand) {
  size = game.bench.stock.size

  <div
    class="tray"
    role="group"
    aria-label="Stock"
    style.--count={size}
    style.--per-row={size.ceil_div(size.ceil_div(longest_narrow_row))}
  >
    for count in game.bench.stock {
      <StockButton game={game} hand={hand} count={count}/>
    }
  </div>
}

// The sprocket that's being dragged, which follows the pointer.
pub view Carried(carry: carry) {
  if carry.count is some(count) {
    <div class="carried" style.left="{carry.place.x}px" style.top="{carry.place.y}px">
      <LooseSprocket count={count}/>
    </div>
  }
}

view StockButton(game: play, hand: hand, count: Teeth) {
  live seat_name = game.bench.seat_of(count).map(seat => game.machine.seat_name(seat))
  live is_pinned = game.bench.seat_of(count) is some(seat) and game.bench.pinned[seat]
  live is_unlikely = hand.choice is :seat(seat) and not game.notes[seat].allow(count)
  live place = if @seat_name is some(name) { ", on {name}" } else { "" }

  <button
    class="plain stock"
    class.used={@seat_name is not none}
    class.unlikely={@is_unlikely}
    data-teeth={count}
    aria-label="{count} teeth{@place}{if @is_pinned { ", pinned" } else { "" }}"
    aria-pressed={hand.choice == :sprocket(count)}
    on.click={hand.press_sprocket(count)}
    on.pointerdown={hand.carry.begin(count, :tray, event)}
    // The browser would take a finger's short drag for a tap as well.
    on.touchend={if hand.carry.has_lifted { event.prevent_default() }}
  >
    <LooseSprocket count={count}/>
    <small>{factored(count)}</small>
    if @seat_name is some(name) {
      <span class="badges" class.pinned={@is_pinned}>
        if @is_pinned { <Pin/> }
        <span class="where">{name}</span>
      </span>
    }
  </button>
}

// In the tray every sprocket is drawn the same size, so that the largest stock still fits.
view LooseSprocket(count: Teeth) {
  radius_per_tooth = 23.0 / (F64(count) + 1.7)

  <svg viewBox="-24 -24 48 48" aria-hidden="true">
    <path d={sprocket_outline(count, radius_per_tooth)}/>
    <text y="5.5">"{count}"</text>
  </svg>
}
