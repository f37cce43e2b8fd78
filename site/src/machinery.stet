// The drawing of the machine: its shafts, sprockets and chains.
import math { tau }
import ./drawing/plan { Plan }
import ./drawing/shapes { Loop, sprocket_outline }
import ./play { play }
import ./rules/machine { Chain, Lever, Seat, Shaft, Teeth, crank }
import ./rules/motion { drive }

pub view Machinery(game: play, plan: Plan) {
  // Small sprockets are drawn over large ones, so that none is hidden.
  live largest_first =
    game.bench.stock.reversed().filter_map(count => { (try game.bench.seat_of(count), count) })

  <svg
    class="machinery"
    class.straining={
      game.motor.is_cranking and game.inspection.motion(game.motor.lever).is_stuck(crank)
    }
    viewBox="0 0 {plan.width} {plan.height}"
    aria-hidden="true"
  >
    for shaft in 0..plan.shafts.size { <Axle game={game} plan={plan} shaft={shaft}/> }
    for at, chain in game.machine.chains key at {
      if chain.hops() {
        <path
          class="other-way"
          d={chain_loop(chain, game.motor.lever.other(), plan, game.bench.fitted).path()}
        />
      }
    }
    for (seat, count) in @largest_first key (seat, count) {
      <Sprocket game={game} plan={plan} seat={seat} count={count}/>
    }
    for at, chain in game.machine.chains key at {
      <RollerChain game={game} plan={plan} chain={chain}/>
    }
    <CrankHandle game={game} plan={plan}/>
  </svg>
}

fn chain_loop(chain: Chain, lever: Lever, plan: Plan, fitted: [Teeth?]) -> Loop {
  (from, to) = (chain.from.seat(lever), chain.to.seat(lever))
  Loop(plan.circle(from, fitted[from]), plan.circle(to, fitted[to]))
}

view CrankHandle(game: play, plan: Plan) {
  <g class="handle" transform="translate({plan.axle(game.machine, crank).0.text()})">
    <g transform={rotation(0.6 + game.motor.turns_made(crank))}>
      <path d="M0 0H36"/>
      <circle class="boss" r="8"/>
      <circle class="grip" cx="36" r="10"/>
    </g>
  </g>
}

view Axle(game: play, plan: Plan, shaft: Shaft) {
  (first, last) = plan.axle(game.machine, shaft)

  <g class="axle">
    <path class="cable" d="M{plan.shafts[shaft].text()}L{plan.gauge(shaft).text()}"/>
    <path class="rod" d="M{first.text()}L{last.text()}"/>
    <path class="shine" d="M{first.text()}L{last.text()}"/>
    <circle class="bearing" cx={first.x} cy={first.y} r="10"/>
    <circle class="bearing" cx={last.x} cy={last.y} r="10"/>
  </g>
}

view Sprocket(game: play, plan: Plan, seat: Seat, count: Teeth) {
  live outline = sprocket_outline(count, plan.radius_per_tooth)
  live rest_angle = mesh_angle(game.machine.chains, game.motor.lever, plan, game.bench.fitted, seat)

  <g
    class="sprocket metal-{game.machine.place_on_shaft(seat)}"
    data-seat={game.machine.seat_name(seat)}
    transform="translate({plan.seats[seat].text()})"
  >
    <path
      d={@outline}
      transform={rotation(@rest_angle / tau + game.motor.turns_made(game.machine.seats[seat]))}
    />
  </g>
}

fn rotation(turns: F64) -> Text { "rotate({((turns - turns.floor()) * 360.0).to_fixed(2)})" }

// The angle at which a sprocket's gaps meet the rollers of whichever chain is on it.
fn mesh_angle(chains: [Chain], lever: Lever, plan: Plan, fitted: [Teeth?], seat: Seat) -> F64 {
  for chain in chains {
    (from_angle, to_angle) = chain_loop(chain, lever, plan, fitted).mesh_angles()
    if chain.from.seat(lever) == seat { return from_angle }
    if chain.to.seat(lever) == seat { return to_angle }
  }

  0.0
}

// The links are dashes along one path: inner plates all the way, then outer plates, then pins.
view RollerChain(game: play, plan: Plan, chain: Chain) {
  live path = chain_loop(chain, game.motor.lever, plan, game.bench.fitted).path()
  live pitch = tau * plan.radius_per_tooth
  live seats = [chain.from.seat(game.motor.lever), chain.to.seat(game.motor.lever)]
  live ends = @seats.map(seat => plan.seats[seat])
  live taut = drive(chain, game.motor.lever, game.bench.fitted)
  live links_passed = F64(@taut?.from_teeth else 0) * game.motor.turns_made(chain.from.shaft)

  <g
    class="chain"
    class.jammed={game.inspection.is_jammed(chain, game.motor.lever)}
    class.slack={@taut is none}
    stroke-dashoffset={(-(@links_passed % 2.0) * @pitch).to_fixed(2)}
    data-seats={@seats.map(seat => game.machine.seat_name(seat)).join("-")}
  >
    // Each end of the chain takes on the color of the sprocket that it's on.
    <linearGradient
      id="tint-{chain.from.up}"
      gradientUnits="userSpaceOnUse"
      x1={@ends[0].x}
      y1={@ends[0].y}
      x2={@ends[1].x}
      y2={@ends[1].y}
    >
      <stop offset="0.3" class="metal-{game.machine.place_on_shaft(@seats[0])}"/>
      <stop offset="0.7" class="metal-{game.machine.place_on_shaft(@seats[1])}"/>
    </linearGradient>
    <path class="shadow" d={@path} stroke-width={0.38 * @pitch + 3.0}/>
    <path class="inner" d={@path} stroke-width={0.24 * @pitch}/>
    <path
      class="outer"
      stroke="url(#tint-{chain.from.up})"
      d={@path}
      stroke-width={0.38 * @pitch}
      stroke-dasharray="{@pitch} {@pitch}"
    />
    <path class="pins" d={@path} stroke-width={0.17 * @pitch} stroke-dasharray="0 {@pitch}"/>
  </g>
}
