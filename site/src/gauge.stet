// A shaft's gauge, which has a row for each position of the lever. A row shows the reading that has
// to be matched if there is one, and otherwise how fast the player's sprockets turn the shaft.
import browser
import ./drawing/plan { Plan }
import ./fitting
import ./notation { arrow, is_long }
import ./play { play }
import ./rules/fraction { Fraction }
import ./rules/inspection { Finding }
import ./rules/machine { Lever, Shaft, crank, crank_rpm, shaft_name }
import ./rules/riddle { Reading }
import ./study { study }

pub view Gauge(game: play, study: study, plan: Plan, shaft: Shaft) {
  (place, room) = (plan.gauge(shaft), plan.gauge_room(shaft))

  <div
    class="gauge"
    class.reaches-edge={room.right is none}
    data-shaft={shaft_name(shaft)}
    style.--x={place.x}
    style.--y={place.y}
    style.--left={room.left}
    style.--right={room.right else plan.width}
  >
    <b aria-hidden="true">{shaft_name(shaft)}</b>
    <div class="rows">
      if shaft == crank {
        <CrankRow game={game}/>
      } else {
        for lever in Lever.all {
          if game.riddle.reading(shaft, lever) is some(reading) {
            <ReadingRow game={game} study={study} reading={reading}/>
          } else {
            <FreeRow game={game} shaft={shaft} lever={lever}/>
          }
        }
      }
    </div>
  </div>
}

view CrankRow(game: play) {
  live is_stuck = game.inspection.motion(game.motor.lever).is_stuck(crank)

  <div class="line given" class.stuck={@is_stuck}>
    <span class="rpm">"{crank_rpm}"</span>
    <small>
      if @is_stuck { "jammed" } else { "rpm crank" }
    </small>
  </div>
}

view ReadingRow(game: play, study: study, reading: Reading) {
  live finding = game.inspection.check(reading)

  <button
    class="plain line given"
    class.agrees={@finding == :agrees}
    class.differs={@finding is :differs(_)}
    class.stuck={@finding == :stuck}
    class.current={reading.lever == game.motor.lever}
    aria-pressed={study.picked.has(reading)}
    on.click={study.press_reading(reading)}
    aria-label="{shaft_name(reading.shaft)} reads {reading.rpm.text()} with the lever {reading.lever.name}{remark(@finding)}"
  >
    <i>{arrow(reading.lever)}</i>
    <span class="reading">
      <span class="rpm">{reading.rpm.text()}</span>
      if @finding == :agrees { <span class="mark">"✓"</span> }
    </span>
    match @finding {
      :untested | :agrees => {}
      :differs(rpm) => <small><OwnSpeed lead="not " rpm={rpm}/></small>
      :stuck => <small>"jammed"</small>
    }
  </button>
}

fn remark(finding: Finding) -> Text {
  match finding {
    :untested => ""
    :agrees => ", and yours agrees"
    :differs(rpm) => ", but yours turns at {rpm.text()}"
    :stuck => ", but yours is jammed"
  }
}

view FreeRow(game: play, shaft: Shaft, lever: Lever) {
  live motion = game.inspection.motion(lever)
  live speed = @motion.speed(shaft)
  live long_speed = if @speed is some(rpm) and is_long(rpm) {
    ", and yours turns at {rpm.text()}"
  } else {
    ""
  }

  <div
    class="line free"
    class.stuck={@motion.is_stuck(shaft)}
    class.current={lever == game.motor.lever}
    role="group"
    aria-label="{shaft_name(shaft)} has no reading with the lever {lever.name}{@long_speed}"
  >
    <i>{arrow(lever)}</i>
    if @speed is some(rpm) {
      <span><OwnSpeed lead="" rpm={rpm}/></span>
    } else if @motion.is_stuck(shaft) {
      "jammed"
    } else {
      "?"
    }
  </div>
}

view OwnSpeed(lead: Str, rpm: Fraction) {
  if is_long(rpm) { <LongSpeed lead={lead} rpm={rpm}/> } else { "{lead}{rpm.text()}" }
}

// It's shown whole if it fits on one line, and otherwise not at all, since a part would mislead.
view LongSpeed(lead: Str, rpm: Fraction) {
  live fitting = fitting.fitting(rpm, 1, speed => speed.get_client_rects().size != 1)
  live has_room = @fitting.left_out == 0

  <span
    class="long"
    data-tip={if @has_room { none } else { rpm.text() }}
    on.mount={@fitting.watch(element, [".board", ".board-space"])}
  >
    "{lead}{if @has_room { rpm.text() } else { "…" }}"
  </span>
}
