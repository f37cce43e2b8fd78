// A shaft's gauge, which has a row for each position of the lever. A row shows the reading that has
// to be matched if there is one, and otherwise how fast the player's sprockets turn the shaft.
import ./drawing/plan { Point }
import ./play { play }
import ./rules/inspection { Finding }
import ./rules/machine { Lever, Shaft, crank, crank_rpm, shaft_name }
import ./rules/riddle { Reading }
import ./study { study }

pub table arrow(lever: Lever) -> Str {
  :up   => "▲"
  :down => "▼"
}

pub view Gauge(game: play, study: study, place: Point, shaft: Shaft) {
  <div class="gauge" data-shaft={shaft_name(shaft)} style.--x={place.x} style.--y={place.y}>
    <b aria-hidden="true">{shaft_name(shaft)}</b>
    <div class="rows">
      if shaft == crank {
        <CrankRow game={game}/>
      } else {
        for lever in Lever.all {
          if game.riddle.reading(shaft, lever) is some(reading) {
            <ReadingRow game={game} study={study} reading={reading}/>
          } else {
            <FreeRow game={game} shaft={shaft} lever={lever}/>
          }
        }
      }
    </div>
  </div>
}

view CrankRow(game: play) {
  live is_stuck = game.inspection.motion(game.lever).is_stuck(crank)

  <div class="line given" class.stuck={@is_stuck}>
    <span class="rpm">"{crank_rpm}"</span>
    <small>
      if @is_stuck { "jammed" } else { "rpm crank" }
    </small>
  </div>
}

view ReadingRow(game: play, study: study, reading: Reading) {
  live finding = game.inspection.check(reading)

  <button
    class="plain line given"
    class.agrees={@finding == :agrees}
    class.differs={@finding is :differs(_)}
    class.stuck={@finding == :stuck}
    class.current={reading.lever == game.lever}
    aria-pressed={study.picked.has(reading)}
    on.click={study.press_reading(reading)}
    aria-label="{shaft_name(reading.shaft)} reads {reading.rpm.text()} with the lever {reading.lever.name}{remark(@finding)}"
  >
    <i>{arrow(reading.lever)}</i>
    <span class="rpm">{reading.rpm.text()}</span>
    match @finding {
      :untested => {}
      :agrees => <span class="mark">"✓"</span>
      :differs(rpm) => <small>"not {rpm.text()}"</small>
      :stuck => <small>"jammed"</small>
    }
  </button>
}

fn remark(finding: Finding) -> Text {
  match finding {
    :untested => ""
    :agrees => ", and yours agrees"
    :differs(rpm) => ", but yours turns at {rpm.text()}"
    :stuck => ", but yours is jammed"
  }
}

view FreeRow(game: play, shaft: Shaft, lever: Lever) {
  live motion = game.inspection.motion(lever)

  <div
    class="line free"
    class.stuck={@motion.is_stuck(shaft)}
    class.current={lever == game.lever}
    role="group"
    aria-label="{shaft_name(shaft)} has no reading with the lever {lever.name}"
  >
    <i>{arrow(lever)}</i>
    if @motion.is_stuck(shaft) { "jammed" } else { {@motion.speed(shaft)?.text() else "?"} }
  </div>
}
