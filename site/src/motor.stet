// The lever and the crank, and how far the shafts have turned. None of it is saved or undone.
import ./rules/inspection { Inspection }
import ./rules/machine { Lever, Shaft }

const longest_frame_ms = 250.0

pub helper motor(inspection: Inspection) {
  pub var lever = Lever.up
  pub var is_cranking = false
  var seconds_cranked = 0.0

  task keep_time {
    run while @is_cranking

    var last_frame = await Window.next_frame()
    loop {
      now = await Window.next_frame()

      // A hidden tab gets no frames, so a long gap is cut short.
      @seconds_cranked += min(now - last_frame, longest_frame_ms) / 1000.0
      last_frame = now
    }
  }

  // How many turns a shaft has made at its present speed.
  pub fn turns_made(shaft: Shaft) -> F64 {
    rpm = inspection.motion(@lever).speed(shaft) else return 0.0
    rpm.to_float() * @seconds_cranked / 60.0
  }

  pub fn pull_lever() { @lever = @lever.other() }

  pub fn start_crank() { @is_cranking = true }

  pub fn stop_crank() { @is_cranking = false }

  pub fn toggle_crank() { @is_cranking = not @is_cranking }
}
