// The state of the game, and how it moves on with each frame.
import ./button
import ./rules/dentist { ticks_per_second }
import ./rules/descent { Descent, anchor }
import ./rules/patients { Patient }

const zoom_seconds = 1.5

pub var patient = Patient.bramble
pub var descent = Descent(Patient.bramble.plan())

// The camera trails the dentist, and looks at this point.
pub var focus = anchor

// This is 0 when the camera shows the giant's whole head, and 1 when it's in the groove.
pub var closeness = 0.0

// The part of a tick that the frames so far have left over.
var ticks_due = 0.0

pub fn advance(seconds: F64) {
  @closeness = min(@closeness + seconds / zoom_seconds, 1.0)
  if @closeness < 1.0 { return }
  @ticks_due += seconds * F64(ticks_per_second)
  while @ticks_due >= 1.0 {
    @ticks_due -= 1.0
    _ = @descent.tick(button.is_held)
  }

  @focus = @focus.mix(@descent.dentist.position(), 1.0 - (-4.0 * seconds).exp())
}
