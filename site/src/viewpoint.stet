// How the camera moves. camera.stet turns that into a shot.
import ./rules/descent { anchor }
import ./rules/geometry { Vector }

const zoom_seconds = 1.5

// Each second, the camera's distance behind the dentist shrinks by e to this power.
const catch_up_rate = 4.0

// The camera trails the dentist, and looks at this point.
pub var focus = anchor

// This is 0 when the camera shows the giant's whole head, and 1 when it's in the groove.
pub var closeness = 0.0
pub live is_in_groove = @closeness == 1.0

pub fn wants_less_motion() -> Bool { Window.matches_media("(prefers-reduced-motion: reduce)") }

pub fn follow(dentist: Vector, is_going_in: Bool, seconds: F64) {
  direction = if is_going_in { 1.0 } else { -1.0 }
  step = if wants_less_motion() { 1.0 } else { seconds / zoom_seconds }
  @closeness = (@closeness + direction * step).clamp(0.0, 1.0)
  @focus = @focus.mix(dentist, 1.0 - (-catch_up_rate * seconds).exp())
}
