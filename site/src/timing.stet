// Turns the frames' time into a descent's ticks, and then times what follows its ending.
import ./rules/dentist { ticks_per_second }

// When a descent ends, the camera stays on it for this long before the report comes.
const linger_seconds = 1.2

// Someone who's still tapping as the report appears doesn't mean to press its buttons, so it takes
// no presses for this long.
const fresh_report_seconds = 0.8

// The part of a tick that the frames so far have left over.
var ticks_due = 0.0
var seconds_since_ending = 0.0

pub live is_report_due = @seconds_since_ending >= linger_seconds
pub live is_report_settled = @seconds_since_ending >= linger_seconds + fresh_report_seconds

pub fn reset() {
  @ticks_due = 0.0
  @seconds_since_ending = 0.0
}

// Returns how many ticks to play in a frame of this length.
pub fn take_ticks(seconds: F64) -> Int {
  @ticks_due += seconds * F64(ticks_per_second)
  var ticks = 0
  while @ticks_due >= 1.0 {
    @ticks_due -= 1.0
    ticks += 1
  }

  ticks
}

pub fn pass_after_ending(seconds: F64) { @seconds_since_ending += seconds }
