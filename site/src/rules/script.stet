// Presses of the button that are written down, to be played back.
import ./dentist { ticks_per_second }
import ./descent { Descent }

pub const ticks_per_tenth = ticks_per_second / 10

// Tenths of a second. A person couldn't copy anything shorter than two.
pub type Tenths = Int where it >= 2

// The rope is gripped for a while, and then let run.
pub data Press { grip: Tenths, run: Tenths }

// After the last press, the rope stays gripped.
pub data Script { presses: List<Press> = [] }

// Whether the button is down for the tick that comes after this many.
pub fn Script.is_holding(self, ticks: Size) -> Bool {
  var tenths: Int = ticks / ticks_per_tenth
  for press in @presses {
    if tenths < press.grip { return false }
    tenths -= press.grip
    if tenths < press.run { return true }
    tenths -= press.run
  }

  false
}

// The descent as it is after this many seconds of the script, or at its end if that comes sooner.
pub fn Script.played(self, take descent: Descent, seconds: Int) -> Descent {
  played_with(descent, seconds, ticks => @is_holding(ticks))
}

// The same for someone who waits this many ticks, and then just holds the button.
pub fn just_held(take descent: Descent, wait: Size, seconds: Int) -> Descent {
  played_with(descent, seconds, ticks => ticks >= wait)
}

fn played_with(take descent: Descent, seconds: Int, is_holding: fn(Size) -> Bool) -> Descent {
  while descent.ending is none and descent.ticks < seconds * ticks_per_second {
    _ = descent.tick(is_holding(descent.ticks))
  }

  descent
}

test "a script grips and then holds for each press, and grips from then on" {
  script = Script { presses: [Press { grip: 2, run: 3 }, Press { grip: 4, run: 2 }] }
  for tick in 0..200 {
    expect script.is_holding(tick) == (24 <= tick < 60 or 108 <= tick < 132)
  }
}
