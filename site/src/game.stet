// The state of the game, and how it moves on with each frame.
import vectors { vec2 }
import ./button
import ./rules/dentist { ticks_per_second }
import ./rules/descent { Descent, anchor }
import ./rules/molar { Ledge, Plan }

const plan = Plan {
  rope_meters: 22,
  ledges: [
    Ledge { side: :left, depth: 520.0, reach: 440.0 },
    Ledge { side: :right, depth: 940.0, reach: 450.0 },
    Ledge { side: :left, depth: 1360.0, reach: 440.0 },
  ],
  cavities: [vec2(-150.0, 570.0), vec2(170.0, 990.0), vec2(-120.0, 1410.0)],
  tender_spots: [vec2(-400.0, 1480.0)],
}

pub var descent = Descent(plan)

// The camera trails the dentist, and looks at this point.
pub var focus = anchor

// The part of a tick that the frames so far have left over.
var ticks_due = 0.0

pub fn advance(seconds: F64) {
  @ticks_due += seconds * F64(ticks_per_second)
  while @ticks_due >= 1.0 {
    @ticks_due -= 1.0
    _ = @descent.tick(button.is_held)
  }

  @focus = @focus.mix(@descent.dentist.position(), 1.0 - (-4.0 * seconds).exp())
}
