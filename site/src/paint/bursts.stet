// Paints the foam of a cleaning and the yelp of a flinch. Each picture depends only on its age.
import browser
import vectors { vec2 }
import ../rules/descent { Event }
import ../rules/geometry { Vector }
import ../rules/molar { Molar, groove_half_width }
import ../rules/tooth { Surface }
import ./shapes { Pen, disc, heading, ink, placed, sparkle }
import ./spots { paint_germ }

pub const burst_seconds = 1.2

// Pieces that fly out at multiples of this angle never line up.
const golden_angle = 2.39996

pub data Burst { event: Event, age: F64 = 0.0 }

pub fn paint(pen: Pen, burst: Burst, molar: Molar) {
  progress = min(burst.age / burst_seconds, 1.0)
  pen.save()
  pen.global_alpha = min((1.0 - progress) * 4.0, 1.0)
  match burst.event {
    :cleaned(cleaning) => {
      cavity = molar.cavities[cleaning.cavity]
      paint_foam(pen, cavity, progress)
      flight = cavity.outward * (240.0 * progress) + vec2(0.0, 420.0 * progress * progress)
      placed(pen, cavity.at + flight, progress * 14.0, 1.0, () => paint_germ(pen, 1.0))
      paint_word(pen, "+{cleaning.points()}", cavity, progress, "#7ff0d8")
    }
    :flinched(spot) => {
      for piece in 0..12 {
        sparkle(pen, scattered(spot, piece, progress), 18.0 * (1.0 - progress), "#ffd84a")
      }

      paint_word(pen, "OW!", spot, progress, "#ff6b88")
    }
  }

  pen.restore()
}

// How far a burst jolts the picture, in pixels.
pub fn Burst.jolt(self) -> Vector {
  if @event is not :flinched(_) { return vec2(0.0, 0.0) }
  vec2((@age * 47.0).sin(), (@age * 38.0).cos()) * (22.0 * (-5.0 * @age).exp())
}

fn scattered(from: Surface, piece: Int, progress: F64) -> Vector {
  spread = 1.0 - (1.0 - progress).powi(4)
  distance = 30.0 + F64(piece * 37 % 80)
  from.at + (from.outward * 30.0 + heading(F64(piece) * golden_angle) * distance) * spread
}

fn paint_foam(pen: Pen, cavity: Surface, progress: F64) {
  for piece in 0..22 {
    at = scattered(cavity, piece, progress)
    radius = F64(7 + piece * 5 % 11) * (1.0 - progress)
    disc(pen, at.x, at.y, radius, "#9fe8f5")
    disc(pen, at.x - radius * 0.12, at.y - radius * 0.12, radius * 0.78, "white")
  }
}

fn paint_word(pen: Pen, word: Str, from: Surface, progress: F64, color: Str) {
  // The word goes behind and above the spot, where the dentist won't cover it.
  behind = from.at - from.outward * 50.0 - vec2(0.0, 55.0 * from.outward.x.abs() + 15.0)
  at = vec2(behind.x.clamp(-groove_half_width, groove_half_width), behind.y - progress * 40.0)
  placed(pen, at, -0.08, min(0.4 + progress * 8.0, 1.0), () => {
    pen.font = "900 40px ui-rounded, system-ui, sans-serif"
    pen.text_align = :center
    pen.text_baseline = :middle
    pen.line_width = 8
    pen.stroke_style = ink
    pen.stroke_text(word, 0, 0)
    pen.fill_style = color
    pen.fill_text(word, 0, 0)
  })
}
