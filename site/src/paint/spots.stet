// Paints the cavities and the tender spots.
import browser
import vectors { vec2 }
import ../rules/descent { Descent, tender_radius }
import ../rules/tooth { Surface }
import ./shapes { Pen, disc, fill, glow, ink, oval, placed, sparkle, stroke }

// A germ hides in its hole until the dentist's lamp is this many centimeters away.
const lamp_range = 460.0

pub fn paint(pen: Pen, descent: Descent, enamel: Path2D, seconds: F64) {
  paint_stains(pen, descent, enamel)
  for number, cavity in descent.molar.cavities {
    distance = (cavity.at - descent.dentist.position()).length()
    boldness = ((lamp_range - distance) / 80.0).clamp(0.0, 1.0)

    // Each cavity keeps its own time, so that they don't all wobble together.
    phase = seconds + F64(number) * 1.3
    if descent.scorecard.is_clean(number) {
      standing_on(pen, cavity, () => paint_filling(pen, phase))
    } else {
      standing_on(pen, cavity, () => paint_hole(pen, phase))
      paint_lurking_germ(pen, cavity, boldness, phase)
    }
  }

  for spot in descent.molar.tender_spots { standing_on(pen, spot, () => paint_sore(pen, seconds)) }
}

// Draws with the origin on the surface, and with "up" leading away from it.
fn standing_on(pen: Pen, surface: Surface, draw: fn()) {
  placed(pen, surface.at, surface.outward.x.atan2(-surface.outward.y), 1.0, draw)
}

fn paint_stains(pen: Pen, descent: Descent, enamel: Path2D) {
  pen.save()
  pen.clip(enamel)
  for number, cavity in descent.molar.cavities {
    if not descent.scorecard.is_clean(number) { glow(pen, cavity.at, 74.0, "140 96 20", 0.85) }
  }

  nerves =
    "M0 0 L-4 30 L3 44 L0 60 M-4 30 L-18 46 M0 0 L30 24 L50 28 M30 24 L34 42 M0 0 L-34 18 L-50 34"
  for spot in descent.molar.tender_spots {
    glow(pen, spot.at, 84.0, "255 70 100", 0.6)
    standing_on(pen, spot, () => stroke(pen, nerves, 2.2, "#ee4a6a"))
  }

  pen.restore()
}

fn paint_hole(pen: Pen, phase: F64) {
  for x in [-24.0, 2.0, 25.0] {
    rise = (phase * 0.5 + x * 0.013).floor_mod(1.0)
    whiff = "M{x} {-14.0 - rise * 30.0} q-6-6 0-12 t0-12"
    stroke(pen, whiff, 3.0, "rgb(196 240 80 / {rise * (1.0 - rise) * 3.0})")
  }

  fill(pen, "M-28 0 Q0-7 28 0 L24 13 L14 16 L8 25 L-6 21 L-17 22 L-21 11Z", "#3b2113")
}

fn paint_lurking_germ(pen: Pen, cavity: Surface, boldness: F64, phase: F64) {
  at = cavity.at + cavity.outward * (boldness * (20.0 + (phase * 4.0).sin() * 2.0) - 9.0)
  wobble = (phase * 2.6).sin() * 0.16
  placed(pen, at, wobble, 0.6 + boldness * 0.45, () => paint_germ(pen, boldness))
}

// In the dark, only a germ's eyes show.
pub fn paint_germ(pen: Pen, light: F64) {
  body = "M-15 11 L-21 3 L-16-2 L-20-12 L-11-13 L-8-22 L0-17 L8-22 L11-13 L20-12 L16-2 L21 3 L15 11 Q0 22-15 11Z"
  fill(pen, body, "rgb(154 214 48 / {light})")
  stroke(pen, body, 2.0, "rgb(51 32 58 / {light})")
  for x in [-7.0, 7.0] {
    disc(pen, x, -3.0, 5.5, "white")
    disc(pen, x * 0.85, -2.5, 2.6, ink)
  }

  stroke(pen, "M-12-11 L-3-7 M12-11 L3-7 M-6 7 Q0 12 6 7", 2.0, ink)
}

fn paint_filling(pen: Pen, phase: F64) {
  filling = "M-27 0 Q0-6 27 0 Q24 22 0 22 Q-24 22-27 0Z"
  fill(pen, filling, "#7ff0d8")
  stroke(pen, filling, 2.0, "#0f8f83")
  sparkle(pen, vec2(13.0, -1.0), 11.0 + (phase * 3.0).sin() * 4.0, "white")
}

fn paint_sore(pen: Pen, seconds: F64) {
  throb = (seconds * 1.2).floor_mod(1.0)
  disc(pen, 0.0, 0.0, tender_radius + throb * 22.0, "rgb(255 50 90 / {(1.0 - throb) * 0.4})")
  disc(pen, 0.0, 0.0, tender_radius, "#8f1038")
  disc(pen, 0.0, 0.0, tender_radius - 2.5, "#ff3d63")
  fill(pen, "M3-16 L-10 3 H-1 L-3 16 L10-3 H1Z", "#ffe9a8")
}
