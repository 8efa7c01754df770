// Paints the dentist and the rope.
import browser
import vectors { vec2 }
import ../rules/dentist { Dentist }
import ../rules/descent { anchor, brush_reach }
import ../rules/tooth { Surface }
import ../rules/rope { Rope }
import ../rules/sag { sagging_sections }
import ./shapes {
  Pen, disc, fill, glow, heading, ink, oval, path_through, placed, stroke, stroke_path,
}

const rope_color = "#ffb627"
const scrubs = "#19b8a6"
const skin = "#c98a5e"

pub fn paint_toothpick(pen: Pen) {
  placed(pen, anchor, 0.0, 1.0, () => {
    shape = "M-900 3 L-760 -12 H760 L900 3 L760 14 H-760Z"
    fill(pen, shape, "#e2b271")
    stroke(pen, "M-700 -3 H-220 M-120 6 H330 M420 -2 H720", 2.0, "#b9853f")
    stroke(pen, shape, 2.5, ink)
    knot = "M-6 -13 V15 M0 -14 V16 M6 -13 V15"
    stroke(pen, knot, 7.5, ink)
    stroke(pen, knot, 4.0, rope_color)
  })
}

pub fn paint_rope(pen: Pen, rope: Rope) {
  bends = sagging_sections(rope).map(section => section.to.position())
  path = path_through([rope.route.anchor.position()] + bends)
  stroke_path(pen, path, 5.0, ink)
  stroke_path(pen, path, 3.0, rope_color)
}

pub fn paint_lamplight(pen: Pen, dentist: Dentist) {
  glow(pen, dentist.position(), 190.0, "255 244 200", 0.42)
}

pub fn paint_dentist(pen: Pen, dentist: Dentist, cavities: [Surface], seconds: F64) {
  // The body hangs in line with the rope, but never quite upside down.
  lean = -dentist.outward().x * 0.9
  facing = if dentist.velocity.x < -4.0 { -1.0 } else { 1.0 }

  // The brush scrubs at any cavity that's close, and is otherwise carried like a lance.
  offsets = cavities.map(cavity => (cavity.at - dentist.position()).rotate(heading(-lean)))
  brush_angle = match offsets.first_where(offset => offset.length() < brush_reach * 1.5) {
    some(offset) => offset.y.atan2(offset.x * facing) + (seconds * 40.0).sin() * 0.2
    none => (seconds * 3.0).sin() * 0.12 - 0.35
  }

  placed(pen, dentist.position(), lean, 1.0, () => {
    pen.scale(facing, 1)
    kick = if dentist.hold == :running { (seconds * 24.0).sin() * 4.0 } else { 0.0 }
    paint_legs(pen, min(dentist.velocity.x.abs() / 40.0, 9.0), kick)
    paint_coat(pen)
    paint_head(pen)
    placed(pen, vec2(7.0, 4.0), brush_angle, 1.0, () => paint_brush(pen))
  })
}

fn paint_legs(pen: Pen, trail: F64, kick: F64) {
  for (hip, foot) in [(-3.0, -4.0 - trail + kick), (4.0, 5.0 - trail - kick)] {
    leg = "M{hip} 11 Q{hip + 2.0} 17 {foot} 22"
    stroke(pen, leg, 8.0, ink)
    stroke(pen, leg, 5.0, scrubs)
    oval(pen, foot + 1.5, 24.0, 4.8, 2.8, ink)
  }
}

fn paint_coat(pen: Pen) {
  coat = "M-7 -5 H7 L10 14 Q0 17 -10 14Z"
  fill(pen, coat, "white")
  stroke(pen, "M-8 7 H8", 3.0, rope_color)
  stroke(pen, coat, 1.7, ink)
}

fn paint_head(pen: Pen) {
  disc(pen, 0.0, -13.0, 12.2, ink)
  disc(pen, 0.0, -13.0, 10.5, skin)
  fill(pen, "M-10.4 -13 A10.5 10.5 0 0 1 9.5 -17.5 Q-2 -19 -10.4 -13Z", scrubs)
  fill(pen, "M-4 -10 H10 A10.5 10.5 0 0 1 -3 -3Z", "#c9f3ff")
  disc(pen, 1.5, -13.3, 1.5, ink)
  disc(pen, 7.0, -13.3, 1.5, ink)
  disc(pen, 6.0, -22.0, 5.0, ink)
  disc(pen, 6.0, -22.0, 3.5, "#fff7c2")
}

fn paint_brush(pen: Pen) {
  bristles = "M25 -2 V-12 H41 V-2Z"
  fill(pen, bristles, "white")
  stroke(pen, "{bristles} M30.3 -2 V-8 M35.6 -2 V-8", 1.4, ink)
  stroke(pen, "M26 -14 q4 -4 7 -1 t7 -2", 4.5, "#7ff0d8")
  stroke(pen, "M-8 0 H41", 7.0, ink)
  stroke(pen, "M-8 0 H41", 4.0, "#3d8bff")
  disc(pen, 2.0, 0.0, 4.6, ink)
  disc(pen, 2.0, 0.0, 3.2, skin)
}
