// Paints the giant's face around the molar. Shapes are in meters.
import browser
import vectors { vec2 }
import ./costumes { Costume, Piece }
import ./shapes { Pen, disc, fill, glow, ink, oval, placed, stroke }

pub type Mood = anxious | wincing | delighted

const head =
  "M0-208 C90-208 128-150 128-70 C140 40 90 96 0 96 C-90 96-140 40-128-70 C-128-150-90-208 0-208Z"

const shoulders = "M-260 900 L-215 190 Q-200 70-70 40 H70 Q200 70 215 190 L260 900Z"
const bib = "M-96 40 L-124 230 Q0 256 124 230 L96 40Z"
const mouth = "M0-56 C50-60 88-46 88-12 C88 30 50 42 0 42 C-50 42-88 30-88-12 C-88-46-50-60 0-56Z"
const other_tooth = "M-12 28 Q-18 7-13.5 2 Q-9-2 0 2.5 Q9-2 13.5 2 Q18 7 12 28Z"

const gum = """
  M-90 8 Q-64 30-48 17 Q-33 32-16 21 Q-11 25-6 25 H6 Q11 25 16 21 Q33 32 48 17 Q64 30 90 8
  V50 H-90Z
  """

pub fn paint_face(pen: Pen, costume: Costume, mood: Mood, seconds: F64) {
  in_meters(pen, () => {
    disc(pen, 0.0, 0.0, 3000.0, costume.sky)
    glow(pen, vec2(0.0, -60.0), 340.0, "255 240 210", 0.4)
    outlined(pen, shoulders, costume.coat)
    outlined(pen, bib, "#c9f3ff")
    for piece in costume.behind { paint_piece(pen, piece) }
    outlined(pen, "M-130-122 a22 30 0 1 0 .1 0Z M130-122 a22 30 0 1 0 .1 0Z", costume.skin)
    outlined(pen, head, costume.skin)
    both_sides(pen, () => oval(pen, 82.0, -80.0, 24.0, 15.0, "rgb(255 80 100 / 0.28)"))
    if costume.beard is some(beard) { paint_beard(pen, beard) }
    both_sides(pen, () => paint_eye(pen, mood, seconds))
    outlined(pen, "M-13-112 C-48-78-26-66 0-66 C26-66 48-78 13-112", costume.skin)
    oval(pen, -6.0, -90.0, 8.0, 5.0, "rgb(255 255 255 / 0.35)")
    for piece in costume.on_top { paint_piece(pen, piece) }
    both_sides(pen, () => {
      stroke(pen, brow_shape(mood), 15.0, ink)
      stroke(pen, brow_shape(mood), 10.5, costume.brows)
    })

    stroke(pen, mouth, 19.0, ink)
    stroke(pen, mouth, 14.5, "#c9506c")
  })
}

fn paint_beard(pen: Pen, beard: Piece) {
  paint_piece(pen, beard)
  tufts = "M114-30 q10 14 2 30 M104 30 q4 16-8 28 M66 62 q2 14-10 24 M22 72 q5 14-3 28"
  both_sides(pen, () => stroke(pen, tufts, 2.5, "rgb(51 32 58 / 0.25)"))
}

table brow_shape(mood: Mood) -> Str {
  :anxious   => "M24-158 Q46-148 72-144"
  :wincing   => "M22-140 Q46-146 72-154"
  :delighted => "M24-150 Q48-164 72-148"
}

fn paint_eye(pen: Pen, mood: Mood, seconds: F64) {
  is_blinking = seconds.floor_mod(4.3) > 4.15
  match mood {
    :wincing => stroke(pen, "M64-130 L30-118 L66-108", 5.0, ink)
    :delighted => stroke(pen, "M27-113 Q46-140 66-113", 5.0, ink)
    :anxious if is_blinking => stroke(pen, "M26-118 Q46-106 67-118", 3.5, ink)
    :anxious => {
      outlined(pen, "M46-138 a22 19 0 1 0 .1 0Z", "white")
      disc(pen, 39.0, -112.0, 9.0, ink)
      disc(pen, 41.5, -115.0, 2.8, "white")
    }
  }
}

// All that's behind the molar: the throat, the tongue and the other teeth.
pub fn paint_mouth(pen: Pen, seconds: F64) {
  inside_mouth(pen, () => {
    fill(pen, mouth, "#4d1535")
    oval(pen, 0.0, -14.0, 44.0, 26.0, "#2f0c26")
    sway = (seconds * 1.7).sin() * 1.5
    fill(pen, "M-9-42 Q-3-28 {sway - 5.5}-17 a5.6 5.6 0 1 0 11 0 Q3-28 9-42Z", "#b03e63")
    oval(pen, 0.0, 28.0, 72.0, 22.0, "#a53760")
    for x in [-62.0, -33.0, 33.0, 62.0] {
      paint_other_tooth(pen, x, 3.0 - x * x / 600.0, -x / 300.0)
    }

    pen.scale(1, -1)
    for x in [-70.0, -43.0, -14.5, 14.5, 43.0, 70.0] {
      paint_other_tooth(pen, x, 37.0 - x * x / 520.0, -x / 260.0)
    }
  })
}

fn paint_other_tooth(pen: Pen, x: F64, y: F64, tilt: F64) {
  placed(pen, vec2(x, y), tilt, 0.92, () => {
    fill(pen, other_tooth, "#e6d5bd")
    stroke(pen, other_tooth, 0.3, ink)
  })
}

// The gum goes in front of the molar, to cover its base.
pub fn paint_gum(pen: Pen) {
  inside_mouth(pen, () => {
    fill(pen, gum, "#f0809a")
    stroke(pen, gum, 0.12, "#b8456b")
  })
}

fn in_meters(pen: Pen, draw: fn()) { placed(pen, vec2(0.0, 0.0), 0.0, 100.0, draw) }

fn inside_mouth(pen: Pen, draw: fn()) {
  in_meters(pen, () => {
    pen.clip(Path2D(mouth))
    draw()
  })
}

fn both_sides(pen: Pen, draw: fn()) {
  for _ in 0..2 {
    draw()
    pen.scale(-1, 1)
  }
}

fn paint_piece(pen: Pen, piece: Piece) { outlined(pen, piece.shape, piece.color) }

fn outlined(pen: Pen, shape: Str, color: Str) {
  fill(pen, shape, color)
  stroke(pen, shape, 2.2, ink)
}
