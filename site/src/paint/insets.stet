// Paints the two small pictures in the bottom corners: the giant's face, and an X-ray of the molar.
// Each is about 100 units wide, and stands on the origin.
import browser
import vectors { vec2 }
import ../rules/descent { Descent }
import ./costumes { Costume }
import ./giant { Mood }
import ./shapes { Pen, disc, fill, ink, path_through, placed, stroke, stroke_path }

const porthole = "M0-100 a50 50 0 1 0 .1 0Z"
const film = "M-40 0 q-10 0-10-10 v-122 q0-10 10-10 h80 q10 0 10 10 v122 q0 10-10 10Z"

// The crown's inside and the two roots, in centimeters.
const dentin = """
  M-700 60 Q0 420 700 60 L1270 2200 Q1240 3500 800 4050 Q560 4100 500 3600 Q400 2950 0 2950
  Q-400 2950-500 3600 Q-560 4100-800 4050 Q-1240 3500-1270 2200Z
  """

pub fn paint_portrait(pen: Pen, costume: Costume, mood: Mood, seconds: F64) {
  pen.save()
  pen.clip(Path2D(porthole))
  placed(pen, vec2(0.0, -22.0), 0.0, 0.0033, () => {
    giant.paint_face(pen, costume, mood, seconds)
    giant.paint_mouth(pen, seconds)
    fill(pen, "M-1250 2600 L-1650 500 Q-1400-300 0 200 Q1400-300 1650 500 L1250 2600Z", "white")
    giant.paint_gum(pen)
  })

  pen.restore()
  stroke(pen, porthole, 2.5, ink)
}

pub fn paint_x_ray(pen: Pen, descent: Descent, enamel: Path2D) {
  fill(pen, film, "#10233f")
  stroke(pen, film, 1.5, "#5d7fa8")
  placed(pen, vec2(0.0, -128.0), 0.0, 0.028, () => {
    fill(pen, dentin, "#27486f")
    pen.fill_style = "#6d9cc7"
    pen.fill(enamel)
    rope = descent.dentist.rope
    bends = rope.sections().map(section => section.from.position())
    stroke_path(pen, path_through(bends + [descent.dentist.position()]), 26.0, "#ffb627")
    for spot in descent.molar.tender_spots { disc(pen, spot.at.x, spot.at.y, 55.0, "#ff3d63") }
    for number, cavity in descent.molar.cavities {
      if not descent.scorecard.is_clean(number) {
        disc(pen, cavity.at.x, cavity.at.y, 75.0, "#c4f050")
      }
    }

    disc(pen, descent.dentist.position().x, descent.dentist.position().y, 75.0, "white")
  })
}
