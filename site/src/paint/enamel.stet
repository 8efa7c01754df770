// Paints the molar: the floor of its groove, and the solid enamel that stands out from that.
import browser
import vectors { vec2 }
import ../rules/molar { gum_depth }
import ../rules/tooth { Tooth }
import ./shapes { Pen, fill, ink, path_through, placed, stroke, stroke_path }

const floor_shape = "M-700 20 Q-330 40 -150 190 Q0 300 150 190 Q330 40 700 20 V2700 H-700Z"

pub fn outline_path(tooth: Tooth) -> Path2D {
  whole = Path2D()
  for outline in tooth.outlines {
    part = path_through(outline.map(corner => corner.position()))
    part.close_path()
    whole.add_path(part)
  }

  whole
}

pub fn paint_groove(pen: Pen, outline: Path2D) {
  shade = pen.create_linear_gradient(0, 0, 0, gum_depth)
  shade.add_color_stop(0, "#d9bfa9")
  shade.add_color_stop(0.35, "#b8979a")
  shade.add_color_stop(1, "#8d6c8a")
  pen.fill_style = shade
  pen.fill(Path2D(floor_shape))

  // Real enamel has growth lines like these, and here they give a sense of speed.
  var lines = ""
  for row in 3..25 {
    lines.add("M-480 {row * 100 + row * row * 7 % 40 - 40} q480 110 960 0")
  }

  stroke(pen, lines, 3.0, "rgb(255 245 235 / 0.13)")
  placed(pen, vec2(6.0, 30.0), 0.0, 1.0, () => {
    pen.fill_style = "rgb(70 30 70 / 0.26)"
    pen.fill(outline)
  })
}

// The enamel is filled in shadow, and lighter copies that are shifted up make it look rounded.
pub fn paint_solid(pen: Pen, outline: Path2D) {
  pen.fill_style = "#e3cfba"
  pen.fill(outline)
  pen.save()
  pen.clip(outline)
  for color in ["#f4e8d4", "#fffaf0"] {
    pen.translate(-3, -11)
    pen.fill_style = color
    pen.fill(outline)
  }

  pen.restore()
  paint_gloss(pen)
  stroke_path(pen, outline, 2.5, ink)
}

fn paint_gloss(pen: Pen) {
  shade = "rgb(214 188 160 / 0.3)"
  fill(pen, "M-1030 190 Q-1110 900 -960 1500 Q-1010 800 -1030 190Z", shade)
  fill(pen, "M1030 190 Q1110 900 960 1500 Q1010 800 1030 190Z", shade)
  fill(pen, "M1540 300 Q1760 1000 1230 2300 H1020 Q1560 1300 1540 300Z", shade)
  fill(pen, "M-600 160 Q-720 1300 -580 2440 Q-640 1300 -600 160Z", shade)
  fill(pen, "M600 160 Q720 1300 580 2440 Q640 1300 600 160Z", shade)
}
