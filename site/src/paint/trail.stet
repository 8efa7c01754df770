// Paints the forecast as a dotted line, with a ring around whatever it would touch.
import browser
import ../rules/forecast { Forecast }
import ../rules/molar { Molar }
import ./shapes { Pen, path_through, placed, stroke, stroke_path }

const cleaning_color = "#5dffd9"
const hurting_color = "#ff2450"

pub fn paint(pen: Pen, forecast: Forecast, molar: Molar, opacity: F64, seconds: F64) {
  color = if forecast.hurts() {
    hurting_color
  } else if forecast.cleans() {
    cleaning_color
  } else {
    "white"
  }

  path = path_through(forecast.path)
  pen.save()
  pen.global_alpha = opacity
  pen.set_line_dash([0.0, 16.0])
  stroke_path(pen, path, 8.5, "rgb(51 32 58 / 0.45)")
  stroke_path(pen, path, 6.0, color)

  pen.set_line_dash([12.0, 11.0])
  for event in forecast.events {
    (spot, ring_color) = match event {
      :cleaned(cleaning) => (molar.cavities[cleaning.cavity], cleaning_color)
      :flinched(sore) => (sore, hurting_color)
    }

    placed(
      pen,
      spot.at,
      seconds,
      1.0,
      () => stroke(pen, "M0-44 a44 44 0 1 0 .1 0", 4.0, ring_color),
    )
  }

  pen.restore()
}
