import test_tabs { BrowserTab, TestColor, css, wait }
import vectors { vec2 }
import ./player { canvas, descend, open_game, perfect_presses, play }
import ./rules/blocks { is_inside }
import ./rules/descent { Descent }
import ./rules/patients { Regular }

with test_tabs

const germ_green = TestColor { r: 154, g: 214, b: 48, a: 255 }
const filling_mint = TestColor { r: 127, g: 240, b: 216, a: 255 }
const forecast_green = TestColor { r: 93, g: 255, b: 217, a: 255 }
const rope_yellow = TestColor { r: 255, g: 182, b: 39, a: 255 }
const sore_red = TestColor { r: 255, g: 61, b: 99, a: 255 }
const x_ray_green = TestColor { r: 196, g: 240, b: 80, a: 255 }

// In this window a pixel is a centimeter, and the groove's middle is 600 from the left.
fn open_life_size(patient: Regular = :bramble) -> BrowserTab {
  tab = open_game()
  tab.click(css(".patients b", text: patient.title))
  descend(tab)
  tab.resize(1200, 820)
  tab
}

// The camera moves up and down, so this looks along a column.
fn column_has(tab: BrowserTab, x: F64, color: TestColor) -> Bool {
  for y in 200..640 {
    if tab.color_at(canvas, 600.0 + x, F64(y)) == color { return true }
  }

  false
}

test "the enamel that's painted is the enamel that the rope is checked against" {
  set_time_limit(120s)
  patient = each(Regular.all)
  tab = open_life_size(patient: patient)
  wait(1s)
  descent = Descent(patient.plan())
  (tooth, spots) = (descent.dentist.rope.tooth, descent.molar.cavities + descent.molar.tender_spots)
  var solid_in_groove = 0
  for x in -390..400 by 40 {
    for y in 240..=600 by 60 {
      // The enamel is shaded at its edges, and stained around each spot.
      point = vec2(F64(x), F64(y))
      if tooth.surface_near(point, 25.0) is not none { continue }
      if spots.any(spot => (spot.at - point).length() < 85.0) { continue }

      // While the dentist hangs at the top, the cusps are about 210 from the top of the window.
      color = tab.color_at(canvas, 600.0 + point.x, 210.0 + point.y)
      is_painted = color.r >= 240 and color.g >= 228
      expect is_painted == is_inside(tooth, point)
      if is_painted { solid_in_groove += 1 }
    }
  }

  expect solid_in_groove > 0
}

test "a germ gives way to a filling where it's cleaned, and goes from the X-ray" {
  set_time_limit(120s)
  tab = open_life_size()
  wait(2400ms)

  // Old Bramble's first two cavities are at (-134, 378) and (-108, 537).
  expect column_has(tab, -128.0, germ_green) and not column_has(tab, -144.0, filling_mint)
  expect tab.color_at(canvas, 1103.0, 623.0) == x_ray_green
  play(tab, [(0, 20)])
  expect column_has(tab, -144.0, filling_mint) and not column_has(tab, -100.0, filling_mint)
  expect tab.color_at(canvas, 1103.0, 623.0) != x_ray_green
  expect tab.color_at(canvas, 1104.0, 630.0) == x_ray_green
}

test "the forecast rings the cavity ahead, and the rope is painted around the ledge's tip" {
  set_time_limit(120s)
  tab = open_life_size()
  play(tab, perfect_presses[..1])
  wait(1300ms)
  tab.key_down("space")
  wait(700ms)
  expect column_has(tab, -108.0 - 44.0, forecast_green)
  tab.key_up("space")
  wait(500ms)

  // The anchor is at 0 and the dentist is now well to its left, but the tip is at 40.
  expect column_has(tab, 35.0, rope_yellow) and not column_has(tab, 50.0, rope_yellow)
}

test "in a small window, the gauges don't hide the tender spot that the dentist is swinging at" {
  set_time_limit(120s)
  tab = open_life_size(patient: :granite)
  tab.resize(800, 600)
  play(tab, [(7, 18)])
  wait(1400ms)

  // The spot is on the left wall, about level with the foot of the gauges.
  gauges = tab.bounding_box(css(".gauges"))
  beside = List.filled_by(40, i => gauges.x + gauges.width + F64(i) * 2.0)
  expect beside.any(x => tab.color_at(canvas, x, 272.0) == sore_red)
}

test "the gauges take no more of the screen than the camera's tests allow for" {
  set_time_limit(120s)
  tab = open_life_size()
  for (width, height) in [(568, 320), (640, 600), (1280, 800)] {
    tab.resize(width, height)
    gauges = tab.bounding_box(css(".gauges"))
    expect gauges.x + gauges.width <= 168.0
  }

  // On an upright screen they lie along the top, far above the dentist.
  for (width, height) in [(320, 568), (600, 600)] {
    tab.resize(width, height)
    gauges = tab.bounding_box(css(".gauges"))
    expect gauges.y + gauges.height <= 80.0
  }
}
