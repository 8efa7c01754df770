test "a wide screen shows the whole groove, and a phone follows the dentist across it" {
  focus = vec2(100.0, 500.0)
  expect close_shot(vec2(1600.0, 820.0), focus, focus)
    == Shot { center: vec2(0.0, 570.0), zoom: 1.0 }
  expect close_shot(vec2(370.0, 700.0), focus, focus)
    == Shot { center: vec2(100.0, 570.0), zoom: 0.5 }
}

test "the camera stops just below the gum" {
  focus = vec2(0.0, 2480.0)
  expect close_shot(vec2(1600.0, 820.0), focus, focus).center.y == 2310.0
}

test "a zoom starts on the wide shot, and ends on the close one" {
  screen = each(vec2(1280.0, 800.0), vec2(390.0, 800.0))
  focus = vec2(50.0, 900.0)
  (wide, close) = (wide_shot(screen), close_shot(screen, focus, focus))
  expect (between(wide, close, 0.0).center - wide.center).length() < 0.001
  expect between(wide, close, 1.0) == close
}

test "a phone keeps a dentist who's up on a cusp in the picture" {
  (screen, dentist) = (vec2(390.0, 800.0), vec2(600.0, -10.0))
  shot = close_shot(screen, dentist, dentist)
  expect (dentist.x - shot.center.x) * shot.zoom < screen.x / 2.0
}

type Width = Int where 320 <= it <= 2600
type Height = Int where 300 <= it <= 1600

// A descent ends at 680 cm from the groove's middle, and the camera may be anywhere behind.
type Across = Int where -690 <= it <= 690

// Whether something this far across the world is on the screen, and not behind the gauges.
fn is_in_sight(x: F64, shot: Shot, screen: Vector) -> Bool {
  gauges_edge = if screen.x > screen.y { 168.0 } else { 0.0 }
  gauges_edge <= screen.x / 2.0 + (x - shot.center.x) * shot.zoom <= screen.x
}

test "on any screen, the dentist is in sight however far the camera trails" (
  width: Width,
  height: Height,
  across: Across,
  trailing: Across,
) {
  (screen, dentist) = (vec2(F64(width), F64(height)), vec2(F64(across), 0.0))
  shot = close_shot(screen, vec2(F64(trailing), 0.0), dentist)
  for side in [-30.0, 30.0] { expect is_in_sight(dentist.x + side, shot, screen) }
}

test "on any screen, the groove is in sight for a meter and a half on each side of the dentist" (
  width: Width,
  height: Height,
  across: Across,
) {
  (screen, dentist) = (vec2(F64(width), F64(height)), vec2(F64(across), 0.0))
  shot = close_shot(screen, dentist, dentist)
  for x in across - 150..=across + 150 by 10 {
    if x.abs() <= 450 { expect is_in_sight(F64(x), shot, screen) }
  }
}
