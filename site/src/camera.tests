test "a wide screen shows the whole groove, and a phone follows the dentist across it" {
  focus = vec2(100.0, 500.0)
  expect close_shot(vec2(1600.0, 820.0), focus) == Shot { center: vec2(0.0, 570.0), zoom: 1.0 }
  expect close_shot(vec2(370.0, 700.0), focus) == Shot { center: vec2(100.0, 570.0), zoom: 0.5 }
}

test "the camera stops just below the gum" {
  expect close_shot(vec2(1600.0, 820.0), vec2(0.0, 2480.0)).center.y == 2310.0
}

test "a zoom starts on the wide shot, and ends on the close one" {
  screen = each(vec2(1280.0, 800.0), vec2(390.0, 800.0))
  (wide, close) = (wide_shot(screen), close_shot(screen, vec2(50.0, 900.0)))
  expect (between(wide, close, 0.0).center - wide.center).length() < 0.001
  expect between(wide, close, 1.0) == close
}

test "a phone keeps a dentist who's up on a cusp in the picture" {
  (screen, dentist) = (vec2(390.0, 800.0), vec2(600.0, -10.0))
  shot = close_shot(screen, dentist)
  expect (dentist.x - shot.center.x) * shot.zoom < screen.x / 2.0
}
