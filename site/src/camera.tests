test "a wide screen shows the whole groove, and a phone follows the dentist across it" {
  focus = vec2(100.0, 500.0)
  expect close_shot(vec2(1600.0, 820.0), focus) == Shot { center: vec2(0.0, 570.0), zoom: 1.0 }
  expect close_shot(vec2(310.0, 700.0), focus) == Shot { center: vec2(100.0, 570.0), zoom: 0.5 }
}

test "the camera stops just below the gum" {
  expect close_shot(vec2(1600.0, 820.0), vec2(0.0, 2480.0)).center.y == 2310.0
}
