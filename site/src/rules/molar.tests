const sample = carve(Plan {
  rope_meters: 10,
  ledges: [Ledge { side: :right, depth: 600.0, reach: 300.0 }],
  bumps: [Bump { x: -100.0, y: 1000.0, radius: 50.0 }],
  cavities: [vec2(-100.0, 1090.0), vec2(260.0, 660.0)],
})

test "a ledge reaches out from its own wall only" {
  tip = sample.tooth.surface_near(vec2(50.0, 610.0), 100.0) else panic("there's no ledge")
  expect tip.at.x.is_near(100.0, 5.0)
  expect sample.tooth.surface_near(vec2(-150.0, 610.0), 200.0) is none
}

test "a cavity is moved onto the nearest enamel, and faces away from it" {
  expect sample.cavities[0] == Surface { at: vec2(-100.0, 1050.0), outward: vec2(0.0, 1.0) }
  expect sample.cavities[1].outward.y > 0.8
}

test "every outline runs clockwise, so that its ridges are outside it" {
  origin = Point { x: 0, y: 0 }
  for outline in sample.tooth.outlines {
    expect Tooth([outline]).edges.sum(edge => edge.side_of(origin)) > 0
  }
}
