import ./blocks { at, block }

const square = Tooth([block(0.0, 0.0, 100.0, 100.0)])

test "a ridge lies just outside each corner" {
  expect square.ridges.map(ridge => ridge.at)
    == [at(-1.5, -1.5), at(101.5, -1.5), at(101.5, 101.5), at(-1.5, 101.5)]
}

test "a hollow has no ridge" {
  notched = Tooth([[at(0.0, 0.0), at(50.0, 30.0), at(100.0, 0.0), at(50.0, 100.0)]])
  expect notched.edges.size == 4 and notched.ridges.size == 3
}

test "a section is clear unless it crosses or touches an edge" {
  expect square.is_clear_of(Segment { from: at(-1.0, -50.0), to: at(-1.0, 150.0) })
  expect not square.is_clear_of(Segment { from: at(-10.0, 10.0), to: at(10.0, -10.0) })
  for outside in [at(50.0, -9.0), at(109.0, 50.0), at(50.0, 109.0), at(-9.0, 50.0)] {
    expect not square.is_clear_of(Segment { from: outside, to: at(50.0, 50.0) })
  }
}

test "the nearest enamel is found only within reach" {
  expect square.surface_near(vec2(25.0, 108.0), 10.0)
    == Surface { at: vec2(25.0, 100.0), outward: vec2(0.0, 1.0) }
  expect square.surface_near(vec2(103.0, -4.0), 10.0)?.at == vec2(100.0, 0.0)
  expect square.surface_near(vec2(25.0, 111.0), 10.0) is none
}

test "the way out leads outward even from inside the tooth" {
  expect square.surface_near(vec2(25.0, 95.0), 10.0)?.outward == vec2(0.0, 1.0)
}
