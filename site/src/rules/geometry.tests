fn segment(x1: Coordinate, y1: Coordinate, x2: Coordinate, y2: Coordinate) -> Segment {
  Segment { from: Point { x: x1, y: y1 }, to: Point { x: x2, y: y2 } }
}

expect segment(1, 1, 4, 5).length() == 5
expect segment(0, 0, 1, 1).length() == 2
expect segment(7, 7, 7, 7).length() == 0

expect Point.nearest(vec2(1.234, -0.996)) == Point { x: 123, y: -100 }
expect Point { x: 250, y: -50 }.position() == vec2(2.5, -0.5)

test "a segment that points right turns clockwise to face down" {
  expect segment(0, 0, 5, 0).side_of(Point { x: 2, y: 1 }) > 0
}

test "segments that cross, touch or overlap aren't apart" {
  expect not are_apart(segment(0, 0, 4, 4), segment(0, 4, 4, 0))
  expect not are_apart(segment(0, 0, 4, 4), segment(2, 2, 4, 0))
  expect not are_apart(segment(0, 0, 4, 4), segment(3, 3, 6, 6))
  expect are_apart(segment(0, 0, 4, 4), segment(5, 5, 6, 6))
  expect are_apart(segment(0, 0, 4, 4), segment(3, 2, 4, 0))
}

type Small = Int where -3 <= it <= 3

test "a triangle's sides pass a point once in all if it's inside, and otherwise cancel out" (
  corners: [(Small, Small); 3],
) {
  sides = List.filled_by(3, i => {
    (from, to) = (corners[i], corners[(i + 1) % 3])
    segment(from.0, from.1, to.0, to.1)
  })

  origin = Point { x: 0, y: 0 }
  turns = sides.map(side => side.side_of(origin).sign())
  if turns.has(0) { return }
  expect sides.sum(side => side.passes(origin)) == turns.sum() / 3
}
