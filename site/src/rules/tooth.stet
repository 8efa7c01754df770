// The solid parts of a tooth, which the rope bends around and the dentist bounces off.
import vectors { vec2 }
import ./geometry { Coordinate, Point, Segment, Vector, are_apart }

// The rope's middle lies this many centimeters off the enamel, which is half of its thickness.
pub const rope_radius = 1.5

// The corners of one solid part, in clockwise order.
pub type Outline = List<Point>

// A place where a rope can bend. There's one just outside each corner that sticks out.
pub data Ridge { at: Point, corner: Point }

pub type Tooth {
  pub readonly outlines: List<Outline>,
  pub readonly edges: List<Segment>,
  pub readonly ridges: List<Ridge>,
}
  // The edges, which a rope is checked against, are just the sides of the outlines that are drawn.
  claim @edges == @outlines.flat_map(sides_of)

spec fn sides_of(outline: [Point]) -> [Segment] {
  range_list(0, outline.size)
    .map(i => Segment { from: outline[i], to: outline[(i + 1) % outline.size] })
}

// A place on the enamel, and the direction that leads straight away from it.
pub data Surface { at: Vector, outward: Vector }

pub fn Tooth.new(take outlines: List<Outline>) -> Tooth {
  claim result.outlines == outlines

  var edges = List<Segment>(), ridges = List<Ridge>()
  for outline in outlines {
    for i, corner in outline {
      arriving = Segment { from: outline[(i - 1).floor_mod(outline.size)], to: corner }
      leaving = Segment { from: corner, to: outline[(i + 1) % outline.size] }
      edges.push(leaving)
      if arriving.side_of(leaving.to) > 0 { ridges.push(ridge_between(arriving, leaving)) }
    }
  }

  Tooth { outlines, edges, ridges }
}

// A ridge is one rope's radius outside both edges.
fn ridge_between(arriving: Segment, leaving: Segment) -> Ridge {
  (first, second) = (outward_from(arriving), outward_from(leaving))
  offset = (first + second) * (rope_radius / (1.0 + first.dot(second)))
  Ridge { at: Point.nearest(leaving.from.position() + offset), corner: leaving.from }
}

fn outward_from(edge: Segment) -> Vector {
  direction = (edge.to.position() - edge.from.position()).normalize_or_zero()
  vec2(direction.y, -direction.x)
}

pub fn Tooth.is_clear_of(self, section: Segment) -> Bool {
  claim result == every edge in @edges { are_apart(section, edge) }

  (top, bottom) = (min(section.from.y, section.to.y), max(section.from.y, section.to.y))
  for edge in @edges {
    if is_level_with(edge, top, bottom) and not are_apart(section, edge) { return false }
  }

  true
}

// The enamel that's nearest to a position, if there's any within reach.
pub fn Tooth.surface_near(self, position: Vector, reach: F64) -> Surface? {
  (low, high) = (Point.nearest(position - reach), Point.nearest(position + reach))
  var nearest: Surface? = none
  var least_distance = reach
  for edge in @edges {
    if not is_level_with(edge, low.y, high.y) { continue }
    at = closest_on(edge, position)
    distance = (position - at).length()
    if distance < least_distance {
      least_distance = distance
      is_outside = (position - at).dot(outward_from(edge)) > 0.0
      outward = if is_outside { (position - at) / distance } else { outward_from(edge) }
      nearest = Surface { at, outward }
    }
  }

  nearest
}

// Most edges are wholly above or below a given stretch of the groove, and this skips them quickly.
fn is_level_with(edge: Segment, top: Coordinate, bottom: Coordinate) -> Bool {
  (edge.from.y >= top or edge.to.y >= top) and (edge.from.y <= bottom or edge.to.y <= bottom)
}

fn closest_on(edge: Segment, position: Vector) -> Vector {
  start = edge.from.position()
  span = edge.to.position() - start
  start + span * ((position - start).dot(span) / span.length_squared()).clamp(0.0, 1.0)
}
