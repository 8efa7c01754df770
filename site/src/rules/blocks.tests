// Plain shapes for the tests to build teeth from, and plain ways to look at them. They're measured
// in centimeters.
import vectors { vec2 }
import ./geometry { Point, Segment, Vector }
import ./molar { Plan }
import ./tooth { Outline, Tooth }

pub fn at(x: F64, y: F64) -> Point { Point.nearest(vec2(x, y)) }

pub fn block(left: F64, top: F64, right: F64, bottom: F64) -> Outline {
  [at(left, top), at(right, top), at(right, bottom), at(left, bottom)]
}

// A plan with no spot for the dentist to touch. A tooth with no cavity would be spotless
// at once, so this has one that's out of reach.
pub fn with_nothing_in_reach(plan: Plan) -> Plan {
  Plan { ..plan, cavities: [vec2(1200.0, 2800.0)], tender_spots: [] }
}

// This counts crossings in floats, so it shares nothing with the rope's own check.
pub fn is_inside(tooth: Tooth, point: Vector) -> Bool {
  crossings = tooth.edges.count(edge => {
    (a, b) = (edge.from.position(), edge.to.position())
    (a.y > point.y) != (b.y > point.y)
      and point.x < a.x + (point.y - a.y) / (b.y - a.y) * (b.x - a.x)
  })

  crossings % 2 == 1
}

// The angle that a line of sight from a point turns through, as it follows a rope from end to end.
// A rope that hopped over the point would change this by a whole turn.
pub fn angle_around(point: Vector, sections: [Segment]) -> F64 {
  sections.sum(section => {
    (from, to) = (section.from.position() - point, section.to.position() - point)
    from.cross(to).atan2(from.dot(to))
  })
}
