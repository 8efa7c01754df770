// The shape of a rope that's gone slack. It's only for the picture, and moves nothing.
import ./geometry { Point, Segment, are_apart, to_centimeters }
import ./rope { Rope }

const pieces = 10

// Less slack than this, in centimeters, is only rounding.
const least_slack = 0.5
const deepest_sag = 45.0

// The rope's sections, with the last one bowed by the slack if the tooth leaves room for that.
pub fn sagging_sections(rope: Rope) -> List<Segment> {
  // The picture joins up the sections' ends, so it would fill any gap with rope that's unchecked.
  claim result.first()?.from == rope.route.anchor and result.last()?.to == rope.route.end
  claim every i in 1..result.size { result[i - 1].to == result[i].from }
  claim every section in result {
    every edge in rope.tooth.edges { are_apart(section, edge) }
  }

  // It goes the same way around each solid part as the taut rope does.
  claim every outline in rope.tooth.outlines {
    if outline.first() is some(corner) { passes(result, corner) == passes(rope.sections(), corner) }
  }

  sections = rope.sections()
  slack = to_centimeters(rope.slack())
  if slack < least_slack { return sections }
  bow = bowed(rope.route.free_section(), slack)
  for piece in bow {
    if not rope.tooth.is_clear_of(piece) { return sections }
  }

  sagging = sections[..sections.size - 1] + bow
  for outline in rope.tooth.outlines {
    corner = outline.first() else continue
    if passes(sagging, corner) != passes(sections, corner) { return sections }
  }

  sagging
}

fn passes(sections: [Segment], point: Point) -> Int {
  sections.sum(section => section.passes(point))
}

// A shallow parabola is longer than its chord by 8/3 of its depth squared over that chord.
fn bowed(section: Segment, slack: F64) -> List<Segment> {
  chord = section.to.position() - section.from.position()
  depth = min((slack * chord.length() * 3.0 / 8.0).sqrt(), deepest_sag)
  sideways = chord.perpendicular().normalize_or_zero()
  droop = sideways * depth.copysign(sideways.y)
  points = List.filled_by(pieces + 1, i => {
    if i == 0 { return section.from }
    if i == pieces { return section.to }
    share = F64(i) / F64(pieces)
    Point.nearest(section.from.position() + chord * share + droop * (4.0 * share * (1.0 - share)))
  })

  List.filled_by(pieces, i => Segment { from: points[i], to: points[i + 1] })
}
