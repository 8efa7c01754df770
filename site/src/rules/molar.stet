// Carves a molar from a short plan. Every molar has a groove down its face, from the cusps to the
// gum, and the plan says what's in the groove. Its middle is at x = 0, and the cusps are at y = 0.
import math { tau }
import vectors { vec2 }
import ./geometry { Point, Vector }
import ./tooth { Outline, Surface, Tooth }

pub const gum_depth = 2500.0
pub const groove_half_width = 400.0

const corners_per_bump = 24
const smoothing_rounds = 4
const shortest_edge_to_split = 14.0

// A plan only has to put a spot roughly, and it's moved to the nearest enamel.
const farthest_spot = 120.0

pub type Side = left | right

// The x of a place that's this far out from the groove's wall on this side.
pub fn Side.x_from_wall(self, distance: F64) -> F64 {
  x = distance - groove_half_width
  if self == :left { x } else { -x }
}

// An overhang, whose tip is `reach` from its wall. Its top slopes, so that nobody is stranded on
// it.
pub data Ledge { side: Side, depth: F64, reach: F64 }
pub data Bump { x: F64, y: F64, radius: F64 }

pub data Plan {
  rope_meters: u8,
  ledges: List<Ledge> = [],
  bumps: List<Bump> = [],
  cavities: List<Vector> = [],
  tender_spots: List<Vector> = [],
}

pub data Molar { tooth: Tooth, cavities: List<Surface>, tender_spots: List<Surface> }

pub fn carve(plan: Plan) -> Molar {
  left = half(plan.ledges.filter(ledge => ledge.side == :left))
  right = mirrored(half(plan.ledges.filter(ledge => ledge.side == :right)))
  tooth = Tooth([left, right] + plan.bumps.map(bump_outline))
  Molar {
    cavities: plan.cavities.map(near => spot_on(tooth, near)),
    tender_spots: plan.tender_spots.map(near => spot_on(tooth, near)),
    tooth,
  }
}

fn spot_on(tooth: Tooth, near: Vector) -> Surface {
  tooth.surface_near(near, farthest_spot) else panic("a spot is too far from the enamel")
}

// The left half of the crown, from beneath the gum, up its side and over two cusps to the groove.
const crown: List<Vector> = [
  vec2(-groove_half_width - 30.0, gum_depth),
  vec2(-groove_half_width - 30.0, gum_depth + 300.0),
  vec2(-1200.0, gum_depth + 300.0),
  vec2(-1280.0, 2200.0),
  vec2(-1620.0, 1400.0),
  vec2(-1680.0, 500.0),
  vec2(-1480.0, 20.0),
  vec2(-1220.0, 0.0),
  vec2(-1030.0, 230.0),
  vec2(-840.0, 0.0),
  vec2(-540.0, 0.0),
  vec2(-groove_half_width - 20.0, 170.0),
]

fn half(ledges: [Ledge]) -> Outline {
  var corners = crown + ledges.flat_map(ledge_corners)
  for _ in 0..smoothing_rounds { corners = with_corners_cut(corners) }
  corners.map(Point.nearest)
}

// Down the slope, around the tip, and back into the hollow that's beneath it.
fn ledge_corners(ledge: Ledge) -> List<Vector> {
  (wall, tip) = (-groove_half_width, ledge.reach - groove_half_width)
  [
    vec2(wall - 20.0, ledge.depth - ledge.reach * 0.6 - 50.0),
    vec2(tip - 20.0, ledge.depth - 50.0),
    vec2(tip + 15.0, ledge.depth + 20.0),
    vec2(tip - 55.0, ledge.depth + 45.0),
    vec2(wall + ledge.reach * 0.3, ledge.depth - 30.0),
    vec2(wall - 50.0, ledge.depth + 50.0),
    vec2(wall - 50.0, ledge.depth + 150.0),
  ]
}

// This is Chaikin's way to round off a polygon, except that short edges gain no more corners.
fn with_corners_cut(corners: [Vector]) -> List<Vector> {
  var rounded = List<Vector>()
  for i, corner in corners {
    next = corners[(i + 1) % corners.size]
    if (next - corner).length() < shortest_edge_to_split {
      rounded.push(corner.mix(next, 0.5))
    } else {
      rounded.extend([corner.mix(next, 0.25), corner.mix(next, 0.75)])
    }
  }

  rounded
}

// The order is reversed too, to keep it clockwise.
fn mirrored(outline: Outline) -> Outline {
  outline.reversed().map(corner => Point { ..corner, x: -corner.x })
}

fn bump_outline(bump: Bump) -> Outline {
  List.filled_by(corners_per_bump, i => {
    angle = tau * F64(i) / F64(corners_per_bump)
    Point.nearest(vec2(bump.x, bump.y) + vec2(angle.cos(), angle.sin()) * bump.radius)
  })
}
