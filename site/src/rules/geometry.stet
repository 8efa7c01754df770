// Exact geometry, on a grid that's fine enough to look smooth. The rope's rules are stated in these
// whole numbers, so that rounding can't bend them. The y axis points down.
import vectors { Vec2, vec2 }

// Motion and drawing use floats, and measure in centimeters.
pub type Vector = Vec2<F64>

pub const grains_per_centimeter = 100
pub const grains_per_meter = 100 * grains_per_centimeter

// This is a kilometer, which is far beyond any tooth, and small enough that no product overflows.
const grid_limit = 10_000_000

pub type Coordinate = Int where -grid_limit <= it <= grid_limit

// A place on the grid, in grains.
pub data Point { x: Coordinate, y: Coordinate }
pub data Segment { from: Point, to: Point }

pub fn Point.nearest(position: Vector) -> Point {
  Point { x: to_grains(position.x), y: to_grains(position.y) }
}

pub fn Point.position(self) -> Vector { vec2(to_centimeters(@x), to_centimeters(@y)) }

fn to_grains(centimeters: F64) -> Coordinate {
  grains = (centimeters * F64(grains_per_centimeter)).round()
  grains.to_int(low: -grid_limit, high: grid_limit) else panic("a position is off the grid")
}

pub fn to_centimeters(grains: Int) -> F64 { F64(grains) / F64(grains_per_centimeter) }

// The length in grains. It's rounded up, so that a sum of lengths is never less than the truth.
pub fn Segment.length(self) -> Int {
  spec square = (@to.x - @from.x) * (@to.x - @from.x) + (@to.y - @from.y) * (@to.y - @from.y)
  claim result >= 0 and result * result >= square
  claim result == 0 or (result - 1) * (result - 1) < square

  (across, down) = (@to.x - @from.x, @to.y - @from.y)
  squared = across * across + down * down
  root = squared.isqrt()
  if root * root == squared { root } else { root + 1 }
}

// This is positive if the segment would turn clockwise to face the point, and zero if they line up.
pub fn Segment.side_of(self, point: Point) -> Int {
  (@to.x - @from.x) * (point.y - @from.y) - (@to.y - @from.y) * (point.x - @from.x)
}

// This is 1 if the segment passes the point on its right going down, -1 going up, and otherwise 0.
// Around a closed loop, these add up to the number of times that it circles the point.
pub fn Segment.passes(self, point: Point) -> Int {
  if @from.y <= point.y < @to.y and @side_of(point) > 0 { return 1 }
  if @to.y <= point.y < @from.y and @side_of(point) < 0 { return -1 }
  0
}

// Whether two segments have no point in common. Touching counts as meeting.
pub fn are_apart(a: Segment, b: Segment) -> Bool {
  is_above(a, b)
    or is_above(b, a)
    or is_left_of(a, b)
    or is_left_of(b, a)
    or is_to_one_side(a, b)
    or is_to_one_side(b, a)
}

fn is_above(a: Segment, b: Segment) -> Bool { max(a.from.y, a.to.y) < min(b.from.y, b.to.y) }
fn is_left_of(a: Segment, b: Segment) -> Bool { max(a.from.x, a.to.x) < min(b.from.x, b.to.x) }

fn is_to_one_side(segment: Segment, line: Segment) -> Bool {
  (first, second) = (line.side_of(segment.from), line.side_of(segment.to))
  (first > 0 and second > 0) or (first < 0 and second < 0)
}

// A coordinate that's `part / whole` of the way from one value to another, multiplied by `whole`.
spec fn along(from: Int, to: Int, part: Int, whole: Int) -> Int {
  from * (whole - part) + to * part
}

spec fn meet_at(a: Segment, b: Segment, i: Int, j: Int, whole: Int) -> Bool {
  along(a.from.x, a.to.x, i, whole) == along(b.from.x, b.to.x, j, whole)
    and along(a.from.y, a.to.y, i, whole) == along(b.from.y, b.to.y, j, whole)
}

// `are_apart` means what it says: no point along one segment is a point along the other.
pub proof fn apart_segments_never_meet(a: Segment, b: Segment, i: Int, j: Int, whole: Int) {
  require are_apart(a, b) and whole > 0 and 0 <= i <= whole and 0 <= j <= whole
  claim not meet_at(a, b, i, j, whole)

  // Each point stays within its own segment's box, which settles it if the boxes are apart.
  lies_between(a.from.x, a.to.x, i, whole)
  lies_between(a.from.y, a.to.y, i, whole)
  lies_between(b.from.x, b.to.x, j, whole)
  lies_between(b.from.y, b.to.y, j, whole)
  if is_to_one_side(a, b) { stays_off_the_line(a, b, i, j, whole) }
  if is_to_one_side(b, a) { stays_off_the_line(b, a, j, i, whole) }
}

proof fn lies_between(from: Int, to: Int, part: Int, whole: Int) {
  require 0 <= part <= whole
  claim min(from, to) * whole <= along(from, to, part, whole) <= max(from, to) * whole
}

proof fn stays_off_the_line(a: Segment, b: Segment, i: Int, j: Int, whole: Int) {
  require is_to_one_side(a, b) and whole > 0 and 0 <= i <= whole
  claim not meet_at(a, b, i, j, whole)

  // A point's side changes steadily along `a`, and would be zero where it met `b`.
  gap_x = along(a.from.x, a.to.x, i, whole) - along(b.from.x, b.to.x, j, whole)
  gap_y = along(a.from.y, a.to.y, i, whole) - along(b.from.y, b.to.y, j, whole)
  prove along(b.side_of(a.from), b.side_of(a.to), i, whole)
    == (b.to.x - b.from.x) * gap_y - (b.to.y - b.from.y) * gap_x
}
