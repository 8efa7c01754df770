// The way that a rope lies, and how it wraps and unwraps as its end is dragged about.
import ./geometry { Point, Segment }
import ./tooth { Ridge }

// A stretched section of rope, and the ridge that it ends by bending around.
pub data Wrap { from: Point, ridge: Ridge }

pub fn Wrap.section(self) -> Segment { Segment { from: @from, to: @ridge.at } }

// Whether a rope that led on to this point would bend away from the ridge, and so come off it.
pub fn Wrap.is_undone_by(self, point: Point) -> Bool {
  // It's undone once the point is across the rope's line from the tooth, and not before.
  spec point_side = @section().side_of(point)
  spec tooth_side = @section().side_of(@ridge.corner)
  claim if tooth_side > 0 { result == (point_side < 0) }
  claim if tooth_side < 0 { result == (point_side > 0) }

  @section().side_of(point).sign() == -@section().side_of(@ridge.corner).sign()
}

// The wraps are in the order that they were made.
pub type Route {
  pub readonly anchor: Point,
  pub readonly wraps: List<Wrap>,
  pub readonly end: Point,
}
  // The rope is in one piece.
  claim every i, wrap in @wraps {
    wrap.from == if i == 0 { @anchor } else { @wraps[i - 1].ridge.at }
  }

pub fn Route.new(anchor: Point, end: Point) -> Route { Route { anchor, wraps: [], end } }

// The point that the end swings from.
pub fn Route.pivot(self) -> Point { @wraps.last()?.ridge.at else @anchor }

pub fn Route.free_section(self) -> Segment { Segment { from: @pivot(), to: @end } }

// All of the rope, from the anchor to the end.
pub fn Route.sections(self) -> List<Segment> {
  claim result.first()?.from == @anchor and result.last()?.to == @end
  claim every i in 1..result.size { result[i - 1].to == result[i].from }

  @wraps.map(wrap => wrap.section()) + [@free_section()]
}

pub fn Route.length(self) -> Int { @sections().sum(section => section.length()) }

// Two routes between the same ends go the same way around a point if they agree on this.
pub fn Route.passes(self, point: Point) -> Int {
  @wraps.sum(wrap => wrap.section().passes(point)) + @free_section().passes(point)
}

// Drags the end in a straight line. That turns the rope in just one direction, so it has finished
// unwrapping by the time that it catches on anything new.
pub fn Route.drag_to(edit self, target: Point, ridges: [Ridge]) {
  claim @end == target and @anchor == old @anchor
  claim unwraps_in_reverse(old @wraps, @wraps, target)

  var sweep = Sweep { heading: @free_section(), path: Segment { from: @end, to: target } }
  while @wraps.last() is some(latest) and latest.is_undone_by(target) {
    // Another ridge may catch the rope before it has straightened out at this one.
    if sweep.first_catch(@pivot(), ridges) is some(next)
        and not latest.is_undone_by(next.ridge.at) {
      break
    }

    sweep.heading = latest.section()
    _ = @wraps.pop()
  }

  while sweep.first_catch(@pivot(), ridges) is some(wrap) {
    sweep.heading = wrap.section()
    @wraps.push(wrap)
  }

  @end = target
}

// The oldest wraps are kept as they were. All of those after them came off, because the rope's new
// end had undone them, and none of those is among the wraps that follow.
pub spec fn unwraps_in_reverse(before: [Wrap], after: [Wrap], end: Point) -> Bool {
  before == after
    or any kept in 0..=min(before.size, after.size) { keeps_oldest(before, after, end, kept) }
}

spec fn keeps_oldest(before: [Wrap], after: [Wrap], end: Point, kept: Int) -> Bool {
  before[..kept] == after[..kept]
    and every wrap in before[kept..] { wrap.is_undone_by(end) and not after[kept..].has(wrap) }
}

// What's left of a drag. The free section lies along `heading`, and its end is following `path`.
data Sweep { heading: Segment, path: Segment }

// This is 1 if the rope is turning clockwise, -1 if counterclockwise, and 0 if it isn't turning.
fn Sweep.turn(self, pivot: Point) -> Int { @path.side_of(pivot).sign() }

// The wrap at the ridge that the free section meets first, if it meets any.
fn Sweep.first_catch(self, pivot: Point, ridges: [Ridge]) -> Wrap? {
  claim if result is some(wrap) { wrap.from == pivot and not wrap.is_undone_by(@path.to) }

  turn = @turn(pivot)
  if turn == 0 { return none }
  var first: Wrap? = none
  for ridge in ridges {
    wrap = Wrap { from: pivot, ridge }
    if not @catches(wrap, turn) { continue }
    if first is some(other) and is_met_before(other, wrap, turn) { continue }
    first = wrap
  }

  first
}

// A ridge catches the rope if it's in the triangle that's swept, and has the tooth behind it.
fn Sweep.catches(self, wrap: Wrap, turn: Int) -> Bool {
  @heading.side_of(wrap.ridge.at).sign() != -turn
    and wrap.section().side_of(@path.to).sign() == turn
    and @path.side_of(wrap.ridge.at).sign() == turn
    and wrap.section().side_of(wrap.ridge.corner).sign() == turn
}

// Of two ridges that line up with the pivot, the nearer one is wrapped first.
fn is_met_before(a: Wrap, b: Wrap, turn: Int) -> Bool {
  side = a.section().side_of(b.ridge.at).sign()
  if side == 0 { a.section().length() < b.section().length() } else { side == turn }
}
