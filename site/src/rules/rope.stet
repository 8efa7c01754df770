// A rope on a tooth. The physics can only propose where its end should go, and this file decides.
import ./geometry { Point, Segment, are_apart }
import ./route { Route, unwraps_in_reverse }
import ./tooth { Tooth }

// Lengths are in grains.
pub type Rope {
  pub readonly tooth: Frozen<Tooth>,
  pub readonly route: Route,
  pub readonly paid_out: Size,
  pub readonly full_length: Size,
}
  // The rope never cuts through the tooth.
  claim is_clear(@route, @tooth)
  // Its stretched sections never total more than the length paid out, and that's limited.
  claim @route.sections().sum(section => section.length()) <= @paid_out <= @full_length
  claim every method { @follows(old self) }

// How a rope may change in one step. It stays tied where it was on the same tooth, and it
// unwraps from ridges in the reverse order that it wrapped.
pub spec fn Rope.follows(self, earlier: Rope) -> Bool {
  @tooth == earlier.tooth
    and @route.anchor == earlier.route.anchor
    and @full_length == earlier.full_length
    and unwraps_in_reverse(earlier.route.wraps, @route.wraps, @route.end)
    and hops_nothing(earlier.route, @route, @tooth)
}

// The old route, the way that its end went and the new route make a loop, which doesn't circle any
// solid part. The loop touches no enamel, so one corner of a part stands for all of it.
spec fn hops_nothing(before: Route, after: Route, tooth: Tooth) -> Bool {
  path = Segment { from: before.end, to: after.end }
  before == after
    or (tooth.is_clear_of(path) and every outline in tooth.outlines {
      if outline.first() is some(corner) {
        before.passes(corner) + path.passes(corner) == after.passes(corner)
      }
    })
}

spec fn is_clear(route: Route, tooth: Tooth) -> Bool {
  tooth.is_clear_of(route.free_section())
    and every wrap in route.wraps { tooth.is_clear_of(wrap.section()) }
}

// A rope that's too short says by how much, and which point its end would have been swinging from.
pub type Answer = moved | too_short(shortfall: Size, pivot: Point) | blocked

// A straight rope with no slack. It's none if the tooth is in the way, or the rope won't reach.
pub fn Rope.hang(take tooth: Tooth, anchor: Point, end: Point, full_length: Size) -> Rope? {
  claim if result is some(rope) {
    rope.tooth.value == tooth and rope.full_length == full_length
  }

  claim if result is some(rope) { rope.route == Route(anchor, end) }

  route = Route(anchor, end)
  if route.length() > full_length or not tooth.is_clear_of(route.free_section()) { return none }
  Rope { tooth: Frozen.of(tooth), route, paid_out: route.length(), full_length }
}

// The rope as it's drawn. It's in one piece, and all of it keeps the rules.
pub fn Rope.sections(self) -> List<Segment> {
  claim result.first()?.from == @route.anchor and result.last()?.to == @route.end
  claim every i in 1..result.size { result[i - 1].to == result[i].from }
  claim every section in result {
    every edge in @tooth.edges { are_apart(section, edge) }
  }

  claim result.sum(section => section.length()) <= @paid_out

  @route.sections()
}

pub fn Rope.spare(self) -> Size { @full_length - @paid_out }
pub fn Rope.slack(self) -> Size { @paid_out - @route.length() }

pub fn Rope.pay_out(edit self, length: Size) {
  claim @paid_out == min(old @paid_out + length, @full_length)
  claim @route == old @route

  @paid_out += min(length, @spare())
}

// Only slack can be wound in. To draw the end up, first move it to where it leaves some.
pub fn Rope.wind_in(edit self, length: Size) {
  claim @paid_out == max(old @paid_out - length, @route.length())
  claim @route == old @route

  @paid_out -= min(length, @slack())
}

pub fn Rope.move_end(edit self, target: Point, least_slack: Size = 0) -> Answer {
  claim if result == :moved { @route.end == target } else { identical(self, old self) }
  claim if result == :moved { @slack() >= least_slack }
  claim @paid_out == old @paid_out

  var route = @route
  route.drag_to(target, @tooth.ridges)
  needed = route.length() + least_slack
  if needed > @paid_out { return :too_short(needed - @paid_out, route.pivot()) }
  if not @would_be_clear(route) or @would_hop(route) { return :blocked }
  @route = route
  :moved
}

// A wrap that the rope already has is known to be clear, and most moves change none of them.
fn Rope.would_be_clear(self, route: Route) -> Bool {
  claim result == is_clear(route, @tooth)

  for i, wrap in route.wraps {
    if @route.wraps.get(i) != wrap and not @tooth.is_clear_of(wrap.section()) { return false }
  }

  @tooth.is_clear_of(route.free_section())
}

// Two routes can each be clear, and yet lie on opposite sides of a bump. Most moves change no wrap,
// and then only the free sections can differ.
fn Rope.would_hop(self, route: Route) -> Bool {
  path = Segment { from: @route.end, to: route.end }
  has_same_wraps = route.wraps == @route.wraps
  for outline in @tooth.outlines {
    corner = outline.first() else continue
    gained = if has_same_wraps {
      route.free_section().passes(corner) - @route.free_section().passes(corner)
    } else {
      route.passes(corner) - @route.passes(corner)
    }

    if gained != path.passes(corner) { return true }
  }

  not @tooth.is_clear_of(path)
}
