import ./blocks { at, block }
import ./tooth { Tooth }

const posts = Tooth([block(0.0, 100.0, 40.0, 140.0), block(100.0, 200.0, 140.0, 240.0)])

// A rope that hangs to the left of both posts, and is then dragged through each stop.
fn dragged_through(stops: [Point]) -> Route {
  var route = Route(at(-20.0, 0.0), at(-20.0, 180.0))
  for stop in stops { route.drag_to(stop, posts.ridges) }
  route
}

fn corners(route: Route) -> List<Point> { route.wraps.map(wrap => wrap.ridge.corner) }

test "a rope that meets nothing stays straight" {
  route = dragged_through([at(-110.0, 120.0)])
  expect route.wraps.is_empty() and route.length() == 15_000
}

test "a rope that's too short to reach a ridge swings past it" {
  expect dragged_through([at(-20.0, 80.0), at(200.0, 80.0)]).wraps.is_empty()
}

test "a rope wraps corner after corner, and lets go of them in reverse" {
  around = [at(80.0, 180.0), at(80.0, 60.0), at(10.0, 60.0)]
  wrapped = [at(0.0, 140.0), at(40.0, 140.0), at(40.0, 100.0)]
  expect corners(dragged_through(around)) == wrapped

  var route = dragged_through(around)
  route.drag_to(at(80.0, 60.0), posts.ridges)
  expect corners(route) == wrapped[..2]
  route.drag_to(at(80.0, 180.0), posts.ridges)
  expect corners(route) == wrapped[..1]
  route.drag_to(at(-20.0, 180.0), posts.ridges)
  expect route.wraps.is_empty()
}

test "a rope can weave one way around one post, and the other way around the next" {
  route = dragged_through([at(200.0, 180.0), at(200.0, 300.0), at(60.0, 300.0)])
  expect corners(route) == [at(0.0, 140.0), at(140.0, 200.0), at(140.0, 240.0)]
}

// These posts stand in rows, so many of their ridges line up exactly.
const orchard = Tooth(List.filled_by(9, i => {
  (left, top) = (F64(i % 3) * 100.0 + 30.0, F64(i / 3) * 100.0 + 30.0)
  block(left, top, left + 40.0, top + 40.0)
}))

// A walk follows the lanes between the posts.
type Lane = Int where 0 <= it <= 3
type Leg = across(Lane) | down(Lane)

fn expect_taut_and_clear(route: Route) {
  sections = route.sections()
  expect sections.all(section => orchard.is_clear_of(section))
  for i, wrap in route.wraps { expect not wrap.is_undone_by(sections[i + 1].to) }
}

test "any walk among the posts keeps the rope clear, and walking back undoes it" (legs: List<Leg>) {
  var route = Route(at(100.0, -50.0), at(100.0, 0.0))
  var history = List<Route>()
  for leg in legs {
    history.push(route)
    stop = match leg {
      :across(lane) => Point { ..route.end, x: lane * 10_000 }
      :down(lane) => Point { ..route.end, y: lane * 10_000 }
    }

    route.drag_to(stop, orchard.ridges)
    expect_taut_and_clear(route)
  }

  for earlier in reverse history {
    route.drag_to(earlier.end, orchard.ridges)
    expect route == earlier
  }
}
