import ./molar { Bump }
import ./patients { Regular }

// The first swing passes just over this bump, and nothing ever comes near the far cavity.
const near_bump = Bump { x: 0.0, y: 172.0, radius: 12.0 }
const bump_top = vec2(0.0, 150.0)
const far_cavity = vec2(-400.0, 2000.0)

fn start(cavities: List<Vector> = [], tender_spots: List<Vector> = []) -> Descent {
  Descent(Plan { rope_meters: 40, bumps: [near_bump], cavities, tender_spots })
}

fn Descent.play(edit self, seconds: Int, is_holding: Bool = false) -> List<Event> {
  var events = List<Event>()
  for _ in 0..seconds * ticks_per_second { events.append(@tick(is_holding)) }
  events
}

test "swinging past a cavity again and again scores it once" {
  var descent = start(cavities: [far_cavity, bump_top])
  events = descent.play(10)
  expect events is [:cleaned(Cleaning { cavity: 1, .. })]
  expect descent.scorecard.score == 100 and descent.ending is none
}

test "cleaning the last cavity ends the descent" {
  var descent = start(cavities: [bump_top])
  _ = descent.play(1)
  expect descent.ending == :spotless
}

test "the brush doesn't reach through a bump" {
  var descent = start(cavities: [vec2(0.0, 200.0)])
  var nearest = 1000.0
  for _ in 0..ticks_per_second {
    expect descent.tick(false).is_empty()
    nearest = min(nearest, (descent.dentist.position() - descent.molar.cavities[0].at).length())
  }

  expect nearest < brush_reach
}

test "a tender spot isn't touched through a bump" {
  small_bump = Bump { x: 0.0, y: 165.0, radius: 11.5 }
  var descent = Descent(Plan {
    rope_meters: 40,
    bumps: [small_bump],
    cavities: [far_cavity],
    tender_spots: [vec2(0.0, 200.0)],
  })

  var nearest = 1000.0
  for _ in 0..ticks_per_second {
    expect descent.tick(false).is_empty()
    nearest = min(nearest, (descent.dentist.position() - descent.molar.tender_spots[0].at).length())
  }

  expect nearest < tender_radius + body_radius
}

test "a tender spot makes the giant flinch once, and the rope slips" {
  var descent = start(cavities: [far_cavity], tender_spots: [bump_top])
  while descent.tick(false).is_empty() {}
  expect descent.dentist.velocity == vec2(0.0, -380.0)
  expect descent.tick(false).is_empty() and descent.dentist.hold == :running
  expect descent.scorecard.flinches == 1
}

test "the third flinch ends the descent" {
  var descent = start(cavities: [far_cavity], tender_spots: [bump_top])
  descent.scorecard.flinch()
  descent.scorecard.flinch()
  while descent.tick(false).is_empty() { expect descent.ending is none }
  expect descent.ending == :spat_out
}

test "when the rope runs out, there are four seconds for a last swing" {
  var descent = Descent(Plan { rope_meters: 3, cavities: [far_cavity] })
  while descent.dentist.rope.spare() > 0 { _ = descent.tick(true) }

  // The tick in which it ran out is the first of those.
  for _ in 2..4 * ticks_per_second { _ = descent.tick(false) }
  expect descent.ending is none
  _ = descent.tick(false)
  expect descent.ending == :out_of_rope
}

test "reaching the gum ends the descent" {
  var descent = Descent(Plan { rope_meters: 40, cavities: [far_cavity] })
  _ = descent.play(10, is_holding: true)
  expect descent.ending == :landed and descent.dentist.position().y < gum_depth
}

test "a dentist who's flung over a cusp isn't left stranded there" {
  var descent = Descent(Plan { rope_meters: 40, cavities: [far_cavity] })
  descent.dentist.throw(vec2(each(-800.0, 800.0), -750.0))
  _ = descent.play(10, is_holding: true)
  expect descent.ending == :overboard and 680.0 < descent.dentist.position().x.abs() < 690.0
}

// Where a dentist would be who sat in the middle of each edge that faces upward.
fn seats(molar: Molar) -> List<Vector> {
  molar.tooth.edges.filter(edge => edge.to.x > edge.from.x).map(edge => {
    (from, to) = (edge.from.position(), edge.to.position())
    along = (to - from).normalize_or_zero()
    from.mix(to, 0.5) + vec2(along.y, -along.x) * body_radius
  })
}

// Whether a dentist who's at rest here is still here after holding the button for ten seconds.
fn is_stranded_at(seat: Vector, take descent: Descent) -> Bool {
  (end, above) = (Point.nearest(seat), Point.nearest(seat - vec2(0.0, 5.0)))
  rope = Rope.hang(descent.molar.tooth, above, end, 100_000) else panic("no room")
  descent.dentist = Dentist(rope, vec2(0.0, 0.0))
  for _ in 0..10 * ticks_per_second {
    _ = descent.tick(true)
    if descent.ending is not none or descent.dentist.position().y > seat.y + 20.0 { return false }
  }

  true
}

pub fn expect_no_stranding(plan: Plan) {
  descent = Descent(plan)
  places = seats(descent.molar)
  expect places.size > 200
  expect places.filter(seat => is_stranded_at(seat, descent)) == []
}

test "wherever the dentist comes to rest, holding the button leads on down or ends the descent" {
  set_time_limit(120s)
  expect_no_stranding(each(Regular.all).plan())
}

// Plays a tick with the first cavity and a tender spot put these many centimeters to the dentist's
// right, so that a test can choose just when each is touched.
fn Descent.tick_beside(edit self, cavity: F64 = 300.0, tender_spot: F64 = 300.0) -> List<Event> {
  var ahead = copy self
  _ = ahead.tick(false)
  position = ahead.dentist.position()
  var molar = @molar.value
  molar.cavities[0] = Surface { at: position + vec2(cavity, 0.0), outward: vec2(-1.0, 0.0) }
  molar.tender_spots = [Surface { at: position + vec2(tender_spot, 0.0), outward: vec2(-1.0, 0.0) }]
  real = replace(edit @molar, Frozen.of(molar))
  events = @tick(false)
  @molar = real
  events
}

// A groove with nothing in it but one cavity, which is out of reach.
fn start_empty() -> Descent { Descent(Plan { rope_meters: 40, cavities: [far_cavity] }) }

test "the brush reaches 66 cm, and a tender spot is touched from 42" {
  var descent = start_empty()
  expect descent.tick_beside(cavity: 66.1, tender_spot: 42.1).is_empty()
  expect descent.tick_beside(tender_spot: 41.9) is [:flinched(_)]
  expect descent.tick_beside(cavity: 65.9) is [:cleaned(_)]
}

test "a flinch lets the rope slip until half a second after it" {
  var descent = start_empty()
  _ = descent.tick_beside(tender_spot: 0.0)
  paid_out = descent.dentist.rope.paid_out
  for _ in 1..60 {
    expect descent.tick(false).is_empty() and descent.dentist.hold == :running
  }

  _ = descent.tick(false)
  expect descent.dentist.hold != :running and descent.dentist.rope.paid_out > paid_out + 10_000
}

test "the giant is numb for two seconds after each flinch, and then feels it again" {
  var descent = start_empty(), flinch_ticks = List<Int>()
  for _ in 0..600 {
    if descent.tick_beside(tender_spot: 0.0) is [:flinched(_)] { flinch_ticks.push(descent.ticks) }
  }

  expect flinch_ticks == [1, 241, 481] and descent.ending == :spat_out
}

test "the last cavity wins over a third flinch in the same tick, but that flinch still counts" {
  var descent = start_empty()
  for _ in 0..480 { _ = descent.tick_beside(tender_spot: 0.0) }
  expect descent.tick_beside(cavity: 0.0, tender_spot: 0.0) is [:cleaned(_), :flinched(_)]
  expect descent.ending == :spotless
  expect descent.scorecard.flinches == 3 and descent.scorecard.stars() == 2
}

// An empty groove, with about 3.9 m of rope out.
fn start_fallen() -> Descent {
  var descent = start_empty()
  _ = descent.play(1, is_holding: true)
  descent
}

fn Descent.rope_out(self) -> Int { @dentist.rope.paid_out }

test "a haul takes in two meters in a second, and only then does a held rope run again" {
  is_holding = each(false, true)
  var descent = start_fallen()
  before = descent.rope_out()
  descent.start_haul()
  for tick in 1..=120 {
    expect descent.is_hauling() and descent.hauls_left == 1
    descent.start_haul()
    _ = descent.tick(is_holding)
    if tick % 30 == 0 { expect descent.rope_out() == before - 5000 * (tick / 30) }
  }

  expect not descent.is_hauling()
  _ = descent.play(1, is_holding: is_holding)
  expect (descent.rope_out() - (before - 20_000)).sign() == if is_holding { 1 } else { 0 }
}

test "a haul stops early with a meter out, and another is then refused" {
  var descent = start_empty()
  descent.start_haul()

  // The dentist starts with 151.2 cm out.
  for _ in 0..30 { _ = descent.tick(false) }
  expect descent.is_hauling()
  _ = descent.tick(false)
  expect not descent.is_hauling() and descent.rope_out() == 10_000
  descent.start_haul()
  expect descent.hauls_left == 1 and not descent.is_hauling()
}

test "there's no third haul" {
  var descent = start_fallen(), taken = List<Int>()
  for _ in 0..3 {
    before = descent.rope_out()
    descent.start_haul()
    _ = descent.play(1)
    taken.push(before - descent.rope_out())
    _ = descent.play(2, is_holding: true)
  }

  expect taken == [20_000, 20_000, 0] and descent.hauls_left == 0
}

test "a flinch ends a haul, and the next has to wait for the 59 ticks of the slip" {
  var descent = start_fallen()
  descent.start_haul()
  expect descent.tick_beside(tender_spot: 0.0) is [:flinched(_)]
  for _ in 0..59 {
    descent.start_haul()
    _ = descent.tick(false)
    expect descent.dentist.hold == :running and descent.hauls_left == 1
  }

  descent.start_haul()
  expect descent.is_hauling() and descent.hauls_left == 0
}

test "there's no haul once the rope has run out, or the descent has ended" {
  (rope_meters, ending) = each((3, none), (40, some(Ending.landed)))
  var descent = Descent(Plan { rope_meters: u8(rope_meters), cavities: [far_cavity] })
  while descent.dentist.rope.spare() > 0 and descent.ending is none { _ = descent.tick(true) }
  descent.start_haul()
  expect descent.ending == ending and descent.hauls_left == 2 and not descent.is_hauling()
}

test "a cavity is cleaned on the way up, and keeps the streak and the stars" {
  var descent = start_fallen()
  descent.scorecard = Scorecard(2)
  _ = descent.scorecard.clean(1, descent.ticks)
  descent.start_haul()
  for _ in 0..60 { _ = descent.tick(false) }
  expect descent.tick_beside(cavity: 0.0) is [:cleaned(Cleaning { streak: 2, .. })]
  expect descent.scorecard.score == 300 and descent.scorecard.stars() == 3
}
