import fnv
import math { pi }
import vectors { vec2 }
import ./blocks { angle_around, is_inside }
import ./dentist { body_radius, ticks_per_second }
import ./descent { Descent }
import ./geometry { Vector }
import ./molar { groove_half_width }
import ./referee { refereed }
import ./walk_in { WalkIn }

// How many tenths of a second to grip the rope for, and then how many to let it run for.
type Tenths = Int where 0 <= it <= 25
type Press = (Tenths, Tenths)

// The ticks at which a haul is asked for. Most descents last about this long.
type Ask = Int where 0 <= it <= 2400

// Whether the button is down, for each tick.
fn button_states(presses: [Press]) -> List<Bool> {
  tenth = ticks_per_second / 10
  presses.flat_map(
    ((grip, run)) => List.filled(grip * tenth, false) + List.filled(run * tenth, true)
  )
}

// A search over random presses found these. A change to the physics or to a plan needs new ones.
fn perfect_presses(patient: Regular) -> List<Press> {
  match patient {
    :bramble => [(24, 20), (13, 7), (5, 11), (4, 9), (13, 6), (7, 18), (18, 9)]
    :brine => [
      (4, 18), (10, 11), (5, 12), (23, 14), (8, 8), (4, 15), (7, 16), (21, 16), (15, 6), (4, 11),
    ]
    :granite => [(8, 15), (19, 8), (9, 3), (6, 19), (9, 13), (25, 8), (14, 19), (19, 6)]
    :frost => [
      (4, 14), (12, 7), (21, 9), (11, 19), (18, 5), (22, 18), (16, 5), (16, 3), (18, 6), (9, 10),
    ]
    :cinder => [
      (22, 14), (5, 13), (8, 16), (25, 6), (6, 11), (18, 12), (22, 11), (16, 15), (25, 7), (21, 15),
      (6, 15),
    ]
  }
}

test "every patient can be given three stars in one descent" {
  patient = each(Regular.all)
  descent = refereed(patient.plan(), button_states(perfect_presses(patient)))
  expect descent.ending == :spotless and descent.scorecard.stars() == 3
}

test "just holding the button down ends the descent, and earns no star" {
  descent = refereed(each(Regular.all).plan(), List.filled(30 * ticks_per_second, true))
  expect descent.ending is not none and descent.scorecard.stars() == 0
}

test "however the button is pressed, a descent goes as the referee says" (
  patient: Regular,
  presses: [Press; 14],
) {
  set_time_limit(120s)
  _ = refereed(patient.plan(), button_states(presses))
}

// Random play seldom flinches three times, so a search found these too. Each ends with its score.
const clumsy_descents: List<(Regular, List<Press>, Int)> = [
  (
    :bramble,
    [
      (4, 5), (23, 20), (15, 18), (8, 12), (18, 6), (6, 15), (4, 4), (16, 20), (14, 14), (8, 3),
      (17, 7),
    ],
    300,
  ),
  (
    :brine,
    [
      (7, 3), (22, 8), (1, 12), (2, 3), (9, 12), (8, 15), (24, 3), (20, 8), (5, 5), (0, 17),
      (14, 4), (21, 5),
    ],
    500,
  ),
  (:granite, [(7, 18), (12, 18), (10, 8), (22, 6), (19, 16), (5, 18)], 600),
]

test "a descent with three flinches goes as the referee says" {
  (patient, presses, score) = each(clumsy_descents)
  descent = refereed(patient.plan(), button_states(presses))
  expect descent.ending == :spat_out and descent.scorecard.score == score
}

// Quick taps, in twentieths of a second, that climb out of the groove and onto the right-hand cusp.
const cusp_taps: List<(Int, Int)> = [
  (1, 4), (1, 1), (1, 2), (5, 3), (4, 1), (4, 4), (3, 3), (2, 4), (2, 3), (1, 3), (24, 3), (3, 8),
  (1, 4), (1, 4), (3, 36), (2, 600),
]

test "a dentist who climbs to the top of a cusp isn't left stranded there" {
  states =
    cusp_taps.flat_map(((grip, run)) => List.filled(grip * 6, false) + List.filled(run * 6, true))

  expect refereed(Regular.bramble.plan(), states).ending == :overboard
}

test "each patient leads on to the next, and the last to nobody" {
  expect Regular.all.map(patient => patient.next())
    == [some(:brine), some(:granite), some(:frost), some(:cinder), none]
}

test "each walk-in leads on to the next number, and neither kind of patient to the other" {
  expect Patient.walk_in(60).next() == :walk_in(61)
    and Patient.walk_in(9998).next() == :walk_in(9999)
  expect Patient.regular(:frost).next() == :regular(:cinder)
  expect Patient.walk_in(9999).next() is none and Patient.regular(:cinder).next() is none
}

fn expect_natural_rope(descent: Descent) {
  rope = descent.dentist.rope
  sections = rope.sections()
  for section in sections {
    expect not is_inside(rope.tooth, section.from.position().mix(section.to.position(), 0.5))
  }

  length = sections.sum(section => (section.to.position() - section.from.position()).length())
  expect length <= F64(rope.paid_out) / 100.0 + 1e-9

  // The rope doesn't cling to a ridge that it has swung away from.
  for i, wrap in rope.route.wraps { expect not wrap.is_undone_by(sections[i + 1].to) }
}

fn expect_natural_play(plan: Plan, presses: [Press], asks: [Int] = []) {
  var descent = Descent(plan)
  for tick, is_holding in button_states(presses) {
    if asks.has(tick) { descent.start_haul() }
    _ = descent.tick(is_holding)
    if descent.ending is not none { break }

    // The dentist only stops dead if the rope has refused a move.
    expect descent.dentist.velocity.length() > 0.0
    expect descent.molar.tooth.surface_near(descent.dentist.position(), body_radius / 2.0) is none
    if descent.ticks % 30 == 0 { expect_natural_rope(descent) }
  }
}

test "however the button is pressed, the rope lies naturally" (
  patient: Regular,
  presses: [Press; 14],
) {
  set_time_limit(120s)
  expect_natural_play(patient.plan(), presses)
}

// A point inside each bump, and inside the tip of each ledge.
fn landmarks(plan: Plan) -> List<Vector> {
  tips = plan.ledges.map(ledge => {
    x = groove_half_width - ledge.reach + 40.0
    vec2(if ledge.side == :left { -x } else { x }, ledge.depth)
  })

  tips + plan.bumps.map(bump => vec2(bump.x, bump.y))
}

fn expect_no_hops(plan: Plan, presses: [Press], asks: [Int] = []) {
  var descent = Descent(plan)
  points = landmarks(plan)
  expect points.all(point => is_inside(descent.molar.tooth, point))
  var angles = points.map(point => angle_around(point, descent.dentist.rope.sections()))
  for tick, is_holding in button_states(presses) {
    if asks.has(tick) { descent.start_haul() }
    _ = descent.tick(is_holding)
    sections = descent.dentist.rope.sections()
    for i, point in points {
      angle = angle_around(point, sections)
      expect (angle - angles[i]).abs() < pi / 2.0
      angles[i] = angle
    }

    if descent.ending is not none { break }
  }
}

test "the rope never hops a bump or a ledge on the way to three stars" {
  patient = each(Regular.all)
  expect_no_hops(patient.plan(), perfect_presses(patient))
}

test "however the button is pressed, the rope never hops a bump or a ledge" (
  patient: Regular,
  presses: [Press; 14],
) {
  set_time_limit(120s)
  expect_no_hops(patient.plan(), presses)
}

test "however the button is pressed, a walk-in keeps the rules of the rope and the score" (
  number: Number,
  presses: [Press; 14],
) {
  set_time_limit(120s)
  plan = WalkIn(number).plan
  _ = refereed(plan, button_states(presses))
  expect_natural_play(plan, presses)
  expect_no_hops(plan, presses)
}

fn expect_fair_play(plan: Plan, presses: [Press], asks: [Int]) {
  _ = refereed(plan, button_states(presses), asks: asks)
  expect_natural_play(plan, presses, asks: asks)
  expect_no_hops(plan, presses, asks: asks)
}

test "whenever hauls are asked for, a descent keeps the rules of the rope and the score" (
  patient: Regular,
  presses: [Press; 14],
  asks: [Ask; 4],
) {
  set_time_limit(120s)
  expect_fair_play(patient.plan(), presses, asks)
}

test "so does a walk-in's" (number: Number, presses: [Press; 14], asks: [Ask; 4]) {
  set_time_limit(120s)
  expect_fair_play(WalkIn(number).plan, presses, asks)
}

// These ways lead beneath overhangs and past tender spots, where random play seldom goes.
test "two hauls in a row keep those rules, from anywhere on a perfect or a clumsy descent" {
  set_time_limit(120s)
  (patient, presses, _) = each([(Regular.cinder, perfect_presses(:cinder), 0)] + clumsy_descents)
  first = 300 * each(1..=7)
  expect_fair_play(patient.plan(), presses, [first, first + 60, first + 120, first + 400])
}

test "the giant stays numb for two seconds after a flinch, though a haul starts meanwhile" {
  var descent = Descent(Regular.brine.plan()), flinch_ticks = List<Int>()
  for tick in 0..30 * ticks_per_second {
    if tick == 680 { descent.start_haul() }
    if descent.tick(tick >= 60).any(event => event is :flinched(_)) {
      flinch_ticks.push(descent.ticks)
    }
  }

  expect flinch_ticks == [536, 776] and descent.hauls_left == 1
  card = descent.scorecard
  expect descent.ending == :landed and (card.cleanings.size, card.score) == (1, 100)
}

// Where the dentist is and how much rope is out, after each tick.
fn trace_of(plan: Plan, presses: [Press]) -> Text {
  var descent = Descent(plan), steps = ""
  for is_holding in button_states(presses) {
    _ = descent.tick(is_holding)
    rope = descent.dentist.rope
    steps.add("{rope.route.end.x} {rope.route.end.y} {rope.paid_out} ")
  }

  steps
}

// This was recorded before there were hauls.
test "a descent with no haul plays as it always has, to the grain" {
  set_time_limit(120s)
  perfect = Regular.all.map(patient => trace_of(patient.plan(), perfect_presses(patient)))
  clumsy = clumsy_descents.map(((patient, presses, _)) => trace_of(patient.plan(), presses))
  expect fnv.hash_64((perfect + clumsy).join("\n")) == 10876380975212835633
}
