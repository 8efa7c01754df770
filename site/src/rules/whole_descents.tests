// Plays whole descents on the real teeth, beside the referee and with an eye on the rope.
import fnv
import math { pi }
import vectors { vec2 }
import ./blocks { angle_around, is_inside }
import ./dentist { body_radius, ticks_per_second }
import ./descent { Descent }
import ./geometry { Vector }
import ./molar { Plan, groove_half_width }
import ./numbers { Number }
import ./patients { Regular }
import ./presses { GripAndRun, button_states, clumsy_descents, cusp_taps, winning_presses }
import ./referee { refereed }
import ./walk_in { WalkIn }

// Generated play has fourteen presses, and no grip or run in them is over two and a half seconds.
type RandomLength = Int where 0 <= it <= 25
data RandomPlay { lengths: [(RandomLength, RandomLength); 14] }

fn RandomPlay.presses(self) -> List<GripAndRun> {
  @lengths.map(((grip, run)) => (Int(grip), Int(run)))
}

// The ticks at which a haul is asked for. Most descents last about this long.
type Ask = Int where 0 <= it <= 2400

// Shows the descent to `watch` after each tick of the presses, even those that come after its end.
fn play(take descent: Descent, presses: [GripAndRun], asks: [Int], watch: fn(Descent)) {
  for tick, is_holding in button_states(presses) {
    if asks.has(tick) { descent.start_haul() }
    _ = descent.tick(is_holding)
    watch(descent)
  }
}

test "however the button is pressed, a descent goes as the referee says" (
  patient: Regular,
  random: RandomPlay,
) {
  set_time_limit(120s)
  _ = refereed(patient.plan(), button_states(random.presses()))
}

test "a descent with three flinches goes as the referee says" {
  (patient, presses, score) = each(clumsy_descents)
  descent = refereed(patient.plan(), button_states(presses))
  expect descent.ending == :spat_out and descent.scorecard.score == score
}

test "a dentist who climbs to the top of a cusp isn't left stranded there" {
  states = button_states(cusp_taps + [(2, 600)], ticks_each: 6)
  expect refereed(Regular.bramble.plan(), states).ending == :overboard
}

fn expect_natural_rope(descent: Descent) {
  rope = descent.dentist.rope
  sections = rope.sections()
  for section in sections {
    expect not is_inside(rope.tooth, section.from.position().mix(section.to.position(), 0.5))
  }

  length = sections.sum(section => (section.to.position() - section.from.position()).length())
  expect length <= F64(rope.paid_out) / 100.0 + 1e-9

  // The rope doesn't cling to a ridge that it has swung away from.
  for i, wrap in rope.route.wraps { expect not wrap.is_undone_by(sections[i + 1].to) }
}

fn expect_natural_play(plan: Plan, presses: [GripAndRun], asks: [Int] = []) {
  play(Descent(plan), presses, asks, descent => {
    if descent.ending is not none { return }

    // The dentist only stops dead if the rope has refused a move.
    expect descent.dentist.velocity.length() > 0.0
    expect descent.molar.tooth.surface_near(descent.dentist.position(), body_radius / 2.0) is none
    if descent.ticks % 30 == 0 { expect_natural_rope(descent) }
  })
}

test "however the button is pressed, the rope lies naturally" (
  patient: Regular,
  random: RandomPlay,
) {
  set_time_limit(120s)
  expect_natural_play(patient.plan(), random.presses())
}

// A point inside each bump, and inside the tip of each ledge.
fn landmarks(plan: Plan) -> List<Vector> {
  tips = plan.ledges.map(ledge => {
    x = groove_half_width - ledge.reach + 40.0
    vec2(if ledge.side == :left { -x } else { x }, ledge.depth)
  })

  tips + plan.bumps.map(bump => vec2(bump.x, bump.y))
}

fn expect_no_hops(plan: Plan, presses: [GripAndRun], asks: [Int] = []) {
  (start, points) = (Descent(plan), landmarks(plan))
  expect points.all(point => is_inside(start.molar.tooth, point))
  var angles = points.map(point => angle_around(point, start.dentist.rope.sections()))
  play(start, presses, asks, descent => {
    sections = descent.dentist.rope.sections()
    for i, point in points {
      angle = angle_around(point, sections)
      expect (angle - angles[i]).abs() < pi / 2.0
      angles[i] = angle
    }
  })
}

test "the rope never hops a bump or a ledge on the way to three stars" {
  patient = each(Regular.all)
  expect_no_hops(patient.plan(), winning_presses(patient))
}

test "however the button is pressed, the rope never hops a bump or a ledge" (
  patient: Regular,
  random: RandomPlay,
) {
  set_time_limit(120s)
  expect_no_hops(patient.plan(), random.presses())
}

fn expect_fair_play(plan: Plan, presses: [GripAndRun], asks: [Int] = []) {
  _ = refereed(plan, button_states(presses), asks: asks)
  expect_natural_play(plan, presses, asks: asks)
  expect_no_hops(plan, presses, asks: asks)
}

test "however the button is pressed, a walk-in keeps the rules of the rope and the score" (
  number: Number,
  random: RandomPlay,
) {
  set_time_limit(120s)
  expect_fair_play(WalkIn(number).plan, random.presses())
}

test "whenever hauls are asked for, a descent keeps the rules of the rope and the score" (
  patient: Regular,
  random: RandomPlay,
  asks: [Ask; 4],
) {
  set_time_limit(120s)
  expect_fair_play(patient.plan(), random.presses(), asks: asks)
}

test "whenever hauls are asked for, a walk-in keeps the rules of the rope and the score" (
  number: Number,
  random: RandomPlay,
  asks: [Ask; 4],
) {
  set_time_limit(120s)
  expect_fair_play(WalkIn(number).plan, random.presses(), asks: asks)
}

// These ways lead beneath overhangs and past tender spots, where random play seldom goes.
test "two hauls in a row keep the rules, from anywhere on a perfect or a clumsy descent" {
  set_time_limit(120s)
  (patient, presses, _) = each([(Regular.cinder, winning_presses(:cinder), 0)] + clumsy_descents)
  first = 300 * each(1..=7)
  expect_fair_play(patient.plan(), presses, asks: [first, first + 60, first + 120, first + 400])
}

test "the giant stays numb for two seconds after a flinch, though a haul starts meanwhile" {
  var descent = Descent(Regular.brine.plan()), flinch_ticks = List<Int>()
  for tick in 0..30 * ticks_per_second {
    if tick == 680 { descent.start_haul() }
    if descent.tick(tick >= 60).any(event => event is :flinched(_)) {
      flinch_ticks.push(descent.ticks)
    }
  }

  expect flinch_ticks == [536, 776] and descent.hauls_left == 1
  card = descent.scorecard
  expect descent.ending == :landed and (card.cleanings.size, card.score) == (1, 100)
}

// Where the dentist is and how much rope is out, after each tick.
fn trace_of(plan: Plan, presses: [GripAndRun]) -> Text {
  var steps = ""
  play(Descent(plan), presses, [], descent => {
    rope = descent.dentist.rope
    steps.add("{rope.route.end.x} {rope.route.end.y} {rope.paid_out} ")
  })

  steps
}

// People have records on these teeth. If this fails, undo the change to the physics or the carving.
test "a descent with no haul plays as it always has, to the grain" {
  set_time_limit(120s)
  perfect = Regular.all.map(patient => trace_of(patient.plan(), winning_presses(patient)))
  clumsy = clumsy_descents.map(((patient, presses, _)) => trace_of(patient.plan(), presses))
  expect fnv.hash_64((perfect + clumsy).join("\n")) == 10876380975212835633
}
