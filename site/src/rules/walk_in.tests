import fnv
import vectors { vec2 }
import ./descent { expect_no_stranding }
import ./layout { expect_room_between_parts }
import ./molar { Bump, Ledge }
import ./referee { refereed }
import ./tooth { Surface, Tooth }

// All that's promised of a walk-in, with the numbers written out on purpose. The gate tries a few
// walk-ins, and slow/every_walk_in.sh tries them all.
pub fn expect_sound(number: Number) {
  WalkIn { plan, demonstration } = WalkIn(number)
  expect_spots_as_promised(plan)
  expect plan.ledges.size >= 3 and plan.bumps.size <= 5 and 22 <= plan.rope_meters <= 27
  expect_room_between_parts(plan)
  expect_no_stranding(plan)
  expect_copyable_and_perfect(
    plan,
    List.filled_by(57 * 120, tick => demonstration.is_holding(tick)),
  )

  // The drafts were chosen by the waits up to 360 that divide by six, so the others are a fresh
  // test.
  for wait in [0, 1, 2, 12, 36, 39, 60, 120, 165, 240, 415, 600] {
    held = refereed(plan, List.filled(wait, false) + List.filled(60 * 120, true))
    expect held.ending is not none and held.scorecard.stars() == 0
  }
}

fn expect_spots_as_promised(plan: Plan) {
  Molar { cavities, tender_spots, .. } = carve(plan)
  expect 6 <= cavities.size <= 10 and 3 <= tender_spots.size <= 6
  for a in cavities {
    expect cavities.count(b => (a.at - b.at).length() < 100.0) == 1
  }

  expect 0 < cavities.count(cavity => cavity.at.y < 1250.0) < cavities.size
  expect cavities.count(cavity => cavity.outward.y > 0.5) * 2 >= cavities.size
  expect tender_spots.all(spot => spot.at.x.abs() <= 450.0 and 170.0 < spot.at.y < 2500.0)
  expect tender_spots.count(spot => cavities.any(it => (it.at - spot.at).length() <= 250.0)) >= 2
}

fn expect_copyable_and_perfect(plan: Plan, states: [Bool]) {
  descent = refereed(plan, states)
  expect descent.ending == :spotless and descent.scorecard.stars() == 3
  var changed_at = 0
  for tick in 1..descent.ticks {
    if states[tick] == states[tick - 1] { continue }
    expect tick - changed_at >= 24
    changed_at = tick
  }
}

test "a walk-in's tooth and its demonstration are all that's promised" {
  set_time_limit(120s)
  expect_sound(each(1, 2, 60, 417, 7213, 9999))
}

fn layout_of(number: Number) -> Plan {
  var dice = dice_for(number, chosen_drafts[number - 1])
  lay_out(style_of(number), edit dice)
}

fn fingerprint(numbers: [F64]) -> u64 { fnv.hash_64(numbers.map(n => "{n}").join(" ")) }

fn measurements(plan: Plan) -> List<F64> {
  [F64(plan.rope_meters)]
    + plan.ledges.flat_map(ledge => [F64(Int(ledge.side)), ledge.depth, ledge.reach])
    + plan.bumps.flat_map(bump => [bump.x, bump.y, bump.radius])
    + (plan.cavities + plan.tender_spots).flat_map(spot => [spot.x, spot.y])
}

test "no two numbers share their ledges and bumps, and none of those has ever changed" {
  set_time_limit(120s)
  expect chosen_drafts.size == 9999
  prints = List.filled_by(9999, i => fingerprint(measurements(layout_of(i + 1))))
  expect Set.of(prints).size == 9999
  expect fnv.hash_64(prints.map(print => "{print}").join(" ")) == 10578644959551826111
}

// People have records on these teeth, and have sent them to each other. If this fails, undo the
// change to the physics or to the way that teeth are made.
test "a number always gives the same tooth" {
  set_time_limit(120s)
  numbers = [1, 2, 3, 60, 366, 417, 5000, 9998, 9999]
  expect fingerprint(numbers.flat_map(n => measurements(WalkIn(n).plan))) == 4606849540376876839
}

test "a number always gives the same demonstration" {
  set_time_limit(120s)
  presses = [1, 2, 3, 60, 366, 417, 5000, 9998, 9999].flat_map(n => WalkIn(n).demonstration.presses)
  expect fingerprint(presses.flat_map(press => [F64(press.grip), F64(press.run)]))
    == 7021085087586793853
}

test "three days running have a tooth that's mostly ledges, and one that's mostly bumps" {
  plans = [layout_of(59), layout_of(60), layout_of(61)]
  expect plans.any(plan => plan.ledges.size >= 5 and plan.bumps.size <= 1)
  expect plans.any(plan => plan.bumps.size > plan.ledges.size)
}

test "a draft is refused unless its demonstration earns three stars" {
  WalkIn { plan, demonstration } = WalkIn(3)
  expect WalkIn.checked(plan, demonstration) is not none
  expect WalkIn.checked(plan, Script { presses: demonstration.presses[..3] }) is none

  // The demonstration passes this tender spot on its way to a cavity.
  sore = Plan { ..plan, tender_spots: plan.tender_spots[..3] + [plan.cavities[1]] }
  expect WalkIn.checked(sore, demonstration) is none
}

test "a draft is refused if it has too many or too few of anything" {
  (spot, bump) = (vec2(0.0, 0.0), Bump { x: 0.0, y: 0.0, radius: 1.0 })
  (cavities, tender_spots, ledges, bumps, rope_meters, is_right) = each(
    (6, 3, 3, 0, 22, true),
    (10, 6, 7, 5, 27, true),
    (5, 3, 3, 0, 22, false),
    (11, 3, 3, 0, 22, false),
    (6, 2, 3, 0, 22, false),
    (6, 7, 3, 0, 22, false),
    (6, 3, 2, 0, 22, false),
    (6, 3, 3, 6, 22, false),
    (6, 3, 3, 0, 21, false),
    (6, 3, 3, 0, 28, false),
  )

  plan = Plan {
    rope_meters: u8(rope_meters),
    ledges: List.filled(ledges, Ledge { side: :left, depth: 500.0, reach: 300.0 }),
    bumps: List.filled(bumps, bump),
    cavities: List.filled(cavities, spot),
    tender_spots: List.filled(tender_spots, spot),
  }

  expect has_the_right_parts(plan) == is_right
}

fn under(x: F64, y: F64) -> Surface { Surface { at: vec2(x, y), outward: vec2(0.0, 1.0) } }
fn atop(x: F64, y: F64) -> Surface { Surface { at: vec2(x, y), outward: vec2(0.0, -1.0) } }

test "a draft is refused if a spot is out of place" {
  cavities = [under(0.0, 1200.0), atop(0.0, 1300.0)]
  tender_spots = [atop(250.0, 1200.0), atop(0.0, 1550.0)]
  molar = Molar { tooth: Tooth([]), cavities, tender_spots }
  expect has_spots_in_place(molar)

  for wrong in [
    Molar { ..molar, cavities: [under(0.0, 1201.0), atop(0.0, 1300.0)] },
    Molar { ..molar, cavities: [under(200.0, 1260.0), atop(0.0, 1300.0)] },
    Molar {
      ..molar,
      cavities: [under(0.0, 1200.0), atop(0.0, 1100.0)],
      tender_spots: [atop(0.0, 1000.0), atop(0.0, 1400.0)],
    },
    Molar { ..molar, cavities: cavities + [atop(0.0, 2000.0)] },
    Molar { ..molar, tender_spots: [atop(251.0, 1200.0), atop(0.0, 1550.0)] },
    Molar { ..molar, tender_spots: tender_spots + [atop(-600.0, 10.0)] },
    Molar { ..molar, tender_spots: tender_spots + [atop(430.0, 2600.0)] },
  ] {
    expect not has_spots_in_place(wrong)
  }
}
