import ./descent { Descent }
import ./plans
import ./scout { find_way }

// Just the ledges and bumps, as `lay_out` gives them to `add_spots`.
fn bare(plan: Plan) -> Plan {
  Plan { rope_meters: 27, ledges: plan.ledges, bumps: plan.bumps }
}

test "the way that was scouted cleans every cavity that's added, and misses every tender spot" {
  walls = bare(each(plans.zigzag, plans.pearls, plans.icefall))
  var dice = Dice(each(1, 2, 3))
  way = find_way(walls, edit dice)
  plan = add_spots(walls, way, edit dice)
  expect plan.cavities.size >= way.undersides.size and plan.tender_spots.size >= 3

  descent = way.script.played(Descent(plan), 60)
  expect descent.scorecard.stars() == 3 and descent.dentist.rope.spare() >= 10_000
}

test "a way that reaches nothing gets no spots" {
  var dice = Dice(1)
  expect add_spots(bare(plans.zigzag), Way {}, edit dice) == bare(plans.zigzag)
}
