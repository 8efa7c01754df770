import vectors { vec2 }
import ./blocks { with_nothing_in_reach }
import ./plans

test "playing a way's script follows its path, with a meter of rope to spare" {
  plan = with_nothing_in_reach(each(plans.zigzag, plans.pearls, plans.icefall))
  var dice = Dice(each(1, 2)), descent = Descent(plan)
  way = find_way(plan, edit dice)
  expect way.undersides.size >= 2
  for position in way.path {
    _ = descent.tick(way.script.is_holding(descent.ticks))
    expect descent.dentist.position() == position
  }

  expect way.rope_needed == descent.dentist.rope.paid_out + 10_000
}

test "playing a way's script cleans cavities that are put on its undersides" {
  plan = with_nothing_in_reach(each(plans.zigzag, plans.pearls, plans.icefall))
  var dice = Dice(each(1, 2))
  way = find_way(plan, edit dice)
  cavities = way.undersides.map(spot => spot.at + spot.outward)
  expect way.script.played(Descent(Plan { ..plan, cavities }), 60).ending == :spotless
}

test "a groove with no overhang has no way worth taking" {
  var dice = Dice(1)
  expect find_way(Plan { rope_meters: 27 }, edit dice) == Way {}
}

test "a cavity is tucked away well beneath a ledge or a bump, and not at its tip or its flank" {
  tooth = Descent(plans.pearls).molar.tooth
  (near, is_tucked) = each(
    (vec2(230.0, 1300.0), true),
    (vec2(90.0, 1300.0), false),
    (vec2(230.0, 1050.0), false),
    (vec2(40.0, 500.0), true),
    (vec2(90.0, 470.0), false),
  )

  expect is_tucked_away(try tooth.surface_near(near, 120.0), plans.pearls) == is_tucked
}
