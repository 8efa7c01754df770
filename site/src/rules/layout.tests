import ./blocks { is_inside, with_nothing_in_reach }
import ./descent { expect_no_stranding }
import ./tooth { Tooth }

// Each solid part is outside the others, and far enough from them for the dentist to fall between.
pub fn expect_room_between_parts(plan: Plan) {
  outlines = carve(plan).tooth.outlines
  for i, outline in outlines {
    for other in outlines[..i] {
      tooth = Tooth([other])
      expect not is_inside(tooth, outline[0].position())
      expect outline.all(corner => tooth.surface_near(corner.position(), 80.0) is none)
    }
  }

  // Ledges that share a wall are one outline. There's plain wall between them if it only ever leads
  // down, from the hollow beneath one to the top of the next.
  for i, lower in plan.ledges {
    for upper in plan.ledges[..i] {
      if upper.side == lower.side {
        expect upper.depth + 150.0 < lower.depth - lower.reach * 0.6 - 50.0
      }
    }
  }
}

test "no ledge or bump touches another" (style: Style, seed: u32) {
  var dice = Dice(seed)
  expect_room_between_parts(lay_out(style, edit dice))
}

test "each style has its share of ledges and bumps" (style: Style, seed: u32) {
  var dice = Dice(seed)
  plan = lay_out(style, edit dice)
  (ledges, bumps) = (plan.ledges.size, plan.bumps.size)
  expect ledges >= 3 and bumps <= 5
  if style == :mostly_ledges { expect ledges >= 5 * bumps }
  if style == :mostly_bumps { expect bumps > ledges }
}

test "no ledge or bump strands the dentist" {
  set_time_limit(120s)
  var dice = Dice(each(1, 2))
  expect_no_stranding(with_nothing_in_reach(lay_out(each(Style.all), edit dice)))
}
