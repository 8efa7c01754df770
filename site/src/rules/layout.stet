// Lays out the ledges and bumps of a walk-in's tooth. It works down the groove a tier at a time,
// with the same few arrangements that the handmade teeth in plans.stet have.
import vectors { vec2 }
import ./dice { Dice }
import ./geometry { Vector }
import ./molar { Bump, Ledge, Plan, Side, carve }

// The scout gets the longest rope, which is cut to length once it has been down.
const most_rope_meters = 27

pub table Style | fewest_ledges: Int | fewest_bumps: Int | most_bumps: Int {
  mostly_ledges | 5                  | 0                 | 1
  mixed         | 3                  | 2                 | 3
  mostly_bumps  | 3                  | 4                 | 5
}

type Tier = long_ledge | facing_ledges | ledge_and_bump | one_bump | two_bumps

// A tier that's listed twice comes up twice as often.
table tiers_of(style: Style) -> List<Tier> {
  :mostly_ledges => [:long_ledge, :long_ledge, :long_ledge, :facing_ledges, :ledge_and_bump]
  :mixed         => [:long_ledge, :long_ledge, :facing_ledges, :ledge_and_bump, :one_bump]
  :mostly_bumps  => [:long_ledge, :ledge_and_bump, :ledge_and_bump, :one_bump, :two_bumps]
}

// These are in centimeters. The gap around a bump is three times as wide as the dentist.
const deepest_tier = 2200.0
const bump_gap = 96.0

// A plan that has no cavities or tender spots yet.
pub fn lay_out(style: Style, edit dice: Dice) -> Plan {
  loop {
    plan = sketch(style, edit dice)
    if suits(plan, style) and has_room_for_bumps(plan) { return plan }
  }
}

fn suits(plan: Plan, style: Style) -> Bool {
  plan.ledges.size >= style.fewest_ledges
    and style.fewest_bumps <= plan.bumps.size <= style.most_bumps
    and (style != :mostly_bumps or plan.bumps.size > plan.ledges.size)
    and plan.ledges.all(ledge => ledge.depth <= deepest_tier)
}

fn has_room_for_bumps(plan: Plan) -> Bool {
  walls = carve(Plan { ..plan, bumps: [] }).tooth
  for i, bump in plan.bumps {
    (center, room) = (vec2(bump.x, bump.y), bump.radius + bump_gap)
    if walls.surface_near(center, room) is not none { return false }
    for other in plan.bumps[..i] {
      if (vec2(other.x, other.y) - center).length() < room + other.radius { return false }
    }
  }

  true
}

// Each tier starts from the other wall, to catch a dentist who has slid off the one above.
fn sketch(style: Style, edit dice: Dice) -> Plan {
  var plan = Plan { rope_meters: most_rope_meters }
  var side = dice.pick(Side.all), depth = dice.centimeters(480, 560)
  while depth <= deepest_tier {
    tier = dice.pick(tiers_of(style))
    depth = add_tier(edit plan, tier, side, depth, edit dice) + dice.centimeters(370, 450)
    side = across_from(side)
  }

  plan
}

// Returns the depth that the tier ends at.
fn add_tier(edit plan: Plan, tier: Tier, side: Side, depth: F64, edit dice: Dice) -> F64 {
  match tier {
    :long_ledge => add_ledge(edit plan, side, depth, dice.centimeters(400, 500))
    :facing_ledges => {
      first = add_ledge(edit plan, side, depth, dice.centimeters(290, 335))
      stagger = dice.centimeters(0, 140)
      add_ledge(edit plan, across_from(side), first + stagger, dice.centimeters(290, 335))
    }
    :ledge_and_bump => {
      tip = add_ledge(edit plan, side, depth, dice.centimeters(280, 360))
      center = vec2(dice.centimeters(490, 590), tip + dice.centimeters(-70, 50))
      add_bump(edit plan, side, center, dice.centimeters(42, 58))
      tip
    }
    :one_bump => {
      add_bump(
        edit plan,
        side,
        vec2(dice.centimeters(290, 430), depth - 50.0),
        dice.centimeters(50, 78),
      )
      depth - 50.0
    }
    :two_bumps => {
      lower = depth + dice.centimeters(-20, 70)
      add_bump(
        edit plan,
        side,
        vec2(dice.centimeters(220, 340), depth - 80.0),
        dice.centimeters(42, 60),
      )
      add_bump(edit plan, side, vec2(dice.centimeters(480, 580), lower), dice.centimeters(42, 60))
      lower
    }
  }
}

// Returns its depth, which is lower than was asked if the ledge above it is in the way.
fn add_ledge(edit plan: Plan, side: Side, depth: F64, reach: F64) -> F64 {
  above = plan.ledges.last_where(ledge => ledge.side == side)?.depth else 0.0
  ledge = Ledge { side, depth: max(depth, above + 240.0 + reach * 0.6), reach }
  plan.ledges.push(ledge)
  ledge.depth
}

// The center's x is measured from the wall on this side.
fn add_bump(edit plan: Plan, side: Side, center: Vector, radius: F64) {
  plan.bumps.push(Bump { x: side.x_from_wall(center.x), y: center.y, radius })
}

fn across_from(side: Side) -> Side {
  if side == :left { :right } else { :left }
}
