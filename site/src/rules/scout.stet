// Finds a way down a bare tooth that swings up beneath its overhangs. The cavities are put along
// that way afterward, so nobody ever has to search for a way to reach them.
import vectors { vec2 }
import ./dentist { Dentist }
import ./descent { Descent }
import ./dice { Dice }
import ./geometry { Vector, grains_per_meter }
import ./molar { Ledge, Plan }
import ./script { Press, Script, ticks_per_tenth }
import ./tooth { Surface, Tooth }

// These are in centimeters. A close pass is well within the brush's reach, to allow for a human
// hand.
const close_pass = 52.0
const cavity_spacing = 120.0
const deepest_visit = 2400.0

const rope_to_spare = grains_per_meter

// These are in tenths of a second.
const shortest_run = 4
const longest_swing = 18
const longest_way = 450

// The path has a position for each tick of the script, up to the last of the undersides.
pub data Way {
  script: Script = Script {},
  path: List<Vector> = [],
  undersides: List<Surface> = [],
  rope_needed: Size = 0,
}

// A dentist, and where they've been for each tick since they started or were copied.
data Scout { dentist: Dentist, path: List<Vector> = [] }

data Swing { scout: Scout, underside: Surface }

pub fn find_way(plan: Plan, edit dice: Dice) -> Way {
  overhangs = plan.ledges.map(ledge => ledge.depth) + plan.bumps.map(bump => bump.y)
  var scout = Scout { dentist: Descent(plan).dentist }
  var way = Way {}, script = Script {}, gripped_at = 0
  loop {
    for _ in 0..dice.roll(4, 12) { scout.play_tenth(false) }
    let_run_at = scout.tenths()
    var found: Swing? = none
    loop {
      scout.play_tenth(true)
      if scout.must_stop() { return way }
      if scout.tenths() - let_run_at < shortest_run { continue }
      if scout.is_falling_below(overhangs) {
        found = swing_from(scout.dentist, plan, way.undersides)
      }

      if found is not none or scout.is_shooting_off(overhangs) { break }
    }

    script.presses.push(Press { grip: let_run_at - gripped_at, run: scout.tenths() - let_run_at })
    gripped_at = scout.tenths()
    swing = found else continue
    scout = Scout { dentist: swing.scout.dentist, path: scout.path + swing.scout.path }
    way = Way {
      script,
      path: scout.path,
      undersides: way.undersides + [swing.underside],
      rope_needed: scout.dentist.rope.paid_out + rope_to_spare,
    }
  }
}

fn Scout.play_tenth(edit self, is_holding: Bool) {
  for _ in 0..ticks_per_tenth {
    @dentist.tick(is_holding)
    @path.push(@dentist.position())
  }
}

fn Scout.tenths(self) -> Int { @path.size / ticks_per_tenth }

fn Scout.must_stop(self) -> Bool {
  @dentist.position().y > deepest_visit
    or @dentist.rope.spare() < rope_to_spare
    or @tenths() > longest_way
}

// Trying a swing takes time, so it's only done in a good fall, a little way below an overhang.
fn Scout.is_falling_below(self, overhangs: [F64]) -> Bool {
  @dentist.velocity.y > 250.0
    and overhangs.any(depth => 50.0 < @dentist.position().y - depth < 300.0)
}

// A dentist who isn't slowed at the tip of one ledge lands on the next, with no room to swing.
fn Scout.is_shooting_off(self, overhangs: [F64]) -> Bool {
  @dentist.velocity.x.abs() > 150.0
    and overhangs.any(depth => 30.0 < depth - @dentist.position().y < 110.0)
}

// Grips until the dentist comes close to a new underside, or has risen and begun to drop again.
fn swing_from(take dentist: Dentist, plan: Plan, visited: [Surface]) -> Swing? {
  var scout = Scout { dentist }, has_risen = false
  while scout.tenths() < longest_swing {
    scout.play_tenth(false)
    found = spot_beside(scout.dentist.rope.tooth, scout.dentist.position(), visited)
    if found is some(spot) and is_tucked_away(spot, plan) {
      return Swing { scout, underside: spot }
    }

    if has_risen and scout.dentist.velocity.y > 0.0 { return none }
    has_risen = scout.dentist.velocity.y < 0.0
  }

  none
}

// A place for a cavity that a dentist here would clean, if there's one away from the others.
pub fn spot_beside(tooth: Tooth, position: Vector, others: [Surface]) -> Surface? {
  spot = try tooth.surface_near(position, close_pass)
  if others.all(other => (other.at - spot.at).length() >= cavity_spacing) { spot } else { none }
}

// A dentist who only falls would brush the tip of a ledge, or the flank of a bump.
pub fn is_tucked_away(spot: Surface, plan: Plan) -> Bool {
  if plan.bumps.any(bump => (vec2(bump.x, bump.y) - spot.at).length() < bump.radius + 1.0) {
    return spot.outward.y > 0.9
  }

  spot.outward.y > 0.6 and plan.ledges.all(ledge => (tip_of(ledge) - spot.at).length() > 80.0)
}

fn tip_of(ledge: Ledge) -> Vector { vec2(ledge.side.x_from_wall(ledge.reach), ledge.depth) }
