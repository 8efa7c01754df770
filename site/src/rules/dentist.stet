// How the dentist falls, swings and bounces. Distances are in centimeters, and times in seconds.
import vectors { vec2 }
import ./geometry { Point, Vector }
import ./rope { Rope }

// Time moves in fixed ticks, so the same presses give the same swing on every screen.
pub const ticks_per_second = 120
const tick_seconds = 1.0 / F64(ticks_per_second)

pub const body_radius = 16.0

const gravity = vec2(0.0, 640.0)
const air_drag = 0.0002
const running_friction = 0.9

// The dentist kicks into each grip, so a swing starts this much faster than the fall that it ends.
// Without that, no swing could climb back up to the overhang that it fell from.
const grip_boost = 1.4

// A bounce keeps this share of an impact.
const bounciness = 0.5
const gentlest_bounce = 70.0

// At this speed a tick covers less than the body's radius, so nothing is ever skipped over.
const top_speed = 1100.0

// A move can need several tries, since drawing the end in can change which ridges are wrapped.
const most_tries = 4

// The rope is `catching` from when it's gripped until it first takes the dentist's weight.
pub type Hold = running | catching | gripped

pub type Dentist {
  pub readonly rope: Rope,
  pub readonly velocity: Vector,
  pub readonly hold: Hold = :gripped,
  is_on_enamel: Bool = false,
}
  claim every method { @rope.follows(old @rope) }

pub fn Dentist.new(take rope: Rope, velocity: Vector) -> Dentist { Dentist { rope, velocity } }

pub fn Dentist.position(self) -> Vector { @rope.route.end.position() }

pub fn Dentist.throw(edit self, velocity: Vector) { @velocity = velocity }

pub fn Dentist.tick(edit self, is_letting_run: Bool) {
  // None of the rope comes back, and a gripped rope doesn't lengthen.
  claim @rope.paid_out >= old @rope.paid_out
  claim is_letting_run or @rope.paid_out == old @rope.paid_out

  if is_letting_run and @rope.spare() > 0 {
    @hold = :running
  } else if @hold == :running {
    @hold = :catching
  }

  @fly(0)
}

// A tick in which the rope is gripped, and this many grains of it are wound in.
pub fn Dentist.haul(edit self, length: Size) {
  claim old @rope.paid_out - length <= @rope.paid_out <= old @rope.paid_out

  if @hold == :running { @hold = :catching }
  @fly(length)
  @rope.wind_in(length)
}

// The direction that leads from the pivot to the dentist.
pub fn Dentist.outward(self) -> Vector {
  (@position() - @rope.route.pivot().position()).normalize() else vec2(0.0, 1.0)
}

fn Dentist.fly(edit self, least_slack: Size) {
  claim @rope.paid_out >= old @rope.paid_out
  claim old @hold == :running or @rope.paid_out == old @rope.paid_out

  @accelerate()
  @move_toward(@rebound(@position() + @velocity * tick_seconds), least_slack)
}

fn Dentist.accelerate(edit self) {
  var push = gravity - @velocity * (@velocity.length() * air_drag)
  if @hold == :running {
    push -= @outward() * (max(@velocity.dot(@outward()), 0.0) * running_friction)
  }

  @velocity += push * tick_seconds
  speed = @velocity.length()
  if speed > top_speed { @velocity *= top_speed / speed }
}

// Bounces off any enamel that's at the target, and returns where the body fits instead.
fn Dentist.rebound(edit self, target: Vector) -> Vector {
  found = @rope.tooth.surface_near(target, body_radius)
  @is_on_enamel = found is not none
  surface = found else return target
  impact = max(-@velocity.dot(surface.outward), 0.0)
  bounce = if impact > gentlest_bounce { impact * bounciness } else { 0.0 }
  @velocity += surface.outward * (impact + bounce)
  surface.at + surface.outward * body_radius
}

// Goes as near to the target as the rope allows, with this much of it left slack.
fn Dentist.move_toward(edit self, target: Vector, least_slack: Size) {
  var proposal = Point.nearest(target)
  for _ in 0..most_tries {
    :too_short(shortfall, pivot) = @rope.move_end(proposal, least_slack: least_slack) else break
    if @hold == :running and @rope.spare() > 0 {
      @rope.pay_out(shortfall)
    } else {
      proposal = drawn_in(proposal, pivot, shortfall)
    }
  }

  if @rope.route.end != proposal {
    @velocity = vec2(0.0, 0.0)
  } else if proposal != Point.nearest(target) {
    @swing()
  }
}

fn drawn_in(end: Point, pivot: Point, shortfall: Size) -> Point {
  inward = (pivot.position() - end.position()).normalize_or_zero()

  // The extra grain makes up for rounding to the grid.
  Point.nearest(end.position() + inward * geometry.to_centimeters(shortfall + 1))
}

// A taut rope stops any fall along it. If it's only just been gripped, the fall's speed goes into
// the swing, in whichever direction the rope was already turning.
fn Dentist.swing(edit self) {
  falling = @velocity.dot(@outward())
  if falling <= 0.0 { return }
  sideways = @outward().perpendicular()
  drift = @velocity.dot(sideways)
  gained = if @hold != :gripped and not @is_on_enamel { falling * grip_boost } else { 0.0 }
  @velocity = sideways * (drift * drift + gained * gained).sqrt().copysign(drift)
  @hold = :gripped
}
