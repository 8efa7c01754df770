// One trip down a molar, from the first swing to whichever way it ends.
import vectors { vec2 }
import ./dentist { Dentist, body_radius, ticks_per_second }
import ./geometry { Point, Segment, Vector, grains_per_centimeter, grains_per_meter }
import ./molar { Molar, Plan, carve, gum_depth }
import ./rope { Rope }
import ./scorecard { Cleaning, Scorecard }
import ./tooth { Surface }

pub const brush_reach = 66.0
pub const tender_radius = 26.0
pub const flinch_limit = 3

// The rope is tied to a toothpick that lies across the cusps.
pub const anchor = vec2(0.0, -14.0)
const first_position = vec2(-70.0, 120.0)

// A flinch throws the dentist off and shakes some rope loose. The giant is then numb for a moment.
const flinch_speed = 380.0
const slip_ticks = ticks_per_second / 2
const numb_ticks = ticks_per_second * 2

// A haul winds in this many grains over its ticks, but always leaves a meter out.
pub const hauls_per_descent = 2
const haul_ticks = ticks_per_second
const haul_length = 2 * grains_per_meter
const shortest_rope = grains_per_meter

const last_swing_ticks = ticks_per_second * 4

// A wild enough swing can reach the top of a cusp. From this far out, the enamel is level and then
// slopes away, so nothing would bring the dentist back into the groove.
const top_of_the_cusps = 680.0

pub type Ending = spotless | spat_out | out_of_rope | landed | overboard
pub type Event = cleaned(Cleaning) | flinched(Surface)

pub type Descent {
  pub readonly molar: Frozen<Molar>,
  pub readonly dentist: Dentist,
  pub readonly scorecard: Scorecard,
  pub readonly ticks: Size = 0,
  pub readonly ending: Ending? = none,
  pub readonly hauls_left: Size = hauls_per_descent,
  haul_ticks_left: Size = 0,
  flinched_at: Size? = none,
  ticks_without_rope: Size = 0,
}
  // The rope is checked against the tooth that's drawn, and that never changes.
  claim @dentist.rope.tooth.value == @molar.tooth
  claim every method { identical(@molar, old @molar) }
  // A scorecard has no cavity twice, and nothing ever comes off this one. So each scores once.
  claim @scorecard.cavity_count == @molar.cavities.size
  claim every method { @scorecard.follows(old @scorecard) }
  // It's one rope from start to finish, which only unwraps in reverse.
  claim every method { @dentist.rope.follows(old @dentist.rope) }
  // Rope only comes back during a haul.
  claim every method {
    old @is_hauling() or @dentist.rope.paid_out >= old @dentist.rope.paid_out
  }
  // No descent has more than two. Only using one up adds time for hauling, and a second at most.
  claim @hauls_left <= 2 and @haul_ticks_left <= ticks_per_second
  claim every method { @hauls_left <= old @hauls_left }
  claim every method {
    @haul_ticks_left <= old @haul_ticks_left or @hauls_left < old @hauls_left
  }
  // Whatever comes back is taken off what could still come back, so that's four meters in all.
  claim every method {
    old @dentist.rope.paid_out - @dentist.rope.paid_out <= old @haulable() - @haulable()
  }
  claim if @is_hauling() { @dentist.rope.paid_out > shortest_rope }
  // Only a tick moves the clock, ends the descent, or counts or times a flinch. So what's proved of
  // those across ticks, such as the two seconds between flinches, holds whatever comes in between.
  claim every pub method except [tick] {
    @ticks == old @ticks
      and @ticks_without_rope == old @ticks_without_rope
      and @ending == old @ending
      and @scorecard.flinches == old @scorecard.flinches
      and @flinched_at == old @flinched_at
  }

pub fn Descent.new(plan: Plan) -> Descent {
  claim result.hauls_left == 2 and not result.is_hauling()

  molar = carve(plan)
  length = Int(plan.rope_meters) * grains_per_meter
  rope = Rope.hang(molar.tooth, Point.nearest(anchor), Point.nearest(first_position), length)
  Descent {
    dentist: Dentist(rope else panic("there's no room to hang the rope"), vec2(0.0, 0.0)),
    scorecard: Scorecard(molar.cavities.size),
    molar: Frozen.of(molar),
  }
}

pub fn Descent.tick(edit self, is_holding: Bool) -> List<Event> {
  claim if old @ending is none { @ticks == old @ticks + 1 } else { identical(self, old self) }

  // The page shows points for just the cleanings that this tick added to the scorecard.
  claim @scorecard.cleanings == old @scorecard.cleanings + cleanings_in(result)

  // The rope only runs while the button is held, or for half a second after a flinch.
  claim if @dentist.rope.paid_out > old @dentist.rope.paid_out and not is_holding {
    old @flinched_at is some(tick) and 2 * (@ticks - tick) < ticks_per_second
  }

  // It doesn't run during a haul, which counts down, leaves a meter out, and ends at a flinch.
  claim if old @is_hauling() { @dentist.rope.paid_out <= old @dentist.rope.paid_out }
  claim if old @is_hauling() and old @ending is none { @haul_ticks_left < old @haul_ticks_left }
  claim @dentist.rope.paid_out >= min(old @dentist.rope.paid_out, 100 * grains_per_centimeter)
  claim if @scorecard.flinches > old @scorecard.flinches { not @is_hauling() }
  claim @hauls_left == old @hauls_left

  // A flinch is counted once and timed, and never comes within two seconds of the last.
  claim @scorecard.flinches
    == old @scorecard.flinches + result.count(event => event is :flinched(_))
  claim if @scorecard.flinches == old @scorecard.flinches {
    @flinched_at == old @flinched_at
  } else {
    @scorecard.flinches == old @scorecard.flinches + 1 and @flinched_at == @ticks
  }

  claim if @scorecard.flinches > old @scorecard.flinches and old @flinched_at is some(tick) {
    @ticks - tick >= 2 * ticks_per_second
  }

  // A clean tooth always ends it as spotless, even if the third flinch comes in the same tick.
  claim if old @ending is none { (@ending == :spotless) == @scorecard.is_spotless() }
  claim if old @ending is none and @ending != :spotless {
    (@ending == :spat_out) == (@scorecard.flinches >= 3)
  }

  if @ending is not none { return [] }
  @ticks += 1
  if @is_hauling() {
    @wind_in()
  } else {
    @dentist.tick(is_holding or @has_flinched_within(slip_ticks))
  }

  if @dentist.rope.spare() == 0 { @ticks_without_rope += 1 }
  var events = @brush()
  if @touched_tender_spot() is some(spot) { events.push(@flinch(spot)) }
  @ending = @ending_now()
  events
}

spec fn cleanings_in(events: [Event]) -> [Cleaning] {
  events.flat_map(event => if event is :cleaned(cleaning) { [cleaning] } else { [] })
}

// This does nothing if a haul can't start now.
pub fn Descent.start_haul(edit self) {
  spec rope = old @dentist.rope
  spec would_slip =
    old @flinched_at is some(tick) and 2 * (old @ticks + 1 - tick) < ticks_per_second
  spec is_refused = old @hauls_left == 0
    or old @is_hauling()
    or would_slip
    or rope.paid_out <= 100 * grains_per_centimeter
    or rope.paid_out == rope.full_length
    or old @ending is not none
  claim if is_refused { identical(self, old self) }

  // It uses up one haul, and costs nothing else.
  claim if not is_refused {
    @hauls_left == old @hauls_left - 1 and @haul_ticks_left == ticks_per_second
  }

  claim identical(self, Descent {
    ..old self,
    hauls_left: @hauls_left,
    haul_ticks_left: @haul_ticks_left,
  })

  if not @can_haul() { return }
  @hauls_left -= 1
  @haul_ticks_left = haul_ticks
}

pub fn Descent.can_haul(self) -> Bool {
  // A haul would start with the next tick, so what matters is whether that tick would slip.
  is_slipping = @has_flinched_within(slip_ticks - 1)
  @hauls_left > 0
    and not @is_hauling()
    and not is_slipping
    and @dentist.rope.paid_out > shortest_rope
    and @dentist.rope.spare() > 0
    and @ending is none
}

pub fn Descent.is_hauling(self) -> Bool { @haul_ticks_left > 0 }

// The most rope that could still come back, at two meters a haul and two meters a second.
spec fn Descent.haulable(self) -> Int {
  meter = 100 * grains_per_centimeter
  2 * meter * @hauls_left + 2 * meter * @haul_ticks_left / ticks_per_second
}

// A tick's share isn't a whole number of grains, so this rounds what's left of the haul instead.
fn Descent.wind_in(edit self) {
  require @is_hauling()

  share = length_wound_in(@haul_ticks_left) - length_wound_in(@haul_ticks_left - 1)
  @dentist.haul(min(share, @dentist.rope.paid_out - shortest_rope))
  @haul_ticks_left = if @dentist.rope.paid_out > shortest_rope { @haul_ticks_left - 1 } else { 0 }
}

fn length_wound_in(ticks: Size) -> Size { haul_length * ticks / haul_ticks }

pub fn Descent.is_wincing(self) -> Bool { @has_flinched_within(numb_ticks) }

fn Descent.has_flinched_within(self, ticks: Int) -> Bool {
  @flinched_at is some(tick) and @ticks - tick < ticks
}

fn Descent.brush(edit self) -> List<Event> {
  claim @scorecard.cleanings == old @scorecard.cleanings + cleanings_in(result)
  claim every event in result { event is :cleaned(_) }

  var events = List<Event>()
  for number, cavity in @molar.cavities {
    if not can_reach(@dentist, cavity, brush_reach) { continue }
    if @scorecard.clean(number, @ticks) is some(cleaning) { events.push(:cleaned(cleaning)) }
  }

  events
}

fn Descent.touched_tender_spot(self) -> Surface? {
  if @is_wincing() { return none }
  @molar.tender_spots.first_where(spot => can_reach(@dentist, spot, tender_radius + body_radius))
}

// Nothing can be reached through the tooth, however thin it is there.
fn can_reach(dentist: Dentist, spot: Surface, reach: F64) -> Bool {
  if (dentist.position() - spot.at).length() > reach { return false }
  sight_line = Segment {
    from: dentist.rope.route.end,
    to: Point.nearest(spot.at + spot.outward * 8.0),
  }

  dentist.rope.tooth.is_clear_of(sight_line)
}

fn Descent.flinch(edit self, spot: Surface) -> Event {
  @scorecard.flinch()
  @flinched_at = @ticks
  @haul_ticks_left = 0
  @dentist.throw(spot.outward * flinch_speed)
  :flinched(spot)
}

fn Descent.ending_now(self) -> Ending? {
  if @scorecard.is_spotless() { return :spotless }
  if @scorecard.flinches >= flinch_limit { return :spat_out }
  if @dentist.position().y + body_radius >= gum_depth { return :landed }
  if @dentist.position().x.abs() > top_of_the_cusps { return :overboard }
  if @ticks_without_rope >= last_swing_ticks { return :out_of_rope }
  none
}
