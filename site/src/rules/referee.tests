// A plain model of a descent, for the tests to compare the real one with. It shares the physics and
// the tooth. Its rules and numbers are written out on purpose, so don't import them.
import vectors { vec2 }
import ./blocks { at }
import ./dentist { Dentist }
import ./descent { Descent, Ending }
import ./geometry { Point, Segment, Vector }
import ./molar { Plan, carve }
import ./rope { Rope }
import ./tooth { Surface }

const second = 120
const long_ago = -1_000_000

type Referee {
  plan: Plan,
  dentist: Dentist,
  now: Int = 0,
  cleaned: List<Int> = [],
  score: Int = 0,
  streak: Int = 0,
  last_cleaning: Int = long_ago,
  flinches: Int = 0,
  last_flinch: Int = long_ago,
  ticks_without_rope: Int = 0,
  hauls_used: Int = 0,
  haul_started: Int = long_ago,
  hauled: Int = 0,
}

// Plays a descent beside the model, and returns it once it ends or the button's states run out.
// A haul is asked for whenever the number of ticks so far is in `asks`.
pub fn refereed(plan: Plan, button_states: [Bool], asks: [Int] = []) -> Descent {
  length = Int(plan.rope_meters) * 10_000
  rope =
    Rope.hang(carve(plan).tooth, at(0.0, -14.0), at(-70.0, 120.0), length) else panic("no room")
  var referee = Referee { plan, dentist: Dentist(rope, vec2(0.0, 0.0)) }
  var descent = Descent(plan)
  for tick, is_holding in button_states {
    if asks.has(tick) {
      descent.start_haul()
      referee.ask_for_haul()
    }

    _ = descent.tick(is_holding)
    referee.tick(is_holding)
    card = descent.scorecard
    expect descent.dentist.position() == referee.dentist.position()
    expect descent.dentist.rope.paid_out == referee.dentist.rope.paid_out
    expect (descent.hauls_left, descent.is_hauling())
      == (2 - referee.hauls_used, referee.is_hauling())
    expect card.cleanings.map(cleaning => cleaning.cavity) == referee.cleaned
    expect (card.score, card.flinches, card.stars())
      == (referee.score, referee.flinches, referee.stars())
    expect descent.ending == referee.ending()
    if descent.ending is not none { break }
  }

  descent
}

// Whether the next tick is part of a haul.
fn Referee.is_hauling(self) -> Bool { @now < @haul_started + second }

fn Referee.ask_for_haul(edit self) {
  if @hauls_used == 2 or @is_hauling() or @now < @last_flinch + 59 { return }
  if @dentist.rope.paid_out <= 10_000 or @ticks_without_rope > 0 { return }
  @hauls_used += 1
  @haul_started = @now
  @hauled = 0
}

// The rope that's come back keeps up with two meters a second, to the grain.
fn Referee.haul(edit self) {
  before = @dentist.rope.paid_out
  due = min((20_000 * (@now - @haul_started)).ceil_div(second) - @hauled, before - 10_000)
  @dentist.haul(due)
  expect @dentist.rope.paid_out == before - due
  @hauled += due
  if @dentist.rope.paid_out == 10_000 { @haul_started = long_ago }
}

fn Referee.tick(edit self, is_holding: Bool) {
  is_hauling = @is_hauling()
  @now += 1
  if is_hauling {
    @haul()
  } else {
    @dentist.tick(is_holding or @now < @last_flinch + second / 2)
  }

  if @dentist.rope.paid_out == @dentist.rope.full_length { @ticks_without_rope += 1 }
  for number, cavity in @plan.cavities {
    if @cleaned.has(number) or @spot_within(cavity, 66.0) is none { continue }
    @streak = if @now <= @last_cleaning + 4 * second { @streak + 1 } else { 1 }
    @score += 100 * min(@streak, 5)
    @cleaned.push(number)
    @last_cleaning = @now
  }

  for tender_spot in @plan.tender_spots {
    spot = @spot_within(tender_spot, 42.0) else continue
    if @now < @last_flinch + 2 * second { continue }
    @dentist.throw(spot.outward * 380.0)
    @flinches += 1
    @streak = 0
    @last_flinch = @now
    @haul_started = long_ago
  }
}

// The enamel that a plan's spot lies on, if that's within reach and the dentist can see it.
fn Referee.spot_within(self, planned: Vector, reach: F64) -> Surface? {
  if (planned - @dentist.position()).length() > 200.0 { return none }
  tooth = @dentist.rope.tooth
  spot = try tooth.surface_near(planned, 120.0)
  sight_line = Segment {
    from: @dentist.rope.route.end,
    to: Point.nearest(spot.at + spot.outward * 8.0),
  }

  is_near = (spot.at - @dentist.position()).length() <= reach
  if is_near and tooth.is_clear_of(sight_line) { spot } else { none }
}

fn Referee.stars(self) -> Int {
  share = F64(@cleaned.size) / F64(@plan.cavities.size)
  [share >= 0.5, share == 1.0, share == 1.0 and @flinches == 0].count(is_earned => is_earned)
}

fn Referee.ending(self) -> Ending? {
  position = @dentist.position()
  if @cleaned.size == @plan.cavities.size { return :spotless }
  if @flinches == 3 { return :spat_out }
  if position.y >= 2484.0 { return :landed }
  if position.x < -680.0 or position.x > 680.0 { return :overboard }
  if @ticks_without_rope == 4 * second { return :out_of_rope }
  none
}
