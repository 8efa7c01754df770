// What one descent has earned.
import ./dentist { ticks_per_second }

pub const cavity_points = 100
pub const longest_streak = 5
pub const streak_seconds = 4

// A cleaning's streak multiplies its points.
pub type Streak = Int where 1 <= it <= longest_streak
pub type Stars = Int where 0 <= it <= 3

pub data Cleaning { cavity: Size, tick: Size, streak: Streak }

pub fn Cleaning.points(self) -> Int { cavity_points * @streak }

pub type Scorecard {
  pub readonly cavity_count: Size,
  pub readonly cleanings: List<Cleaning> = [],
  pub readonly flinches: Size = 0,
  pub readonly score: Size = 0,
  is_streak_broken: Bool = false,
}
  // Each cavity scores once, and nothing else scores at all.
  claim every later in 0..@cleanings.size {
    every earlier in 0..later { @cleanings[earlier].cavity != @cleanings[later].cavity }
  }
  claim every cleaning in @cleanings { cleaning.cavity < @cavity_count }
  claim @score == @cleanings.sum(cleaning => cleaning.points())

pub fn Scorecard.new(cavity_count: Size) -> Scorecard { Scorecard { cavity_count } }

// Whether this card has all that an earlier one had, just as it was, and perhaps more.
pub spec fn Scorecard.follows(self, earlier: Scorecard) -> Bool {
  @cavity_count == earlier.cavity_count
    and @cleanings.size >= earlier.cleanings.size
    and @cleanings[..earlier.cleanings.size] == earlier.cleanings
    and @flinches >= earlier.flinches
}

pub fn Scorecard.is_clean(self, cavity: Int) -> Bool {
  @cleanings.any(cleaning => cleaning.cavity == cavity)
}

pub fn Scorecard.is_spotless(self) -> Bool {
  claim result == every cavity in 0..@cavity_count { @is_clean(cavity) }

  // Counting is enough, since no cavity is on the card twice.
  proof pigeonhole_in_range(@cleanings, cleaning => cleaning.cavity, 0, @cavity_count)
  prove if every cavity in 0..@cavity_count { @is_clean(cavity) } {
    @cavity_count <= @cleanings.size
  } by {
    pigeonhole(range_list(0, @cavity_count), n => n, @cleanings.map(cleaning => cleaning.cavity))
  }

  @cleanings.size == @cavity_count
}

// Returns none if the cavity was already clean.
pub fn Scorecard.clean(edit self, cavity: Size, tick: Size) -> Cleaning? {
  require cavity < @cavity_count
  claim @is_clean(cavity)
  claim (result is none) == old @is_clean(cavity)
  claim if result is none { identical(self, old self) } else { @score > old @score }
  claim if result is some(cleaning) { @cleanings == old @cleanings + [cleaning] }

  if @is_clean(cavity) { return none }
  cleaning = Cleaning { cavity, tick, streak: @streak_at(tick) }
  @cleanings.push(cleaning)
  @score += cleaning.points()
  @is_streak_broken = false
  cleaning
}

// The streak that a cleaning at this tick would have.
pub fn Scorecard.streak_at(self, tick: Size) -> Streak {
  latest = @cleanings.last() else return 1
  if @is_streak_broken or tick - latest.tick > streak_seconds * ticks_per_second { return 1 }
  min(latest.streak + 1, longest_streak)
}

pub fn Scorecard.flinch(edit self) {
  claim @cleanings == old @cleanings

  @flinches += 1
  @is_streak_broken = true
}

pub fn Scorecard.stars(self) -> Stars {
  spec left = @cavity_count - @cleanings.size
  claim (result >= 1) == (@cleanings.size >= left)
  claim (result >= 2) == every cavity in 0..@cavity_count { @is_clean(cavity) }
  claim (result == 3) == (result >= 2 and @flinches == 0)

  if @is_spotless() {
    return if @flinches == 0 { 3 } else { 2 }
  }

  if @cleanings.size * 2 >= @cavity_count { 1 } else { 0 }
}
