// The state of the game, and how it moves on with each frame.
import storage
import ./button
import ./paint/bursts { Burst, burst_seconds }
import ./rules/dentist { ticks_per_second }
import ./rules/descent { Descent, anchor }
import ./rules/geometry { grains_per_centimeter }
import ./rules/hand { Hand }
import ./rules/patients { Chart, Patient, Regular }
import ./rules/records { Best, Records }
import ./sound

const zoom_seconds = 1.5

// When a descent ends, the camera stays on it for this long before it pulls back.
const linger_seconds = 1.2

pub type Phase = choosing | descending | reviewing

pub var phase = Phase.choosing
pub var is_paused = false
pub live is_playing = @phase == :descending and not @is_paused

pub var patient = Patient.regular(:bramble)
var chart = Chart { plan: Regular.bramble.plan() }
pub var descent = first_descent()

var hand = Hand.player
pub live is_demonstration = @hand is :demonstration(_)

// The camera trails the dentist, and looks at this point.
pub var focus = anchor

// This is 0 when the camera shows the giant's whole head, and 1 when it's in the groove.
pub var closeness = 0.0

// The descent's clock doesn't start until the camera is in.
pub live can_haul =
  @is_playing and @closeness == 1.0 and not @is_demonstration and @descent.can_haul()

// What has happened lately, and is still being shown.
pub var recent: List<Burst> = []

// The part of a tick that the frames so far have left over.
var ticks_due = 0.0
var seconds_since_ending = 0.0

// Someone who's still tapping as the report appears doesn't mean to press its buttons.
pub live is_report_fresh = @phase == :reviewing and @seconds_since_ending < linger_seconds + 0.8

live saved = storage.slot("molar.records", Records {})
pub live three_star_walk_ins = @saved.value.three_star_walk_ins()
pub var is_new_best = false

fn first_descent() -> Descent { Descent(Regular.bramble.plan()) }

pub fn best_for(patient: Patient) -> Best { @saved.value.best(patient) }

pub fn choose(patient: Patient) {
  if patient != @patient { @chart = patient.chart() }
  @phase = :choosing
  @patient = patient
  @descent = Descent(@chart.plan)
  @hand = :player
  @is_new_best = false
  @recent = []
  @ticks_due = 0.0
  @seconds_since_ending = 0.0
}

pub fn start(patient: Patient) {
  sound.wake()
  choose(patient)
  @phase = :descending
}

pub fn demonstrate() {
  script = @chart.demonstration else return
  start(@patient)
  @hand = :demonstration(script)
}

pub fn is_button_down() -> Bool { @hand.is_holding(@descent.ticks, button.is_held) }

pub fn haul() {
  // Asking for a haul plays no tick, and it's still the same descent afterward.
  claim never uses Descent.tick
  claim never uses Descent.new except [first_descent]

  if @can_haul { @descent.start_haul() }
}

pub fn pause() { @is_paused = true }
pub fn resume() { @is_paused = false }

pub fn wants_less_motion() -> Bool { Window.matches_media("(prefers-reduced-motion: reduce)") }

pub fn advance(seconds: F64) {
  // The rules are proved of one descent, so a frame mustn't swap it for a new one.
  claim never uses Descent.new except [first_descent]

  if @is_paused { return }
  for edit burst in @recent { burst.age += seconds }
  @recent.retain(burst => burst.age < burst_seconds)
  if @descent.ending is not none {
    linger(seconds)
  } else if @phase == :descending and @closeness == 1.0 {
    play(seconds)
  }

  move_camera(seconds)
}

fn linger(seconds: F64) {
  @seconds_since_ending += seconds
  if @seconds_since_ending >= linger_seconds { @phase = :reviewing }
}

fn move_camera(seconds: F64) {
  direction = if @phase == :descending { 1.0 } else { -1.0 }
  step = if wants_less_motion() { 1.0 } else { seconds / zoom_seconds }
  @closeness = (@closeness + direction * step).clamp(0.0, 1.0)
  @focus = @focus.mix(@descent.dentist.position(), 1.0 - (-4.0 * seconds).exp())
}

fn play(seconds: F64) {
  @ticks_due += seconds * F64(ticks_per_second)
  while @ticks_due >= 1.0 {
    @ticks_due -= 1.0
    tick()
  }

  // The result is saved at once, in case the player leaves before the report.
  if @descent.ending is some(ending) {
    sound.conclude(ending)
    save_result()
  }
}

fn tick() {
  (hold, notch) = (@descent.dentist.hold, ratchet_notch())
  for event in @descent.tick(is_button_down()) {
    @recent.push(Burst { event })
    sound.announce(event)
  }

  if ratchet_notch() != notch { sound.ratchet() }
  if hold != :gripped and @descent.dentist.hold == :gripped { sound.twang() }
}

// The rope clicks once for each quarter of a meter that runs out or comes back.
fn ratchet_notch() -> Int {
  @descent.dentist.rope.paid_out / (25 * grains_per_centimeter)
}

fn save_result() {
  earned = @hand.earned(@descent) else return
  whose = @patient
  @is_new_best = @saved.change(it => it.enter(whose, earned.score, earned.stars))
}
