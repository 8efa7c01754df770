// Who's in the chair, how their descent stands, and what each frame does to it.
import ./bests
import ./button
import ./paint/bursts { Burst, burst_seconds }
import ./rules/descent { Descent }
import ./rules/hand { Hand }
import ./rules/patients { Chart, Patient, Regular }
import ./sound
import ./timing
import ./viewpoint

const first_patient = Regular.bramble

pub type Phase = choosing | descending | reviewing

pub var phase = Phase.choosing
pub var is_paused = false
pub live is_playing = @phase == :descending and not @is_paused
pub live is_report_fresh = @phase == :reviewing and not timing.is_report_settled

// A descent's clock waits for the camera to go in.
pub live has_clock_started = @phase == :descending and viewpoint.is_in_groove

pub var patient = Patient.regular(first_patient)
var chart = Chart { plan: first_patient.plan() }
pub var descent = first_descent()
pub var is_new_best = false

var hand = Hand.player
pub live is_demonstration = @hand is :demonstration(_)

pub live can_haul =
  @is_playing and @has_clock_started and not @is_demonstration and @descent.can_haul()

// What has happened lately, and is still being shown.
pub var recent: List<Burst> = []

// Code that reads `descent` counts as using whatever made its first value. That has a function of
// its own so that the claims in `haul` and `advance` can allow it, and no other new descent.
fn first_descent() -> Descent { Descent(first_patient.plan()) }

pub fn choose(patient: Patient) {
  if patient != @patient { @chart = patient.chart() }
  @phase = :choosing
  @patient = patient
  @descent = Descent(@chart.plan)
  @hand = :player
  @is_new_best = false
  @recent = []
  timing.reset()
}

pub fn start(patient: Patient) {
  sound.wake()
  choose(patient)
  @phase = :descending
}

pub fn demonstrate() {
  script = @chart.demonstration else return
  start(@patient)
  @hand = :demonstration(script)
}

pub fn is_button_down() -> Bool { @hand.is_holding(@descent.ticks, button.is_held) }

pub fn haul() {
  // Asking for a haul plays no tick, and it's still the same descent afterward.
  claim never uses Descent.tick
  claim never uses Descent.new except [first_descent]

  if @can_haul { @descent.start_haul() }
}

pub fn pause() { @is_paused = true }
pub fn resume() { @is_paused = false }

pub fn advance(seconds: F64) {
  // The rules are proved of one descent, so a frame mustn't swap it for a new one.
  claim never uses Descent.new except [first_descent]

  if @is_paused { return }
  for edit burst in @recent { burst.age += seconds }
  @recent.retain(burst => burst.age < burst_seconds)
  if @descent.ending is not none {
    timing.pass_after_ending(seconds)
    if timing.is_report_due { @phase = :reviewing }
  } else if @has_clock_started {
    play(seconds)
  }

  viewpoint.follow(@descent.dentist.position(), @phase == :descending, seconds)
}

fn play(seconds: F64) {
  for _ in 0..timing.take_ticks(seconds) { tick() }

  // The result is saved at once, in case the player leaves before the report.
  if @descent.ending is some(ending) {
    sound.conclude(ending)
    @is_new_best = bests.save_result(@patient, @hand, @descent)
  }
}

fn tick() {
  reel = sound.Reel.of(@descent.dentist)
  for event in @descent.tick(is_button_down()) {
    @recent.push(Burst { event })
    sound.announce(event)
  }

  sound.follow_reel(reel, sound.Reel.of(@descent.dentist))
}
