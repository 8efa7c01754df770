// The game's sounds, which are all made from sliding tones.
import browser
import storage
import ./rules/dentist { Dentist }
import ./rules/descent { Ending, Event }
import ./rules/geometry { grains_per_centimeter }

live mute_setting = storage.slot("molar.muted", false)
pub live is_muted = @mute_setting.value

var audio: AudioContext? = none

pub fn toggle() { @mute_setting.set(not @is_muted) }

// A browser allows sound only after a click or a key press, so call this from one of those.
pub fn wake() {
  if @audio is none and window.supports("AudioContext") { @audio = AudioContext() }
}

pub fn announce(event: Event) {
  match event {
    // Each cleaning in a streak rings higher than the one before.
    :cleaned(cleaning) => chime(440.0 + 88.0 * F64(cleaning.streak), [1.0, 1.25, 1.5], 0.0)
    :flinched(_) => {
      play(Tone { wave: :sawtooth, from: 150.0, to: 55.0, seconds: 0.8, volume: 0.2 })
      play(Tone { wave: :sawtooth, from: 157.0, to: 52.0, seconds: 0.8, volume: 0.2 })
    }
  }
}

pub fn conclude(ending: Ending) {
  if ending == :spotless {
    chime(523.0, [1.0, 1.25, 1.5, 2.0, 2.5, 3.0], 0.4)
  } else {
    chime(392.0, [1.0, 0.84, 0.67], 0.2)
  }
}

// What can be heard of the rope. It clicks once for each notch that runs out or comes back, and
// twangs as it takes the dentist's weight.
pub type Reel { notch: Int, is_gripped: Bool }

const notch_length = 25 * grains_per_centimeter

pub fn Reel.of(dentist: Dentist) -> Reel {
  Reel { notch: dentist.rope.paid_out / notch_length, is_gripped: dentist.hold == :gripped }
}

pub fn follow_reel(before: Reel, after: Reel) {
  if after.notch != before.notch { ratchet() }
  if after.is_gripped and not before.is_gripped { twang() }
}

fn ratchet() {
  play(Tone { wave: :square, from: 900.0, to: 400.0, seconds: 0.025, volume: 0.025 })
}

fn twang() { play(Tone { from: 110.0, to: 240.0, seconds: 0.22 }) }

// Its pitch slides between two frequencies as it fades.
data Tone {
  wave: OscillatorType = :triangle,
  from: F64,
  to: F64,
  seconds: F64,
  volume: F64 = 0.16,
  delay: F64 = 0.0,
}

fn chime(root: F64, ratios: [F64], delay: F64) {
  for i, ratio in ratios {
    play(Tone { from: root * ratio, to: root * ratio, seconds: 0.5, delay: delay + F64(i) * 0.08 })
  }
}

fn play(tone: Tone) {
  if @is_muted { return }
  context = @audio else return
  start = context.current_time + tone.delay
  end = start + tone.seconds
  source = OscillatorNode(context, type: tone.wave)
  source.frequency.set_value_at_time(tone.from, start)
  source.frequency.exponential_ramp_to_value_at_time(tone.to, end)
  fader = GainNode(context)
  fader.gain.set_value_at_time(tone.volume, start)
  fader.gain.exponential_ramp_to_value_at_time(0.001, end)
  source.connect(fader)
  fader.connect(context.destination)
  source.start(start)
  source.stop(end)
}
