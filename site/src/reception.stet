// How a patient is picked in the waiting room: from the list, by date, chance, number or link.
import browser
import locale
import router
import ./game
import ./rules/numbers { Number, last_number, number_of_the_day, parse_number }
import ./rules/patients { Patient }

pub var todays_number = number_for_today()
pub var typed = ""

// Whether the latest number that was asked for is no walk-in's.
pub var is_refusing = false

fn number_for_today() -> Number {
  number_of_the_day(locale.local_date(Clock.now()) else panic("the device has no time zone"))
}

// Midnight can come while the room is open, or while the device is asleep.
task watch_the_date {
  run while game.phase == :choosing

  loop {
    @todays_number = number_for_today()
    await sleep(1s)
  }
}

pub fn link_to(number: Number) -> Text {
  "{window.location.origin}{window.location.pathname}?walkin={number}"
}

task follow_link {
  if router.query("walkin") is some(text) { ask_for(text) }
}

pub fn set_typed(text: Str) {
  @typed = text
  @is_refusing = false
}

pub fn choose(patient: Patient) {
  set_typed("")
  game.choose(patient)
}

pub fn choose_at_random() { choose(:walk_in(1 + Random.below(last_number))) }

pub fn ask_for(text: Str) {
  if parse_number(text) is some(number) { choose(:walk_in(number)) } else { @is_refusing = true }
}

// Someone who types a number and goes straight to the big button means to play that number.
pub fn start() {
  if not @typed.is_blank() and not @is_refusing {
    ask_for(copy @typed)
    if @is_refusing { return }
  }

  set_typed("")
  game.start(game.patient)
}
