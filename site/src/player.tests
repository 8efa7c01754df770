// The steps that the page's tests share.
import test_tabs { BrowserTab, becomes_true, css, open_tab, wait }
import ./rules/numbers { Number }
import ./rules/presses { GripAndRun, winning_presses }
import ./rules/walk_in { WalkIn }

pub const canvas = css(".stage")

// A small window and ten frames a second keep these tests quick. A frame is then twelve ticks.
pub fn open_game(address: Str = "/", browser: Str = "tab") -> BrowserTab {
  tab = open_tab(address, browser: browser)
  tab.resize(800, 410)
  tab.set_frame_rate(10)
  tab
}

// Returns on the frame in which the descent's clock starts.
pub fn descend(tab: BrowserTab, label: Str = "Open wide!", frame: Duration = 100ms) {
  tab.click(label)
  while tab.count(css(".prompt")) == 0 { wait(frame) }
}

// Plays these with Space. Their lengths are in frames.
pub fn play(tab: BrowserTab, presses: [GripAndRun], frame: Duration = 100ms) {
  for (grip, run) in presses {
    wait(frame * grip)
    tab.key_down("space")
    wait(frame * run)
    tab.key_up("space")
  }
}

// This cleans each of Old Bramble's five cavities within four seconds of the one before.
pub const perfect_presses = winning_presses(:bramble)

// The gauges' Rope, Cleaned, Flinches and Score. Flinches has no words.
pub fn readings(tab: BrowserTab) -> List<Text> { tab.texts(css(".gauges dd")) }
pub fn rope(tab: BrowserTab) -> Text { readings(tab)[0] }
pub fn hauls(tab: BrowserTab) -> Text { tab.texts(css("#hauls-left")).join(" ") }

pub fn is_haul_dimmed(tab: BrowserTab) -> Bool {
  tab.attribute(css(".haul"), "aria-disabled") == "true"
}

// The report's Cleaned, Flinches, Score and Best.
pub fn figures(tab: BrowserTab) -> List<Text> { tab.texts(css(".report dd")) }

pub fn is_rope_running(tab: BrowserTab) -> Bool {
  before = rope(tab)
  wait(600ms)
  rope(tab) != before
}

// Returns with Old Bramble's rope still running, at 18.3 m. `hold` puts the button down.
pub fn fall(tab: BrowserTab, hold: fn()) {
  descend(tab)
  wait(500ms)
  hold()
  wait(900ms)
  expect (rope(tab), hauls(tab)) == ("18.3 m", "2 left") and not is_haul_dimmed(tab)
}

pub fn put_second_finger_on(tab: BrowserTab, target: Str) {
  box = tab.bounding_box(target)
  tab.finger_down(target, box.width / 2.0, box.height / 2.0, finger: 2)
}

// This is a real tap, which doesn't ask first whether the button is dimmed.
pub fn tap_with_second_finger(tab: BrowserTab, target: Str) {
  put_second_finger_on(tab, target)
  tab.finger_up(finger: 2)
}

pub fn enter_number(tab: BrowserTab, text: Str) {
  tab.type("Walk-in number", text)
  tab.press("enter")
}

pub fn chosen(tab: BrowserTab) -> List<Text> { tab.texts(css(`.patients [aria-pressed="true"] b`)) }

pub fn demonstrated_presses(number: Number) -> List<GripAndRun> {
  WalkIn(number).demonstration.presses.map(press => (Int(press.grip), Int(press.run)))
}

// Returns once the report takes clicks.
pub fn wait_for_report(tab: BrowserTab) {
  expect becomes_true(60s, () => tab.count(css(".report:not(.fresh)")) == 1)
}

pub fn hold_to_the_end(tab: BrowserTab) {
  tab.key_down("space")
  wait_for_report(tab)
  tab.key_up("space")
}
