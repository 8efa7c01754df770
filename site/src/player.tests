// The steps that the page's tests share.
import json
import test_tabs { BrowserTab, becomes_true, css, open_tab, wait }
import ./rules/numbers { Number }
import ./rules/walk_in { WalkIn }

pub const canvas = css(".stage")

const screens_file: Str = embed "promised_screens.json"

// Phones with and without the browser's bars, both ways up, and then some windows. The scripts in
// test/ read the same file.
pub const screens = json.decode<List<(Int, Int)>>(screens_file) catch _ {
  panic("promised_screens.json is damaged")
}

// A small window and ten frames a second keep these tests quick. A frame is then twelve ticks.
pub fn open_game(address: Str = "/", browser: Str = "tab") -> BrowserTab {
  tab = open_tab(address, browser: browser)
  tab.resize(800, 410)
  tab.set_frame_rate(10)
  tab
}

// Returns on the frame in which the descent's clock starts.
pub fn descend(tab: BrowserTab, label: Str = "Open wide!") {
  tab.click(label)
  while tab.count(css(".prompt")) == 0 { wait(100ms) }
}

// Each press is the tenths of a second to grip for, and then the tenths to hold Space for.
pub fn play(tab: BrowserTab, presses: [(Int, Int)]) {
  for (grip, run) in presses {
    wait(100ms * grip)
    tab.key_down("space")
    wait(100ms * run)
    tab.key_up("space")
  }
}

// This cleans each of Old Bramble's five cavities within four seconds of the one before.
pub const perfect_presses: List<(Int, Int)> = [
  (24, 20), (13, 7), (5, 11), (4, 9), (13, 6), (7, 18), (18, 9),
]

pub fn readings(tab: BrowserTab) -> List<Text> { tab.texts(css(".gauges dd")) }

pub fn is_rope_running(tab: BrowserTab) -> Bool {
  before = readings(tab)[0]
  wait(600ms)
  readings(tab)[0] != before
}

pub fn enter_number(tab: BrowserTab, text: Str) {
  tab.type("Walk-in number", text)
  tab.press("enter")
}

pub fn chosen(tab: BrowserTab) -> List<Text> { tab.texts(css(`.patients [aria-pressed="true"] b`)) }

pub fn demonstrated_presses(number: Number) -> List<(Int, Int)> {
  WalkIn(number).demonstration.presses.map(press => (Int(press.grip), Int(press.run)))
}

// Returns once the report takes clicks.
pub fn wait_for_report(tab: BrowserTab) {
  expect becomes_true(60s, () => tab.count(css(".report:not(.fresh)")) == 1)
}

pub fn hold_to_the_end(tab: BrowserTab) {
  tab.key_down("space")
  wait_for_report(tab)
  tab.key_up("space")
}
