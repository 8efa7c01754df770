// The steps that the page's tests share.
import test_tabs { BrowserTab, css, open_tab, wait }

pub const canvas = css(".stage")

// A small window and ten frames a second keep these tests quick. A frame is then twelve ticks.
pub fn open_game() -> BrowserTab {
  tab = open_tab("/")
  tab.resize(800, 410)
  tab.set_frame_rate(10)
  tab
}

// Returns on the frame in which the descent's clock starts.
pub fn descend(tab: BrowserTab, label: Str = "Open wide!") {
  tab.click(label)
  while tab.count(css(".prompt")) == 0 { wait(100ms) }
}

// Each press is the tenths of a second to grip for, and then the tenths to hold Space for.
pub fn play(tab: BrowserTab, presses: [(Int, Int)]) {
  for (grip, run) in presses {
    wait(100ms * grip)
    tab.key_down("space")
    wait(100ms * run)
    tab.key_up("space")
  }
}

// This cleans each of Old Bramble's five cavities within four seconds of the one before.
pub const perfect_presses: List<(Int, Int)> = [
  (24, 20), (13, 7), (5, 11), (4, 9), (13, 6), (7, 18), (18, 9),
]

pub fn readings(tab: BrowserTab) -> List<Text> { tab.texts(css(".gauges dd")) }

pub fn is_rope_running(tab: BrowserTab) -> Bool {
  before = readings(tab)[0]
  wait(600ms)
  readings(tab)[0] != before
}
