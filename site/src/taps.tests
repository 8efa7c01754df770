import test_tabs { BrowserTab, css, wait }
import ./player { canvas, chosen, descend, is_rope_running, open_game, readings }

with test_tabs

fn open_phone(address: Str = "/") -> BrowserTab {
  tab = open_game(address: address)
  tab.resize(390, 664)
  tab
}

// Returns with the first finger on the picture, and Old Bramble's rope running at 18.3 m.
fn fall() -> BrowserTab {
  tab = open_phone()
  descend(tab)
  wait(500ms)
  tab.finger_down(canvas, 100.0, 200.0)
  wait(900ms)
  expect readings(tab)[0] == "18.3 m"
  tab
}

fn put_second_finger_on(tab: BrowserTab, target: Str) {
  box = tab.bounding_box(target)
  tab.finger_down(target, box.width / 2.0, box.height / 2.0, finger: 2)
}

fn tap_with_second_finger(tab: BrowserTab, target: Str) {
  put_second_finger_on(tab, target)
  tab.finger_up(finger: 2)
}

fn is_muted(tab: BrowserTab) -> Bool { tab.attribute("Mute", "aria-pressed") == "true" }

test "a second finger pauses a fall, and the rope is gripped if the first has lifted by the end" {
  set_time_limit(120s)
  tab = fall()
  tap_with_second_finger(tab, "Pause for help")
  wait(1s)
  expect tab.is_visible("Got it") and readings(tab)[0] == "18.3 m"
  tab.finger_up()
  wait(1s)
  tab.tap("Got it")
  wait(1s)
  expect not tab.is_visible("Got it") and readings(tab)[0] == "18.3 m"
  expect tab.is_visible("Hold anywhere, or hold Space")
}

test "a second finger mutes, hauls, starts over and leaves" {
  set_time_limit(120s)
  tab = fall()
  tap_with_second_finger(tab, "Mute")
  expect is_muted(tab) and is_rope_running(tab)
  tap_with_second_finger(tab, "Mute")
  expect not is_muted(tab)
  tap_with_second_finger(tab, "Haul")
  expect tab.is_visible("1 left")
  tap_with_second_finger(tab, "Start over")
  expect tab.is_visible("2 left") and readings(tab)[0] == "20.5 m"
  tap_with_second_finger(tab, "Choose a patient")
  tab.finger_up()
  wait(1s)
  expect chosen(tab) == ["Old Bramble"] and tab.stored(:local, "molar.records") is none
  expect not tab.is_visible("Got it") and not is_muted(tab)
}

test "with no finger holding, a tap, a click and Enter each change Mute just once" {
  set_time_limit(120s)
  tab = open_phone()
  descend(tab)
  tab.tap("Mute")
  expect not is_rope_running(tab) and is_muted(tab)
  tab.click("Mute")
  expect not is_rope_running(tab) and not is_muted(tab)
  tab.press_in("Mute", "enter")
  expect not is_rope_running(tab) and is_muted(tab)
}
