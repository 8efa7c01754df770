import test_tabs { BoundingBox, BrowserTab, css, wait }
import ./player {
  canvas, chosen, descend, hold_to_the_end, is_rope_running, open_game, play, readings,
}

with test_tabs

fn open_phone(address: Str = "/", browser: Str = "tab") -> BrowserTab {
  tab = open_game(address: address, browser: browser)
  tab.resize(390, 664)
  tab
}

// Returns with the first finger on the picture, and Old Bramble's rope running at 18.3 m.
fn fall() -> BrowserTab {
  tab = open_phone()
  descend(tab)
  wait(500ms)
  tab.finger_down(canvas, 100.0, 200.0)
  wait(900ms)
  expect readings(tab)[0] == "18.3 m"
  tab
}

fn put_second_finger_on(tab: BrowserTab, target: Str) {
  box = tab.bounding_box(target)
  tab.finger_down(target, box.width / 2.0, box.height / 2.0, finger: 2)
}

fn tap_with_second_finger(tab: BrowserTab, target: Str) {
  put_second_finger_on(tab, target)
  tab.finger_up(finger: 2)
}

fn is_muted(tab: BrowserTab) -> Bool { tab.attribute("Mute", "aria-pressed") == "true" }

test "a second finger pauses a fall, and the rope is gripped if the first has lifted by the end" {
  set_time_limit(120s)
  tab = fall()
  tap_with_second_finger(tab, "Pause for help")
  wait(1s)
  expect tab.is_visible("Got it") and readings(tab)[0] == "18.3 m"
  tab.finger_up()
  wait(1s)
  tab.tap("Got it")
  wait(1s)
  expect not tab.is_visible("Got it") and readings(tab)[0] == "18.3 m"
  expect tab.is_visible("Hold anywhere, or hold Space")
}

test "a second finger mutes, hauls, starts over and leaves" {
  set_time_limit(120s)
  tab = fall()
  tap_with_second_finger(tab, "Mute")
  expect is_muted(tab) and is_rope_running(tab)
  tap_with_second_finger(tab, "Mute")
  expect not is_muted(tab)
  tap_with_second_finger(tab, "Haul")
  expect tab.is_visible("1 left")
  tap_with_second_finger(tab, "Start over")
  expect tab.is_visible("2 left") and readings(tab)[0] == "20.5 m"
  tap_with_second_finger(tab, "Choose a patient")
  tab.finger_up()
  wait(1s)
  expect chosen(tab) == ["Old Bramble"] and tab.stored(:local, "molar.records") is none
  expect not tab.is_visible("Got it") and not is_muted(tab)
}

test "with no finger holding, a tap, a click and Enter each change Mute just once" {
  set_time_limit(120s)
  tab = open_phone()
  descend(tab)
  tab.tap("Mute")
  expect not is_rope_running(tab) and is_muted(tab)
  tab.click("Mute")
  expect not is_rope_running(tab) and not is_muted(tab)
  tab.press_in("Mute", "enter")
  expect not is_rope_running(tab) and is_muted(tab)
}

type Place = waiting_room | descent | help | report

// The last three say when another finger is on the screen.
type Way = mouse | lone_tap | held_throughout | lifted_during | landed_during

const page = css("main")

fn open_at(place: Place, browser: Str) -> BrowserTab {
  tab = open_phone(address: "/?walkin=9998", browser: browser)
  if place == :waiting_room { tab.type("Walk-in number", "60") } else { descend(tab) }
  if place == :descent { play(tab, [(0, 5)]) }
  if place == :help { tab.press("p") }
  if place == :report { hold_to_the_end(tab) }
  tab
}

fn buttons(tab: BrowserTab, place: Place) -> List<BoundingBox> {
  tab.bounding_boxes(css(if place == :help { ".help button" } else { "button" }))
}

// What the page shows a little after one press of a button.
fn outcome(place: Place, button: Int, way: Way) -> Text {
  tab = open_at(place, "{button} {way.name}")
  box = buttons(tab, place)[button]
  (x, y) = (box.x + box.width / 2.0, box.y + box.height / 2.0)
  if way == :mouse {
    tab.point_at(page, x, y)
    tab.pointer_down()
    tab.pointer_up()
    tab.point_at(page, 5.0, 200.0)
  } else {
    if way is :held_throughout | :lifted_during { tab.finger_down(page, 5.0, 200.0) }
    tab.finger_down(page, x, y, finger: 2)
    if way == :landed_during { tab.finger_down(page, 5.0, 200.0) }
    if way == :lifted_during { tab.finger_up() }
    tab.finger_up(finger: 2)
    if way is :held_throughout | :landed_during { tab.finger_up() }
  }

  wait(500ms)
  shown = "{tab.screen()} with {tab.count(css(".prompt.held"))} holding"
  tab.close()
  shown
}

fn expect_taps_like_clicks(place: Place, ways: [Way]) {
  tab = open_at(place, "counting")
  count = buttons(tab, place).size
  tab.close()
  for button in 0..count {
    clicked = outcome(place, button, :mouse)
    for way in ways { expect (way, outcome(place, button, way)) == (way, clicked) }
  }
}

test "in a descent and its help, a tap on any button does what a click does, whatever other fingers do" {
  set_time_limit(300s)
  expect_taps_like_clicks(each(Place.descent, Place.help), Way.all[1..])
}

test "so does a second finger's tap on any button of the waiting room or a report" {
  set_time_limit(600s)
  expect_taps_like_clicks(each(Place.waiting_room, Place.report), [:held_throughout])
}

test "a second finger that slides off a button presses nothing" {
  set_time_limit(120s)
  tab = fall()
  put_second_finger_on(tab, "Pause for help")
  tab.finger_move("Mute", 20.0, 20.0, finger: 2)
  tab.finger_up(finger: 2)
  expect not tab.is_visible("Got it") and not is_muted(tab)
}

test "a second finger that stays on Haul for longer than the haul uses just one" {
  set_time_limit(120s)
  tab = fall()
  put_second_finger_on(tab, "Haul")
  wait(1500ms)
  tab.finger_up(finger: 2)
  expect tab.is_visible("1 left")
}
