import test_tabs { BrowserTab, css, wait }
import ./player {
  canvas, chosen, descend, fall, hold_to_the_end, is_rope_running, open_game, play,
  put_second_finger_on, rope, tap_with_second_finger,
}
import ./saves { stored_records }

with test_tabs

fn open_phone() -> BrowserTab {
  tab = open_game()
  tab.resize(390, 664)
  tab
}

fn fall_with_one_finger() -> BrowserTab {
  tab = open_phone()
  fall(tab, () => tab.finger_down(canvas, 100.0, 200.0))
  tab
}

fn is_muted(tab: BrowserTab) -> Bool { tab.attribute("Mute", "aria-pressed") == "true" }

test "a second finger pauses a fall, and the rope is gripped if the first has lifted by the end" {
  set_time_limit(120s)
  tab = fall_with_one_finger()
  tap_with_second_finger(tab, "Pause for help")
  wait(1s)
  expect tab.is_visible("Got it") and rope(tab) == "18.3 m"
  tab.finger_up()
  wait(1s)
  tab.tap("Got it")
  wait(1s)
  expect not tab.is_visible("Got it") and rope(tab) == "18.3 m"
  expect tab.is_visible("Hold anywhere, or hold Space")
}

test "a second finger mutes, hauls, starts over and leaves" {
  set_time_limit(120s)
  tab = fall_with_one_finger()
  tap_with_second_finger(tab, "Mute")
  expect is_muted(tab) and is_rope_running(tab)
  tap_with_second_finger(tab, "Mute")
  expect not is_muted(tab)
  tap_with_second_finger(tab, "Haul")
  expect tab.is_visible("1 left")
  tap_with_second_finger(tab, "Start over")
  expect tab.is_visible("2 left") and rope(tab) == "20.5 m"
  tap_with_second_finger(tab, "Choose a patient")
  tab.finger_up()
  wait(1s)
  expect chosen(tab) == ["Old Bramble"] and stored_records(tab) is none
  expect not tab.is_visible("Got it") and not is_muted(tab)
}

test "with no finger holding, a tap, a click and Enter each change Mute just once" {
  set_time_limit(120s)
  tab = open_phone()
  descend(tab)
  tab.tap("Mute")
  expect not is_rope_running(tab) and is_muted(tab)
  tab.click("Mute")
  expect not is_rope_running(tab) and not is_muted(tab)
  tab.press_in("Mute", "enter")
  expect not is_rope_running(tab) and is_muted(tab)
}

type Place = waiting_room | descent | help | report

// The last three say when another finger is on the screen.
type Way = mouse | lone_tap | held_throughout | lifted_during | landed_during

// Starts again with nothing saved, and goes to this place. Returns the element that holds its
// buttons.
fn go_to(tab: BrowserTab, place: Place) -> Text {
  for key in tab.stored_keys(:local) { tab.store(:local, key, none) }
  tab.visit("/?walkin=9998")
  if place == :waiting_room { tab.type("Walk-in number", "60") } else { descend(tab) }
  match place {
    :waiting_room => {}
    :descent => play(tab, [(0, 5)])
    :help => tab.press("p")
    :report => hold_to_the_end(tab)
  }

  if place == :help { ".help" } else { "main" }
}

// What the page shows a little after one press of a button.
fn outcome(tab: BrowserTab, place: Place, button: Int, way: Way) -> Text {
  holder = go_to(tab, place)
  (area, box) = (css(holder), tab.bounding_boxes(css("{holder} button"))[button])
  corner = tab.bounding_box(area)
  (x, y) = (box.x + box.width / 2.0 - corner.x, box.y + box.height / 2.0 - corner.y)
  if way == :mouse {
    tab.point_at(area, x, y)
    tab.pointer_down()
    tab.pointer_up()
  } else {
    if way is :held_throughout | :lifted_during { tab.finger_down(area, 5.0, 200.0) }
    tab.finger_down(area, x, y, finger: 2)
    if way == :landed_during { tab.finger_down(area, 5.0, 200.0) }
    if way == :lifted_during { tab.finger_up() }
    tab.finger_up(finger: 2)
    if way is :held_throughout | :landed_during { tab.finger_up() }
  }

  wait(200ms)
  shown = "{tab.screen()} with {tab.count(css(".prompt.held"))} holding"

  // Random gives another number each time.
  if chosen(tab) is [name] and name.starts_with("No. ") and name != "No. 9,998" {
    return shown.replace(name, "Another number")
  }

  shown
}

fn expect_taps_like_clicks(place: Place, ways: [Way]) {
  tab = open_phone()
  tab.set_reduced_motion(true)
  for button in 0..tab.count(css("{go_to(tab, place)} button")) {
    clicked = outcome(tab, place, button, :mouse)
    for way in ways {
      expect (way, outcome(tab, place, button, way)) == (way, clicked)
    }
  }
}

test "in a descent and its help, a tap on any button does what a click does, whatever other fingers do" {
  set_time_limit(300s)
  expect_taps_like_clicks(each(Place.descent, Place.help), Way.all[1..])
}

test "in the waiting room and a report, a second finger's tap on any button does what a click does" {
  set_time_limit(600s)
  expect_taps_like_clicks(each(Place.waiting_room, Place.report), [:held_throughout])
}

test "a second finger's tap counts when both fingers have drifted, as real ones do" {
  set_time_limit(120s)
  tab = fall_with_one_finger()
  tab.finger_move(canvas, 160.0, 300.0)
  put_second_finger_on(tab, "Mute")
  tab.finger_move("Mute", 26.0, 26.0, finger: 2)
  tab.finger_up(finger: 2)
  expect is_muted(tab) and is_rope_running(tab)
}

test "a pinch that begins and ends on a button doesn't press it" {
  set_time_limit(120s)
  tab = open_phone()
  brine = css(".patients button", showing: "Captain Brine")
  tab.finger_down(css("h1"), 20.0, 10.0)
  put_second_finger_on(tab, brine)
  tab.finger_move(css("h1"), 20.0, -150.0)
  tab.finger_up(finger: 2)
  tab.finger_up()
  expect chosen(tab) == ["Old Bramble"]
}

test "a finger doesn't press a button that appears beneath it" {
  set_time_limit(120s)
  tab = open_phone()
  wait(1s)
  brine = tab.bounding_box(css(".patients b", text: "Captain Brine"))
  tab.press("p")
  help = tab.bounding_box(css(".help"))
  tab.finger_down(css(".help"), brine.x + 10.0 - help.x, brine.y + 10.0 - help.y)
  tap_with_second_finger(tab, "Got it")
  tab.finger_up()
  expect not tab.is_visible("Got it") and chosen(tab) == ["Old Bramble"]
}

test "a second finger that slides off a button presses nothing" {
  set_time_limit(120s)
  tab = fall_with_one_finger()
  put_second_finger_on(tab, "Pause for help")
  tab.finger_move("Mute", 20.0, 20.0, finger: 2)
  tab.finger_up(finger: 2)
  expect not tab.is_visible("Got it") and not is_muted(tab)
}

test "a second finger that stays on Haul for longer than the haul uses just one" {
  set_time_limit(120s)
  tab = fall_with_one_finger()
  put_second_finger_on(tab, "Haul")
  wait(1500ms)
  tab.finger_up(finger: 2)
  expect tab.is_visible("1 left")
}
