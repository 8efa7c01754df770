import test_tabs { BrowserTab, becomes_true, css, wait }
import ./player {
  canvas, descend, fall, figures, hauls, is_haul_dimmed, is_rope_running, open_game, play, rope,
  tap_with_second_finger, wait_for_report,
}
import ./screens { Screen, cramped_screens, is_on_screen, promised_screens }

with test_tabs

fn fall_and_let_go() -> BrowserTab {
  tab = open_game()
  fall(tab, () => tab.key_down("space"))
  tab.key_up("space")
  tab
}

test "↑ hauls two meters in a second, twice, and a new descent has two more" {
  set_time_limit(120s)
  tab = fall_and_let_go()
  tab.press("up")
  wait(500ms)
  expect rope(tab) == "19.3 m" and tab.is_visible("Winding in") and is_haul_dimmed(tab)
  wait(500ms)
  expect (rope(tab), hauls(tab)) == ("20.3 m", "1 left")

  tab.press("up")
  wait(1s)
  expect (rope(tab), hauls(tab)) == ("21.0 m", "0 left")
  tab.key_down("space")
  expect becomes_true(5s, () => rope(tab) < "19.5 m")
  tab.key_up("space")
  tab.press("up")
  expect not is_rope_running(tab) and hauls(tab) == "0 left" and is_haul_dimmed(tab)
  tab.press("r")
  expect (rope(tab), hauls(tab)) == ("20.5 m", "2 left")
}

test "↑ does nothing while the camera goes in, or with only a meter out" {
  set_time_limit(120s)
  tab = open_game()
  tab.click("Open wide!")
  wait(500ms)
  tab.press("up")
  expect is_haul_dimmed(tab)
  wait(3s)
  expect (rope(tab), hauls(tab)) == ("20.5 m", "2 left")
  for _ in 0..2 {
    tab.press("up")
    wait(1s)
    expect (rope(tab), hauls(tab)) == ("21.0 m", "1 left")
  }
}

// The player is holding throughout, and `again` comes halfway through the haul.
fn expect_one_haul_while_holding(tab: BrowserTab, again: fn()) {
  wait(500ms)
  expect rope(tab) == "19.3 m"
  again()
  wait(500ms)
  expect rope(tab) == "20.3 m"
  wait(1s)
  expect rope(tab) < "20.3 m" and hauls(tab) == "1 left"
}

test "a held rope runs again after a haul, and a second ↑ meanwhile uses none up" {
  set_time_limit(120s)
  tab = open_game()
  fall(tab, () => tab.key_down("space"))
  tab.press("up")
  expect_one_haul_while_holding(tab, () => tab.press("up"))
}

test "keeping ↑ down, or Enter on the button, starts just one haul" {
  set_time_limit(120s)
  key = each("up", "enter")
  tab = open_game()
  fall(tab, () => tab.key_down("space"))
  if key == "enter" { tab.focus("Haul") }
  tab.key_down(key)
  expect_one_haul_while_holding(tab, () => tab.key_repeat(key))
  tab.key_repeat(key)
  tab.key_up(key)
  expect hauls(tab) == "1 left" and not is_haul_dimmed(tab)
}

test "the help pauses a haul, and ↑ does nothing behind it" {
  set_time_limit(120s)
  tab = fall_and_let_go()
  tab.press("up")
  wait(500ms)
  tab.press("p")
  tab.press("up")
  wait(2s)
  expect rope(tab) == "19.3 m"
  tab.click("Got it")
  wait(500ms)
  expect (rope(tab), hauls(tab)) == ("20.3 m", "1 left")

  // This time, the pause is all that stands in the way.
  tab.press("p")
  tab.press("up")
  expect is_haul_dimmed(tab)
  tab.click("Got it")
  expect not is_rope_running(tab) and hauls(tab) == "1 left"
}

test "there's no haul in a slip, with the rope run out, or in a demonstration" {
  set_time_limit(300s)
  tab = open_game(address: "/?walkin=9999")
  descend(tab)
  tab.key_down("space")
  while tab.count(css(".flinches .spent")) == 0 { wait(100ms) }
  wait(200ms)
  tab.press("up")
  expect becomes_true(20s, () => tab.is_visible("Out of rope. Last swing!"))
  tab.press("up")
  expect hauls(tab) == "2 left"
  wait_for_report(tab)
  tab.key_up("space")
  expect figures(tab)[..3] == ["1 of 10", "2", "100"]

  tab.click("Show me")
  while tab.count(css(".report")) == 0 {
    tab.press("up")
    tap_with_second_finger(tab, "Haul")
    expect hauls(tab) == "2 left"
    wait(1s)
  }

  expect figures(tab)[2] == "3,600" and tab.count(css(".verdict .earned")) == 3
}

test "a haul doesn't move the clock or end the giant's numbness" {
  set_time_limit(120s)
  tab = open_game()
  tab.click(css(".patients b", text: "Captain Brine"))
  descend(tab)
  wait(500ms)
  tab.key_down("space")
  wait(5100ms)

  // That's tick 672. A frame is now just under a tick, and these waits end on 680, 775 and 776.
  tab.set_frame_rate(125)
  wait(72ms)
  tab.press("up")
  wait(792ms)
  expect hauls(tab) == "1 left" and tab.count(css(".flinches .spent")) == 1
  wait(8ms)
  expect tab.count(css(".flinches .spent")) == 2

  tab.set_frame_rate(10)
  wait_for_report(tab)
  expect tab.has_text(css("h1"), "Down to the gum")
  expect figures(tab)[..3] == ["1 of 8", "2", "100"]
}

test "on a phone, one finger can haul while another holds" {
  set_time_limit(120s)
  (width, height) = each((320, 568), (568, 320))
  tab = open_game()
  tab.resize(width, height)
  fall(tab, () => tab.finger_down(canvas, 200.0, 200.0))
  tap_with_second_finger(tab, "Haul")
  expect_one_haul_while_holding(tab, () => tap_with_second_finger(tab, "Haul"))
}

test "a long press on Haul starts just one, and never lets rope run, even when it's dimmed" {
  set_time_limit(120s)
  tab = fall_and_let_go()
  tab.point_at(css(".haul"), 30.0, 30.0)
  tab.pointer_down()
  wait(2s)
  tab.pointer_up()
  wait(500ms)
  expect (rope(tab), hauls(tab)) == ("20.3 m", "1 left")
  tab.tap("Haul")
  wait(1s)
  tab.finger_down(css(".haul"), 30.0, 30.0)
  wait(1s)
  expect (rope(tab), hauls(tab)) == ("21.0 m", "0 left")
}

test "after a click on Haul, Space lets the rope run and uses no haul" {
  set_time_limit(120s)
  tab = fall_and_let_go()
  tab.click("Haul")
  wait(1s)
  expect rope(tab) == "20.3 m"
  play(tab, [(0, 10)])
  expect rope(tab) < "20.3 m" and not is_rope_running(tab) and hauls(tab) == "1 left"
}

fn fits(tab: BrowserTab, screen: Screen) -> Bool {
  haul = tab.bounding_box(css(".haul"))
  others = tab.bounding_boxes(css(".gauges, .gauges dd, .toolbar button, .prompt"))
  (others + [haul, tab.bounding_box(css("#hauls-left"))]).all(box => is_on_screen(box, screen))
    and not others.any(box => box.overlaps(haul))
    and not tab.overflows_horizontally(css(".haul"))
    and min(haul.width, haul.height) >= 48.0
    and haul.y + haul.height / 2.0 > F64(screen.1) / 2.0
}

test "on every screen, Haul and the gauges are in view, and Haul is low down and covers nothing" {
  set_time_limit(120s)
  tab = open_game()
  descend(tab)
  expect cramped_screens(tab, promised_screens, screen => fits(tab, screen)) == []
}
