import test_tabs { BrowserTab, css, wait }
import ./player {
  chosen, descend, hold_to_the_end, is_rope_running, open_game, perfect_presses, play, readings,
  rope,
}

with test_tabs

test "starting over puts the rope and the cavities back" {
  set_time_limit(120s)
  tab = open_game()
  descend(tab)
  play(tab, perfect_presses[..1])
  expect readings(tab)[1..] == ["1 of 5", "", "100"]
  tab.press("r")
  expect readings(tab) == ["20.5 m", "0 of 5", "", "0"]
}

test "a descent that's given up sets no record" {
  set_time_limit(120s)
  tab = open_game()
  descend(tab)
  play(tab, perfect_presses[..1])
  tab.click("Choose a patient")
  expect tab.texts(css(".best"))[0] == ""
}

test "the help pauses a fall, and a key that's let go meanwhile doesn't stick" {
  set_time_limit(120s)
  tab = open_game()
  descend(tab)
  tab.key_down("down")
  expect is_rope_running(tab)
  tab.press("p")
  expect tab.is_visible("Got it") and not is_rope_running(tab)
  tab.key_up("down")
  tab.press_in("Got it", "space")
  expect not tab.is_visible("Got it") and not is_rope_running(tab)
  tab.key_down("down")
  expect is_rope_running(tab)
}

test "a pause doesn't use up a streak's four seconds" {
  set_time_limit(120s)
  tab = open_game()
  descend(tab)
  play(tab, perfect_presses[..1])
  expect readings(tab)[3] == "100" and tab.texts(css(".streak")) == ["×2"]
  tab.press("p")
  wait(10s)
  tab.click("Got it")
  wait(2800ms)
  expect tab.texts(css(".streak")) == ["×2"]
  wait(100ms)
  expect tab.count(css(".streak")) == 0 and readings(tab)[3] == "100"
}

// The toolbar has these buttons, and no others.
fn expect_tools(tab: BrowserTab, labels: [Str]) {
  expect tab.count(css(".toolbar button")) == labels.size
  for place, label in labels {
    expect tab.name_of(css(".toolbar button:nth-child({place + 1})")) == label
  }
}

test "the waiting room's toolbar only helps and mutes, and R, Q and ↑ start nothing there" {
  set_time_limit(120s)
  tab = open_game()
  expect_tools(tab, ["Pause for help", "Mute"])
  for key in ["r", "q", "up"] {
    tab.press(key)
    wait(2s)
    expect chosen(tab) == ["Old Bramble"] and readings(tab) == []
  }
}

test "R and Q do nothing behind the help, which Escape closes, and R starts over from a report" {
  set_time_limit(120s)
  tab = open_game()
  descend(tab)
  play(tab, [(5, 9)])
  expect rope(tab) == "18.3 m"
  for key in ["p", "r", "q"] {
    tab.press(key)
    expect tab.is_visible("Got it")
  }

  tab.press("escape")
  expect not tab.is_visible("Got it") and rope(tab) == "18.3 m"

  hold_to_the_end(tab)
  expect_tools(tab, ["Start over", "Choose a patient", "Pause for help", "Mute"])
  tab.press("r")
  expect rope(tab) == "20.5 m" and tab.is_visible("2 left")
}

test "Space works the rope and not the button that was last clicked, and muting is remembered" {
  set_time_limit(120s)
  tab = open_game()
  descend(tab)
  tab.click("Mute")
  tab.key_down("space")
  expect is_rope_running(tab)
  tab.key_up("space")
  tab.reload()
  expect tab.attribute("Mute", "aria-pressed") == "true"
}

test "clicking about at random breaks nothing" {
  set_time_limit(120s)
  open_game().run_random_steps(40)
}
