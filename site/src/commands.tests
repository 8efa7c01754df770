import test_tabs { css, wait }
import ./player { descend, is_rope_running, open_game, perfect_presses, play, readings }

with test_tabs

test "starting over puts the rope and the cavities back" {
  set_time_limit(120s)
  tab = open_game()
  descend(tab)
  play(tab, perfect_presses[..1])
  expect readings(tab)[1..] == ["1 of 5", "", "100"]
  tab.press("r")
  expect readings(tab) == ["20.5 m", "0 of 5", "", "0"]
}

test "a descent that's given up sets no record" {
  set_time_limit(120s)
  tab = open_game()
  descend(tab)
  play(tab, perfect_presses[..1])
  tab.click("Choose a patient")
  expect tab.texts(css(".best"))[0] == ""
}

test "the help pauses a fall, and a key that's let go meanwhile doesn't stick" {
  set_time_limit(120s)
  tab = open_game()
  descend(tab)
  tab.key_down("down")
  expect is_rope_running(tab)
  tab.press("p")
  expect tab.is_visible("Got it") and not is_rope_running(tab)
  tab.key_up("down")
  tab.press_in("Got it", "space")
  expect not tab.is_visible("Got it") and not is_rope_running(tab)
  tab.key_down("down")
  expect is_rope_running(tab)
}

test "Space works the rope and not the button that was last clicked, and muting is remembered" {
  set_time_limit(120s)
  tab = open_game()
  descend(tab)
  tab.click("Mute")
  tab.key_down("space")
  expect is_rope_running(tab)
  tab.key_up("space")
  tab.reload()
  expect tab.attribute("Mute", "aria-pressed") == "true"
}

test "clicking about at random breaks nothing" {
  set_time_limit(120s)
  open_game().run_random_steps(40)
}

test "the help explains walk-ins" {
  set_time_limit(120s)
  tab = open_game()
  tab.press("p")
  for words in ["Walk-ins are numbered 1 to 9,999", "Show me", "Copy link"] {
    expect tab.has_text(css(".help"), words)
  }
}
