import test_tabs { BrowserTab, css, wait }
import ./player {
  canvas, chosen, demonstrated_presses, descend, enter_number, figures, hold_to_the_end,
  is_rope_running, open_game, play, readings, wait_for_report,
}
import ./rules/descent { Descent }
import ./rules/walk_in { WalkIn }
import ./saves { stored_records }

with test_tabs

// Returns with the report up.
fn fail_at(number: Int) -> BrowserTab {
  tab = open_game()
  enter_number(tab, "{number}")
  descend(tab)
  hold_to_the_end(tab)
  tab
}

fn star_rows(tab: BrowserTab) -> (Int, Int) {
  (tab.count(css(".verdict .earned")), tab.count(css(".report dd .earned")))
}

test "holding earns no star, and Show me then cleans the tooth, whatever is pressed, and saves nothing" {
  set_time_limit(300s)
  number = each(1, 60, 9999)
  tab = fail_at(number)
  expect star_rows(tab) == (0, 0)
  (saved, best) = (stored_records(tab), figures(tab)[3])
  expect saved is not none

  tab.click("Show me")
  var tenths = 0
  while tab.count(css(".report")) == 0 {
    expect tab.is_visible("Demonstration") and tenths < 600
    play(tab, [(2, 3)])
    tenths += 5
  }

  cavities = WalkIn(number).plan.cavities.size
  expect figures(tab)[..2] == ["{cavities} of {cavities}", "0"] and figures(tab)[3] == best
  expect star_rows(tab) == (3, 0)
  expect tab.is_visible("That was a demonstration, so nothing was saved.")
  expect tab.texts(css(".report dt"))[3] == "Best"
  expect stored_records(tab) == saved

  wait_for_report(tab)
  tab.click("Waiting room")
  expect tab.count(css(".earned")) == 0
}

test "a demonstration after a new best doesn't repeat that news" {
  set_time_limit(120s)
  tab = open_game()
  enter_number(tab, "417")
  descend(tab)
  play(tab, demonstrated_presses(417))
  wait_for_report(tab)
  expect tab.is_visible("New best!")
  tab.click("Show me")
  wait_for_report(tab)
  expect not tab.is_visible("New best!")
}

test "a demonstration shows its own button, and not the player's" {
  set_time_limit(120s)
  tab = fail_at(60)
  descend(tab, label: "Show me")
  tab.finger_down(canvas, 400.0, 200.0)
  for (grip, run) in demonstrated_presses(60)[..3] {
    for tenth in 0..grip + run {
      expect tab.texts(css(".prompt")) == [if tenth < grip { "Button up" } else { "Button down" }]
      expect tab.count(css(".prompt.held")) == if tenth < grip { 0 } else { 1 }
      wait(100ms)
    }
  }
}

test "P pauses a demonstration, and Q leaves it with nothing saved" {
  set_time_limit(120s)
  tab = fail_at(60)
  saved = stored_records(tab)
  descend(tab, label: "Show me")
  wait(100ms * demonstrated_presses(60)[0].0)
  tab.press("p")
  expect not is_rope_running(tab)
  tab.click("Got it")
  expect is_rope_running(tab) and tab.is_visible("Demonstration")
  tab.press("q")
  expect chosen(tab) == ["Today: No. 60"] and stored_records(tab) == saved

  descend(tab)
  wait(2s)
  expect not tab.is_visible("Demonstration") and not is_rope_running(tab)
}

test "R starts the player's own descent, in which the same presses earn the same, and are saved" {
  set_time_limit(480s)
  walk_in = WalkIn(60)
  score = walk_in.demonstration.played(Descent(walk_in.plan), 60).scorecard.score.with_commas()
  tab = fail_at(60)
  descend(tab, label: "Show me")
  at_the_top = readings(tab)
  wait(2s)
  expect readings(tab) != at_the_top
  tab.press("r")
  expect readings(tab) == at_the_top and at_the_top[3] == "0"
  expect not tab.is_visible("Demonstration")

  play(tab, demonstrated_presses(60))
  wait_for_report(tab)
  expect figures(tab)[2..] == [score, score] and star_rows(tab) == (3, 3)

  // A worse descent's report still shows the best.
  descend(tab, label: "Go again")
  hold_to_the_end(tab)
  expect figures(tab)[3] == score and star_rows(tab) == (0, 3)

  tab.reload()
  for (number, best, stars) in [("60", "{score}", 3), ("61", "", 0)] {
    enter_number(tab, number)
    expect tab.texts(css(`[aria-pressed="true"] .best`)) == [best]
    expect tab.count(css(`[aria-pressed="true"] .earned`)) == stars
    expect tab.is_visible("1 walk-in has three stars")
  }
}

// This follows README.md's example too.
test "Go again on a demonstration's report starts the player's own descent" {
  set_time_limit(300s)
  tab = open_game(address: "/?walkin=9,999")
  expect chosen(tab) == ["No. 9,999"]
  descend(tab)
  hold_to_the_end(tab)
  expect tab.has_text(css("h1"), "End of your rope")
  expect figures(tab) == ["1 of 10", "2", "100", "100"] and star_rows(tab) == (0, 0)
  tab.click("Show me")
  wait_for_report(tab)
  expect tab.has_text(css("h1"), "Spotless!")
  expect figures(tab) == ["10 of 10", "0", "3,600", "100"] and star_rows(tab) == (3, 0)

  descend(tab, label: "Go again")
  expect not tab.is_visible("Demonstration")
  wait(3s)
  expect readings(tab)[..2] == ["20.5 m", "0 of 10"]
  expect stored_records(tab) == `{"by_patient":{"walkin-9999":{"score":100,"stars":0}}}`
}
