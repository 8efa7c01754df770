import test_tabs { TestColor, becomes_true, css, wait }
import ./player {
  canvas, descend, figures, hold_to_the_end, is_rope_running, open_game, perfect_presses, play,
  readings, rope, wait_for_report,
}
import ./rules/presses { cusp_taps }
import ./saves { best, store_bests, store_records_text, stored_records }

with test_tabs

test "the tooth is painted on each side of the groove" {
  set_time_limit(120s)
  tab = open_game()
  descend(tab)
  for x in [175.0, 660.0] {
    expect tab.color_at(canvas, x, 330.0) == TestColor { r: 255, g: 250, b: 240, a: 255 }
  }
}

test "a descent starts with the chosen patient's rope and cavities" {
  set_time_limit(120s)
  tab = open_game()
  tab.click(css(".patients b", text: "Queen Cinder"))
  descend(tab)

  // The dentist starts 1.5 m along a rope of 27 m.
  expect readings(tab) == ["25.5 m", "0 of 10", "", "0"]
  expect tab.attribute(css(".coil span"), "style") == "width: 94%;"
}

test "the rope runs while a key is held, and stops when it's let go" {
  set_time_limit(120s)
  key = each("space", "down")
  tab = open_game()
  descend(tab)
  expect not is_rope_running(tab)
  tab.key_down(key)
  expect is_rope_running(tab) and tab.is_visible("Let go to swing")
  tab.key_up(key)
  expect not is_rope_running(tab) and tab.is_visible("Hold anywhere, or hold Space")
}

test "the game runs at the same speed at any frame rate" {
  set_time_limit(120s)
  frame = each(100ms, 40ms)
  tab = open_game()
  tab.set_frame_rate(1000 / frame.ms())
  tab.click("Open wide!")
  tab.key_down("space")
  while tab.count(css(".prompt")) == 0 { wait(frame) }

  // This is 96 ticks, which leave 18.92 m. The gauge reads the same if the last is still just due.
  wait(800ms)
  expect rope(tab) == "18.9 m"
}

test "the rope runs until the last of the mouse and a key lets go" {
  set_time_limit(120s)
  tab = open_game()
  descend(tab)
  tab.point_at(canvas, 400.0, 200.0)
  tab.pointer_down()
  tab.press("space")
  expect is_rope_running(tab)
  tab.pointer_up()
  expect not is_rope_running(tab)
}

test "the rope is gripped when a touch is interrupted" {
  set_time_limit(120s)
  tab = open_game()
  descend(tab)
  tab.finger_down(canvas, 400.0, 200.0)
  expect is_rope_running(tab)
  tab.cancel_touch()
  expect not is_rope_running(tab)
}

test "the rope is gripped when the player leaves for another tab with the key down" {
  set_time_limit(120s)
  tab = open_game()
  descend(tab)
  tab.key_down("space")
  tab.hide()
  wait(5s)
  tab.show()
  expect not is_rope_running(tab)
}

test "a perfect descent is scored, reported and saved, and leads on to the next patient" {
  set_time_limit(120s)
  tab = open_game()
  descend(tab)
  play(tab, perfect_presses[..3])
  expect readings(tab)[1..] == ["2 of 5", "", "300"] and tab.texts(css(".streak")) == ["×3"]

  // The last of these presses comes just after the report appears, and mustn't dismiss it.
  play(tab, perfect_presses[3..])
  wait(2s)
  expect tab.has_text(css("h1"), "Spotless!")
  expect figures(tab) == ["5 of 5", "0", "1,500", "1,500"]
  expect tab.is_visible("New best!")
  expect tab.count(css(".report .earned")) == 3

  descend(tab, label: "Next patient")
  expect readings(tab) == ["24.5 m", "0 of 8", "", "0"]

  tab.reload()
  expect tab.texts(css(".best")) == ["1,500", "", "", "", "", ""] and tab.count(css(".earned")) == 3
}

test "holding on to the end uses up the rope, and letting go then doesn't dismiss the report" {
  set_time_limit(120s)
  tab = open_game()
  descend(tab)
  tab.key_down("space")
  expect becomes_true(20s, () => tab.is_visible("Out of rope. Last swing!"))
  expect rope(tab) == "0.0 m"
  wait(6s)
  tab.key_up("space")
  expect tab.has_text(css("h1"), "End of your rope")

  descend(tab, label: "Go again")
  expect readings(tab) == ["20.5 m", "0 of 5", "", "0"] and not is_rope_running(tab)
}

test "a score that's no higher isn't a new best, but its stars still count" {
  set_time_limit(120s)
  saved = each(1500, 1600)
  tab = open_game()
  store_bests(tab, [best("bramble", saved, 2)])
  descend(tab)
  play(tab, perfect_presses)
  expect figures(tab)[2..] == ["1,500", saved.with_commas()] and tab.is_visible("Best")
  tab.click("Waiting room")
  expect tab.texts(css(".best"))[0] == saved.with_commas() and tab.count(css(".earned")) == 3
}

test "records that another tab saves during a descent aren't lost when it ends" {
  set_time_limit(120s)
  tab = open_game()
  descend(tab)
  play(tab, perfect_presses[..3])
  store_bests(tab, [best("bramble", 1600, 1), best("brine", 700, 1)])
  play(tab, perfect_presses[3..])

  // A small window shows only the chosen patient's score.
  tab.resize(1200, 820)
  tab.reload()
  expect tab.texts(css(".best")) == ["1,600", "700", "", "", "", ""]
    and tab.count(css(".earned")) == 4
}

test "a new best is one that beats what's saved, whatever the tab last heard" {
  set_time_limit(120s)
  (heard, saved) = each((0, 1600), (1400, 1500), (1600, 1400))
  tab = open_game()
  store_bests(tab, [best("bramble", heard, 0)])
  descend(tab)
  store_bests(tab, [best("bramble", saved, 0)], is_heard: false)
  play(tab, perfect_presses)
  expect figures(tab)[2..] == ["1,500", max(1500, saved).with_commas()]
  expect tab.texts(css(".report dt"))[3] == if 1500 > saved { "New best!" } else { "Best" }
}

test "a descent can be finished when the saved records are damaged and there's no room for more" {
  set_time_limit(120s)
  tab = open_game()
  store_records_text(tab, `{"by_patient":{"bramble":{"stars":7}}}`)
  tab.set_storage_full(true)
  descend(tab)
  play(tab, perfect_presses)
  expect figures(tab) == ["5 of 5", "0", "1,500", "1,500"]
  expect tab.is_visible("New best!")
}

test "each flinch is counted and ends the streak, and the third gets the dentist spat out" {
  set_time_limit(120s)
  tab = open_game()
  tab.click(css(".patients b", text: "Granny Granite"))
  descend(tab)
  play(tab, [(7, 18), (12, 18)])
  expect tab.count(css(".flinches .spent")) == 1 and tab.count(css(".streak")) == 0
  play(tab, [(10, 8), (22, 6), (19, 16), (5, 18)])
  wait(2s)
  expect tab.has_text(css("h1"), "Spat out!")

  // There were two streaks of two cavities.
  expect figures(tab) == ["4 of 7", "3", "600", "600"]
  expect tab.count(css(".report .earned")) == 1
}

test "with reduced motion, each ending still lingers and a stray tap leaves the report up" {
  set_time_limit(120s)
  tab = open_game()
  tab.set_reduced_motion(true)
  for label in ["Open wide!", "Go again"] {
    descend(tab, label: label)
    play(tab, perfect_presses[..6])
    wait(1s)
    expect readings(tab)[1] == "5 of 5"
    play(tab, [(8, 1)])
    expect tab.has_text(css("h1"), "Spotless!")
    wait(1s)
  }
}

test "a spotless descent with a flinch earns two stars, and says how to earn the third" {
  set_time_limit(120s)
  tab = open_game()
  descend(tab)
  play(tab, [(24, 20), (13, 7), (4, 16), (11, 13), (8, 7), (7, 18), (18, 9)])
  wait_for_report(tab)
  expect tab.has_text(css("h1"), "Spotless!")
  expect figures(tab) == ["5 of 5", "1", "900", "900"]
  expect tab.is_visible("New best!") and tab.count(css(".report .earned")) == 2
  expect tab.is_visible("Do that without a flinch to earn the third star.")
  expect stored_records(tab) == `{"by_patient":{"bramble":{"score":900,"stars":2}}}`
}

test "a climb to the top of a cusp is reported, and its score of nothing isn't a new best" {
  set_time_limit(120s)
  tab = open_game()
  tab.set_frame_rate(20)
  descend(tab, frame: 50ms)
  play(tab, cusp_taps, frame: 50ms)
  wait(100ms)
  hold_to_the_end(tab)
  expect tab.has_text(css("h1"), "Over the top!")
  expect figures(tab) == ["0 of 5", "0", "0", "0"]
  expect tab.texts(css(".report dt"))[3] == "Best" and tab.count(css(".report .earned")) == 0
  expect tab.is_visible("Clean at least half of the cavities to earn a star.")
}

test "one unreadable record starts every best again, and the old text is kept" {
  set_time_limit(120s)
  damaged = `{"by_patient":{"brine":{"score":3000,"stars":3},"frost":{"score":100,"stars":4}}}`
  tab = open_game()
  store_records_text(tab, damaged)
  tab.reload()
  expect tab.count(css(".stars")) == 6 and tab.count(css(".earned")) == 0
  descend(tab)
  play(tab, perfect_presses)
  expect stored_records(tab) == `{"by_patient":{"bramble":{"score":1500,"stars":3}}}`
  expect tab.stored(:local, "molar.records.unread") == damaged
}
