import test_tabs { css, wait }
import ../player { descend, open_game, perfect_presses, play }

with test_tabs

test "the report shows the score on a phone that's held sideways" {
  set_time_limit(120s)
  tab = open_game()
  descend(tab)
  play(tab, perfect_presses)
  wait(2s)
  tab.resize(667, 375)
  expect not tab.bounding_box(css(".record")).overlaps(tab.bounding_box(css(".report footer")))
}
