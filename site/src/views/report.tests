import test_tabs { BrowserTab, becomes_true, css, wait }
import ../player { descend, open_game, perfect_presses, play, screens }

with test_tabs

// The screens on which some of the report is covered, cut off or has to be scrolled to.
fn cramped_screens(tab: BrowserTab) -> List<(Int, Int)> {
  var cramped = List<(Int, Int)>()
  for (width, height) in screens {
    tab.resize(width, height)
    if not is_all_in_view(tab, F64(width), F64(height)) { cramped.push((width, height)) }
  }

  cramped
}

fn is_all_in_view(tab: BrowserTab, width: F64, height: F64) -> Bool {
  (card, footer) = (tab.bounding_box(css(".report")), tab.bounding_box(css(".report footer")))
  tools = tab.bounding_boxes(css(".toolbar button"))
  parts = tab.bounding_boxes(css(".report h1, .report .stars span, .report p, .report dl div"))
  0.0 <= card.x <= width - card.width
    and 0.0 <= card.y <= height - card.height
    and not tab.overflows_horizontally(css(".report"))
    and not tools.any(tool => tool.overlaps(card))
    and parts.all(part => part.y >= card.y and part.y + part.height <= footer.y)
}

test "a perfect descent's report is all in view on every screen" {
  set_time_limit(120s)
  tab = open_game()
  descend(tab)
  play(tab, perfect_presses)
  wait(2s)
  expect cramped_screens(tab) == []
}

test "so is the report that has the most words" {
  set_time_limit(120s)
  tab = open_game()
  tab.click(css(".patients b", text: "Granny Granite"))
  descend(tab)
  tab.key_down("space")
  expect becomes_true(30s, () => tab.has_text(css("h1"), "End of your rope"))
  wait(2s)
  expect cramped_screens(tab) == []
}
