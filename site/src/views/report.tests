import test_tabs { BrowserTab, becomes_true, css, wait }
import ../player {
  descend, hold_to_the_end, open_game, perfect_presses, play, screens, wait_for_report,
}

with test_tabs

// The screens on which some of the report is covered, cut off or has to be scrolled to.
fn cramped_screens(tab: BrowserTab) -> List<(Int, Int)> {
  var cramped = List<(Int, Int)>()
  for (width, height) in screens {
    tab.resize(width, height)
    if not is_all_in_view(tab, F64(width), F64(height)) { cramped.push((width, height)) }
  }

  cramped
}

fn is_all_in_view(tab: BrowserTab, width: F64, height: F64) -> Bool {
  (card, footer) = (tab.bounding_box(css(".report")), tab.bounding_box(css(".report footer")))
  tools = tab.bounding_boxes(css(".toolbar button"))
  parts = tab.bounding_boxes(
    css(".report h1, .report .stars span, .report p, .report dl div, .verdict button")
  )
  0.0 <= card.x <= width - card.width
    and 0.0 <= card.y <= height - card.height
    and not tab.overflows_horizontally(css(".report"))
    and not tools.any(tool => tool.overlaps(card))
    and parts.all(part => part.y >= card.y and part.y + part.height <= footer.y)
}

test "a perfect descent's report is all in view on every screen" {
  set_time_limit(120s)
  tab = open_game()
  descend(tab)
  play(tab, perfect_presses)
  wait(2s)
  expect cramped_screens(tab) == []
}

test "so is the report that has the most words" {
  set_time_limit(120s)
  tab = open_game()
  tab.click(css(".patients b", text: "Granny Granite"))
  descend(tab)
  tab.key_down("space")
  expect becomes_true(30s, () => tab.has_text(css("h1"), "End of your rope"))
  wait(2s)
  expect cramped_screens(tab) == []
}

fn expect_room_for_the_link(tab: BrowserTab) {
  wait_for_report(tab)
  expect cramped_screens(tab) == []
  tab.click("Copy link")
  expect cramped_screens(tab) == []
  tab.resize(800, 410)
}

fn expect_room_for_a_walk_in() {
  tab = open_game(address: "/?walkin=9998")
  descend(tab)
  hold_to_the_end(tab)
  expect tab.texts(css(".report button"))
    == ["Show me", "Copy link", "Go again", "Next patient", "Waiting room"]
  expect_room_for_the_link(tab)
  tab.click("Show me")
  expect_room_for_the_link(tab)
}

test "so is a walk-in's and its demonstration's, before and after the link is copied" {
  set_time_limit(120s)
  expect_room_for_a_walk_in()
}

type RefusingCopier {}

RefusingCopier is Copier {
  fn put(self, _text: Str) -> Copier.put { :refused }
}

test "so are they when the link has to be shown" with Copier = RefusingCopier {} {
  set_time_limit(120s)
  expect_room_for_a_walk_in()
}

test "a link that the browser won't copy is shown, and isn't said to be copied"
    with Copier = RefusingCopier {} {
  set_time_limit(120s)
  tab = open_game(address: "/?walkin=1000")
  descend(tab)
  hold_to_the_end(tab)
  tab.click("Copy link")
  expect tab.value("Copy this link by hand:").ends_with("/?walkin=1000")
  expect tab.is_focused("Copy this link by hand:") and not tab.has_text(css(".report"), "copied")
}
