import test_tabs { BrowserTab, becomes_true, css, wait }
import ../player { descend, hold_to_the_end, open_game, perfect_presses, play, wait_for_report }
import ../screens { cramped_screens, is_card_in_view, promised_screens }

with test_tabs

// None of the report is covered, cut off or has to be scrolled to, on any screen.
fn expect_all_in_view(tab: BrowserTab) {
  parts = ".report h1, .report .stars span, .report p, .report dl div, .verdict button"
  expect cramped_screens(tab, promised_screens, screen => is_card_in_view(tab, screen, parts)) == []
}

test "a perfect descent's report is all in view on every screen" {
  set_time_limit(120s)
  tab = open_game()
  descend(tab)
  play(tab, perfect_presses)
  wait(2s)
  expect_all_in_view(tab)
}

test "the report that has the most words is all in view on every screen" {
  set_time_limit(120s)
  tab = open_game()
  tab.click(css(".patients b", text: "Granny Granite"))
  descend(tab)
  tab.key_down("space")
  expect becomes_true(30s, () => tab.has_text(css("h1"), "End of your rope"))
  wait(2s)
  expect_all_in_view(tab)
}

fn expect_room_for_the_link(tab: BrowserTab) {
  wait_for_report(tab)
  expect_all_in_view(tab)
  tab.click("Copy link")
  expect_all_in_view(tab)
  tab.resize(800, 410)
}

fn expect_room_for_a_walk_in() {
  tab = open_game(address: "/?walkin=9998")
  descend(tab)
  hold_to_the_end(tab)
  expect tab.texts(css(".report button"))
    == ["Show me", "Copy link", "Go again", "Next patient", "Waiting room"]
  expect_room_for_the_link(tab)
  tab.click("Show me")
  expect_room_for_the_link(tab)
}

test "a walk-in's report and its demonstration's are all in view, before and after the link is copied" {
  set_time_limit(120s)
  expect_room_for_a_walk_in()
}

type RefusingCopier {}

RefusingCopier is Copier {
  fn put(self, _text: Str) -> Copier.put { :refused }
}

test "a walk-in's report and its demonstration's are all in view when the link has to be shown"
    with Copier = RefusingCopier {} {
  set_time_limit(120s)
  expect_room_for_a_walk_in()
}

test "a link that the browser won't copy is shown, and isn't said to be copied"
    with Copier = RefusingCopier {} {
  set_time_limit(120s)
  tab = open_game(address: "/?walkin=1000")
  descend(tab)
  hold_to_the_end(tab)
  tab.click("Copy link")
  expect tab.value("Copy this link by hand:").ends_with("/?walkin=1000")
  expect tab.is_focused("Copy this link by hand:") and not tab.has_text(css(".report"), "copied")
}
