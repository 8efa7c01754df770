import test_tabs { css }
import ../player { open_game }

with test_tabs

test "the help explains hauls and walk-ins" {
  set_time_limit(120s)
  tab = open_game()
  tab.press("p")
  for words in [
    "Each descent has 2 hauls",
    "Walk-ins are numbered 1 to 9,999",
    "Show me",
    "Copy link",
  ] {
    expect tab.has_text(css(".help"), words)
  }

  expect not tab.has_text(css(".help"), "never winds")
}
