import test_tabs { TestColor, css, open_tab, wait }

with test_tabs

test "the tooth is painted on each side of the groove" {
  tab = open_tab("/")
  tab.resize(1200, 820)
  wait(2s)
  for x in [60.0, 1140.0] {
    expect tab.color_at(css(".stage"), x, 600.0) == TestColor { r: 255, g: 250, b: 240, a: 255 }
  }
}
