// The screens that the game has to fit, and ways to tell whether it does.
import json
import test_tabs { BoundingBox, BrowserTab, css }

// Its width and its height.
pub type Screen = (Int, Int)

const screens_file: Str = embed "promised_screens.json"

// Phones with and without the browser's bars, both ways up, and then some windows. The scripts in
// test/ read the same file.
pub const promised_screens = json.decode<List<Screen>>(screens_file) catch _ {
  panic("promised_screens.json is damaged")
}

// Shows the page on each of these screens, and returns those that it doesn't fit.
pub fn cramped_screens(
  tab: BrowserTab,
  screens: [Screen],
  fits: fn(Screen) -> Bool,
) -> List<Screen> {
  var cramped = List<Screen>()
  for screen in screens {
    tab.resize(screen.0, screen.1)
    if not fits(screen) { cramped.push(screen) }
  }

  cramped
}

pub fn is_on_screen(box: BoundingBox, screen: Screen) -> Bool {
  0.0 <= box.x <= F64(screen.0) - box.width and 0.0 <= box.y <= F64(screen.1) - box.height
}

// Whether the waiting room or the report is on the screen and clear of the toolbar, and none of the
// parts that this selector matches has to be scrolled to.
pub fn is_card_in_view(tab: BrowserTab, screen: Screen, parts: Str) -> Bool {
  (card, footer) = (tab.bounding_box(css(".clipboard")), tab.bounding_box(css(".clipboard footer")))
  is_on_screen(card, screen)
    and not tab.overflows_horizontally(css(".clipboard"))
    and not tab.bounding_boxes(css(".toolbar button")).any(tool => tool.overlaps(card))
    and tab.bounding_boxes(css(parts))
      .all(part => part.y >= card.y and part.y + part.height <= footer.y)
}
