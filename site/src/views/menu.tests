import test_tabs { BrowserTab, css, wait }
import ../player { enter_number, open_game }
import ../saves { best, store_bests }
import ../screens { Screen, cramped_screens, is_card_in_view, promised_screens }

with test_tabs

// Most of these are the smallest screen that gets one of the room's layouts.
const more_screens: List<Screen> = [
  (390, 661), (390, 791), (430, 932), (768, 1024), (800, 461), (800, 521), (800, 641), (1366, 650),
  (1001, 641), (820, 791), (880, 861), (1280, 720), (1280, 791),
]

fn fits(tab: BrowserTab, screen: Screen) -> Bool {
  is_card_in_view(tab, screen, ".menu h1, .patients button, .walk-ins > *")
    and not tab.overflows_horizontally(css(".patients button"))
    and tab.bounding_box("Walk-in number").width >= 60.0
}

test "all five patients and the walk-ins are in view on every screen, however much the room says" {
  set_time_limit(120s)
  tab = open_game()
  store_bests(tab, ["bramble", "cinder", "walkin-60", "walkin-9999"].map(key => best(key, 4000, 3)))
  enter_number(tab, "9999")
  if each(true, false) { tab.click(css("b", text: "Queen Cinder")) }
  enter_number(tab, "0")
  wait(1s)
  expect cramped_screens(tab, promised_screens + more_screens, screen => fits(tab, screen)) == []
}
