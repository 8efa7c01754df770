import test_tabs { BrowserTab, css, wait }
import ../player { enter_number, open_game, screens }

with test_tabs

// Most of these are the smallest screen that gets one of the room's layouts.
const more_screens: List<(Int, Int)> = [
  (390, 661), (390, 791), (430, 932), (768, 1024), (800, 461), (800, 521), (800, 641), (1366, 650),
  (1001, 641), (820, 791), (880, 861), (1280, 720), (1280, 791),
]

fn is_all_in_view(tab: BrowserTab, width: F64, height: F64) -> Bool {
  (card, footer) = (tab.bounding_box(css(".menu")), tab.bounding_box(css(".menu footer")))
  tools = tab.bounding_boxes(css(".toolbar button"))
  parts = tab.bounding_boxes(css(".menu h1, .patients button, .walk-ins > *"))
  0.0 <= card.x <= width - card.width
    and 0.0 <= card.y <= height - card.height
    and not tab.overflows_horizontally(css(".menu, .patients button"))
    and tab.bounding_box("Walk-in number").width >= 60.0
    and not tools.any(tool => tool.overlaps(card))
    and parts.all(part => part.y >= card.y and part.y + part.height <= footer.y)
}

test "all five patients and the walk-ins are in view on every screen, however much the room says" {
  set_time_limit(120s)
  tab = open_game()
  bests = ["bramble", "cinder", "walkin-60", "walkin-9999"].map(
    key => `"` + key + `":{"score":4000,"stars":3}`
  )
  tab.store(:local, "molar.records", `{"by_patient":{` + bests.join(",") + "}}")
  enter_number(tab, "9999")
  if each(true, false) { tab.click(css("b", text: "Queen Cinder")) }
  enter_number(tab, "0")
  wait(1s)
  var cramped = List<(Int, Int)>()
  for (width, height) in screens + more_screens {
    tab.resize(width, height)
    if not is_all_in_view(tab, F64(width), F64(height)) { cramped.push((width, height)) }
  }

  expect cramped == []
}
