import clock { FakeClock }
import test_tabs { BrowserTab, TestColor, css, open_blank_tab, role, wait }
import time
import ./player {
  canvas, chosen, demonstrated_presses, descend, enter_number, figures, hold_to_the_end, open_game,
  play, readings,
}
import ./saves { best, store_bests, stored_records }

with test_tabs

const refusal = "A walk-in is a whole number from 1 to 9,999."

fn clock_at(moment: Str) -> FakeClock {
  FakeClock { ms: (time.parse(moment) else panic("that's no time")).ms() }
}

fn today(tab: BrowserTab) -> Text { tab.texts(css(".walk-ins b"))[0] }
fn heading(tab: BrowserTab) -> List<Text> { tab.texts(css("h1 small")) }

test "today's walk-in goes by the player's own calendar" {
  set_time_limit(120s)
  (moment, zone, label) = each(
    ("2027-03-01T09:00:00Z", "Europe/London", "Today: No. 60"),
    ("2027-03-01T09:00:00Z", "Pacific/Honolulu", "Today: No. 59"),
    ("2028-01-01T12:00:00Z", "UTC", "Today: No. 366"),
    ("2026-12-25T12:00:00Z", "UTC", "Today: No. 1"),
    ("2060-01-01T12:00:00Z", "UTC", "Today: No. 9,999"),
  )

  with Clock = clock_at(moment) {
    tab = open_blank_tab()
    tab.set_time_zone(zone)
    tab.visit("/")
    expect chosen(tab) == ["Old Bramble"]
    tab.click(css(".walk-ins b"))
    expect chosen(tab) == [label]
  }
}

test "a waiting room that's left open offers the new day's walk-in, and keeps its choice" {
  set_time_limit(120s)
  with Clock = clock_at("2027-03-01T23:59:57Z") {
    tab = open_game()
    tab.click(css("b", text: "Today: No. 60"))
    wait(4s)
    expect today(tab) == "Today: No. 61" and chosen(tab) == ["No. 60"]
  }
}

test "a descent that goes on past midnight stays with its own number" {
  set_time_limit(120s)
  with Clock = clock_at("2027-03-01T23:59:55Z") {
    tab = open_game()
    tab.click(css("b", text: "Today: No. 60"))
    descend(tab)
    first_readings = readings(tab)
    hold_to_the_end(tab)
    expect heading(tab) == ["Walk-in No. 60"]
    expect stored_records(tab)?.starts_with(`{"by_patient":{"walkin-60":`) == true

    descend(tab, label: "Go again")
    expect readings(tab) == first_readings
    hold_to_the_end(tab)
    expect heading(tab) == ["Walk-in No. 60"]

    descend(tab, label: "Next patient")
    hold_to_the_end(tab)
    expect heading(tab) == ["Walk-in No. 61"]
    tab.click("Waiting room")
    expect chosen(tab) == ["Today: No. 61"]
  }
}

test "anything but a walk-in's number gets the message, and typing sets off no shortcut" {
  set_time_limit(120s)
  tab = open_game()
  tab.click(css("b", text: "Captain Brine"))
  for text in ["0", "10000", "-3", "4.5", "prm", "p", "m", "4 17", ""] {
    enter_number(tab, text)
    expect tab.texts(role(:alert)) == [refusal] and chosen(tab) == ["Captain Brine"]
    expect tab.value("Walk-in number") == text
    expect tab.count(css(".help")) == 0 and tab.attribute("Mute", "aria-pressed") == "false"
  }

  for (text, label) in [("1", "No. 1"), ("9999", "No. 9,999"), ("60", "Today: No. 60")] {
    enter_number(tab, text)
    expect tab.count(role(:alert)) == 0 and chosen(tab) == [label]
  }
}

test "a number that's typed and not yet chosen is the one that's played" {
  set_time_limit(120s)
  tab = open_game()
  tab.type("Walk-in number", "417")
  descend(tab)
  tab.press("q")
  expect chosen(tab) == ["No. 417"]

  // A bad one stops the first press, with the message.
  tab.type("Walk-in number", "41700")
  tab.click("Open wide!")
  expect tab.texts(role(:alert)) == [refusal]
  descend(tab)
  tab.press("q")
  expect chosen(tab) == ["No. 417"] and tab.count(role(:alert)) == 0
}

test "each random walk-in is another" {
  set_time_limit(120s)
  tab = open_game()
  var seen = Set<Text>()
  for _ in 0..3 {
    tab.click("Random")
    expect chosen(tab)[0].starts_with("No. ")
    seen.add(chosen(tab)[0])
  }

  expect seen.size == 3
}

test "a walk-in's result is its own, and records from before there were walk-ins are kept" {
  set_time_limit(120s)
  tab = open_game()
  store_bests(tab, [best("bramble", 1500, 3)])
  enter_number(tab, "1")
  descend(tab)
  hold_to_the_end(tab)
  tab.reload()
  expect tab.texts(css(".best"))[0] == "1,500" and tab.count(css(".earned")) == 3
  expect tab.texts(css(".walk-ins header")) == ["Walk-ins"]
}

test "the waiting room counts the walk-ins that have three stars" {
  set_time_limit(120s)
  tab = open_game()
  store_bests(tab, [best("walkin-7", 0, 3), best("walkin-8", 0, 2)])
  expect tab.texts(css(".walk-ins header small")) == ["1 walk-in has three stars"]

  store_bests(tab, List.filled_by(9999, i => best("walkin-{i + 1}", 4000, 3)))
  expect tab.texts(css(".walk-ins header small")) == ["9,999 walk-ins have three stars"]
}

test "nobody comes after No. 9,999 or Queen Cinder" {
  set_time_limit(120s)
  tab = open_game()
  if each(true, false) {
    enter_number(tab, "9999")
  } else {
    tab.click(css("b", text: "Queen Cinder"))
  }

  descend(tab)
  hold_to_the_end(tab)
  expect tab.texts(css(".report footer button")) == ["Go again", "Waiting room"]
}

test "a link opens the waiting room with its walk-in chosen, or else gets the message" {
  set_time_limit(120s)
  tab = open_game()
  for (text, label) in [("1", "No. 1"), ("9999", "No. 9,999")] {
    tab.visit("/?walkin={text}")
    expect chosen(tab) == [label] and tab.count(role(:alert)) == 0
  }

  for text in ["10000", "0", "-3", "4.5", "prm", "", "%ff"] {
    tab.visit("/?walkin={text}")
    expect chosen(tab) == ["Old Bramble"] and tab.texts(role(:alert)) == [refusal]
  }
}

// What a descent of No. 417 comes to, with the first few of its presses and then just holding.
fn middling_descent(tab: BrowserTab) -> List<Text> {
  descend(tab)
  play(tab, demonstrated_presses(417)[..5])
  hold_to_the_end(tab)
  figures(tab)
}

// The giant's hair, skin and coat.
fn looks(tab: BrowserTab) -> List<TestColor> {
  wait(200ms)
  [(580.0, 85.0), (580.0, 175.0), (420.0, 390.0)].map(((x, y)) => tab.color_at(canvas, x, y))
}

test "a copied link gives a friend's phone the same giant and the same tooth, a week later" {
  set_time_limit(120s)
  tab = open_game(address: "/?walkin=5&from=home#top")
  other_giant = looks(tab)
  enter_number(tab, "417")
  giant = looks(tab)
  reported = middling_descent(tab)
  expect giant != other_giant and reported[2] != "0"
  tab.click("Copy link")
  link = try tab.copied()
  expect link.starts_with("http") and link.ends_with("/?walkin=417")
  expect tab.has_text(css(".report"), "Link copied.")
  tab.close()

  wait(24h * 7)
  phone = open_game(address: link[try link.find_last('/')..], browser: "phone")
  expect chosen(phone) == ["No. 417"] and phone.count(css(".earned")) == 0
  expect today(phone) == "Today: No. 67" and looks(phone) == giant
  phone.resize(390, 664)
  expect middling_descent(phone) == reported
}
