test "a cavity that's brushed again scores nothing more" {
  var card = Scorecard(2)
  expect card.clean(1, 0)?.points() == 100
  expect card.clean(1, 1) is none
  expect card.score == 100 and not card.is_clean(0)
}

test "quick cleanings build a streak, up to five times the points" {
  var card = Scorecard(6)
  for cavity in 0..6 { _ = card.clean(cavity, cavity * 480) }
  expect card.score == 100 + 200 + 300 + 400 + 500 + 500
}

test "a streak ends after four seconds" {
  var card = Scorecard(2)
  _ = card.clean(0, 10)
  expect card.streak_at(490) == 2 and card.streak_at(491) == 1
}

test "a flinch ends a streak, and the next cleaning starts another" {
  var card = Scorecard(3)
  _ = card.clean(0, 0)
  card.flinch()
  _ = card.clean(1, 1)
  _ = card.clean(2, 2)
  expect card.score == 100 + 100 + 200
}

test "a later flinch ends a streak too" {
  var card = Scorecard(3)
  for cavity in 0..3 {
    _ = card.clean(cavity, cavity)
    card.flinch()
  }

  expect card.score == 300
}

test "the stars are for half of the cavities, all of them, and all without a flinch" {
  var card = Scorecard(4), stars = List<Int>()
  for cavity in 0..4 {
    _ = card.clean(cavity, 0)
    stars.push(card.stars())
  }

  expect stars == [0, 1, 1, 3]
  card.flinch()
  expect card.stars() == 2
}

test "half of an odd number of cavities is rounded up" {
  var card = Scorecard(5), stars = List<Int>()
  for cavity in 0..5 {
    _ = card.clean(cavity, 0)
    stars.push(card.stars())
  }

  expect stars == [0, 0, 1, 1, 3]
}
