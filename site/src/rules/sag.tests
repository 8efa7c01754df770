import ./blocks { at, block }
import ./tooth { Outline, Tooth }

// A rope that lies level for two meters, with ten centimeters of slack.
fn slack_rope(outlines: List<Outline>) -> Rope {
  var rope = Rope.hang(Tooth(outlines), at(0.0, 0.0), at(200.0, 0.0), 30_000) else panic("no room")
  rope.pay_out(1000)
  rope
}

test "a slack rope droops by about as much as it has to spare" {
  sections = sagging_sections(slack_rope([]))
  expect sections[4].to == at(100.0, 27.39) and sections.last()?.to == at(200.0, 0.0)
  expect 20_900 < sections.sum(section => section.length()) <= 21_000
}

test "it doesn't droop into the tooth" {
  rope = slack_rope([block(80.0, 10.0, 120.0, 90.0)])
  expect sagging_sections(rope) == rope.sections()
}

test "it doesn't droop to the far side of a small bump" {
  rope = slack_rope([block(90.0, 5.0, 110.0, 15.0)])
  expect sagging_sections(rope) == rope.sections()
}

test "it still droops beside one" {
  rope = slack_rope([block(90.0, -15.0, 110.0, -5.0), block(-30.0, 5.0, -10.0, 15.0)])
  expect sagging_sections(rope) == sagging_sections(slack_rope([]))
}
