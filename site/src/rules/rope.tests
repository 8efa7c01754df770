import ./blocks { at, block }

// Its lower left ridge is at (0, 100).
const ledge = Tooth([block(1.5, 50.0, 300.0, 98.5)])

fn hang(anchor: Point, end: Point) -> Rope {
  Rope.hang(ledge, anchor, end, 20_000) else panic("the rope should hang")
}

test "a rope can't be hung through the tooth, or beyond its length" {
  expect Rope.hang(ledge, at(50.0, 0.0), at(50.0, 150.0), 20_000) is none
  expect Rope.hang(ledge, at(0.0, 0.0), at(0.0, 200.01), 20_000) is none
}

test "the length is measured around a ridge, and not as the crow flies" {
  var rope = hang(at(0.0, 0.0), at(0.0, 140.0))
  expect rope.move_end(at(40.0, 130.0)) == :too_short(1000, at(0.0, 100.0))
  rope.pay_out(999)
  expect rope.move_end(at(40.0, 130.0)) == :too_short(1, at(0.0, 100.0))
  rope.pay_out(1)
  expect rope.move_end(at(40.0, 130.0)) == :moved
  expect rope.slack() == 0 and rope.spare() == 5000
}

test "no more can be paid out than there is" {
  var rope = hang(at(0.0, 0.0), at(0.0, 140.0))
  rope.pay_out(1_000_000)
  expect rope.paid_out == 20_000 and rope.spare() == 0 and rope.slack() == 6000
}

test "the end can't be moved into the tooth" {
  var rope = hang(at(50.0, 0.0), at(50.0, 10.0))
  rope.pay_out(20_000)
  expect rope.move_end(at(50.0, 60.0)) == :blocked
  expect rope.move_end(at(50.0, 150.0)) == :blocked
  expect rope.move_end(at(50.0, 49.0)) == :moved
}

test "the end can't be moved through the tooth, even to where the rope could lie" {
  var rope = hang(at(-50.0, 150.0), at(-10.0, 80.0))
  rope.pay_out(20_000)
  expect rope.move_end(at(20.0, 110.0)) == :blocked
  expect rope.move_end(at(-10.0, 110.0)) == :moved and rope.move_end(at(20.0, 110.0)) == :moved
}

test "the rope can't hop a speck that's too near it for a ridge to catch" {
  side = each(-1.0, 1.0)
  speck = block(side * 0.75 - 0.25, 150.0, side * 0.75 + 0.25, 151.0)

  // The second time, the same move would also wrap the rope around a post.
  post = block(side * 11.6 - 10.0, 20.0, side * 11.6 + 10.0, 30.0)
  tooth = Tooth(if each(false, true) { [post, speck] } else { [speck] })
  var rope =
    Rope.hang(tooth, at(0.0, 0.0), at(0.0, 200.0), 30_000) else panic("the rope should hang")
  rope.pay_out(10_000)
  expect rope.move_end(at(side * 2.0, 200.0)) == :blocked
  expect rope.move_end(at(-side * 0.1, 200.0)) == :moved
}

test "only slack can be wound in, and it can be paid out again" {
  var rope = hang(at(0.0, 0.0), at(0.0, 140.0))
  rope.pay_out(3000)
  rope.wind_in(1000)
  expect rope.slack() == 2000 and rope.spare() == 4000
  rope.wind_in(5000)
  expect rope.slack() == 0 and rope.spare() == 6000 and rope.route.end == at(0.0, 140.0)
  rope.pay_out(6000)
  expect rope.paid_out == 20_000
}

test "a move can be asked to leave some slack" {
  var rope = hang(at(0.0, 0.0), at(0.0, 140.0))
  expect rope.move_end(at(0.0, 139.0), least_slack: 101) == :too_short(1, at(0.0, 0.0))
  expect rope.move_end(at(0.0, 139.0), least_slack: 100) == :moved and rope.slack() == 100
}
