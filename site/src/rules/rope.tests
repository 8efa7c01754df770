import ./blocks { at, block }

// Its lower left ridge is at (0, 100).
const ledge = Tooth([block(1.5, 50.0, 300.0, 98.5)])

fn hang(anchor: Point, end: Point) -> Rope {
  Rope.hang(ledge, anchor, end, 20_000) else panic("the rope should hang")
}

test "a rope can't be hung through the tooth, or beyond its length" {
  expect Rope.hang(ledge, at(50.0, 0.0), at(50.0, 150.0), 20_000) is none
  expect Rope.hang(ledge, at(0.0, 0.0), at(0.0, 200.01), 20_000) is none
}

test "the length is measured around a ridge, and not as the crow flies" {
  var rope = hang(at(0.0, 0.0), at(0.0, 140.0))
  expect rope.move_end(at(40.0, 130.0)) == :too_short(1000, at(0.0, 100.0))
  rope.pay_out(999)
  expect rope.move_end(at(40.0, 130.0)) == :too_short(1, at(0.0, 100.0))
  rope.pay_out(1)
  expect rope.move_end(at(40.0, 130.0)) == :moved
  expect rope.slack() == 0 and rope.spare() == 5000
}

test "no more can be paid out than there is" {
  var rope = hang(at(0.0, 0.0), at(0.0, 140.0))
  rope.pay_out(1_000_000)
  expect rope.paid_out == 20_000 and rope.spare() == 0 and rope.slack() == 6000
}

test "the end can't be moved into the tooth" {
  var rope = hang(at(50.0, 0.0), at(50.0, 10.0))
  rope.pay_out(20_000)
  expect rope.move_end(at(50.0, 60.0)) == :blocked
  expect rope.move_end(at(50.0, 150.0)) == :blocked
  expect rope.move_end(at(50.0, 49.0)) == :moved
}
