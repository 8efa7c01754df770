import ./blocks { at, block }
import ./tooth { Outline, Tooth }

// A dentist who hangs a meter below the origin, with ten meters of rope in all.
fn hanging(outlines: List<Outline>, sideways_speed: F64) -> Dentist {
  rope = Rope.hang(Tooth(outlines), at(0.0, 0.0), at(0.0, 100.0), 100_000) else panic("no room")
  Dentist(rope, vec2(sideways_speed, 0.0))
}

fn Dentist.run(edit self, ticks: Int) {
  for _ in 0..ticks { @tick(true) }
}

fn Dentist.grip(edit self, ticks: Int) {
  for _ in 0..ticks { @tick(false) }
}

test "a gripped rope holds the dentist up" {
  var dentist = hanging([], 0.0)
  dentist.grip(240)
  expect dentist.position().y.is_near(100.0, 0.1)
}

test "a running rope is paid out as far as the dentist falls, until there's none left" {
  var dentist = hanging([], 0.0)
  dentist.run(120)

  // With friction, a second's fall is about g/k - g(1 - e^-k)/k², which is 242 cm.
  expect dentist.position().y.is_near(342.0, 3.0) and dentist.rope.slack() == 0
  dentist.run(600)
  expect dentist.rope.spare() == 0 and dentist.position().length() <= 1000.0
}

test "a grip turns the fall into a swing, the way that the rope was turning" {
  drift = each(-5.0, 5.0)
  var dentist = hanging([], drift)
  dentist.run(60)
  falling = dentist.velocity.y
  dentist.grip(1)
  expect (dentist.velocity.x * drift.sign() / falling).is_near(1.4, 0.03)
  expect dentist.velocity.y.abs() < 10.0
}

test "even a dentist who hangs dead still can start a swing" {
  var dentist = hanging([], 0.0)
  dentist.run(60)
  dentist.grip(30)
  expect dentist.position().x.abs() > 40.0
}

test "a ridge shortens the swing, and whips the dentist up beneath an overhang" {
  // A long fall to the left of the anchor ends in a swing back to the right.
  var dentist = hanging([block(20.0, 200.0, 400.0, 260.0)], -1.0)
  dentist.run(120)
  var highest = dentist.position()
  for _ in 0..90 {
    dentist.tick(false)
    if dentist.position().y < highest.y { highest = dentist.position() }
  }

  // About 80 cm of rope hangs below the corner, which is at x = 20.
  expect highest.y.is_near(260.0 + body_radius, 0.5) and highest.x.is_near(98.0, 5.0)
}

test "nothing goes faster than 11 m a second, so even a hard throw can't pass a thin ledge" {
  var dentist = hanging([block(-100.0, 300.0, 100.0, 301.0)], 0.0)
  dentist.throw(vec2(0.0, 9000.0))
  dentist.run(1)
  expect dentist.velocity.length().is_near(1100.0, 0.001)
  dentist.run(30)
  expect dentist.position().y < 300.0 - body_radius and dentist.velocity.y < 0.0
}

test "a dentist who lands on a ledge comes to rest on top of it" {
  var dentist = hanging([block(-100.0, 300.0, 100.0, 305.0)], 0.0)
  dentist.run(600)
  expect dentist.position() == vec2(0.0, 300.0 - body_radius)
}

test "hauling draws the dentist up, still swinging" {
  var dentist = hanging([], 5.0)
  dentist.run(120)
  (paid_out, distance) = (dentist.rope.paid_out, dentist.position().length())
  var widest = 0.0
  for _ in 0..100 {
    dentist.haul(150)
    widest = max(widest, dentist.position().x.abs())
  }

  expect dentist.rope.paid_out == paid_out - 15_000
  expect dentist.position().length().is_near(distance - 150.0, 0.1) and widest > 100.0
}

test "hauling takes the slack before it moves the dentist" {
  var dentist = hanging([block(-100.0, 300.0, 100.0, 305.0)], 0.0)
  dentist.run(600)
  dentist.rope.pay_out(3000)
  for _ in 0..30 { dentist.haul(100) }
  expect dentist.position() == vec2(0.0, 284.0) and dentist.rope.slack() == 0
  for _ in 0..30 { dentist.haul(100) }
  expect dentist.position().y.is_near(254.0, 0.1)
}

test "hauling brings the dentist out from beneath an overhang, and around its tip" {
  var dentist = hanging([block(20.0, 200.0, 400.0, 260.0)], -1.0)
  dentist.run(120)
  dentist.grip(40)
  paid_out = dentist.rope.paid_out
  expect not dentist.rope.route.wraps.is_empty() and dentist.position().x > 60.0
  for _ in 0..120 { dentist.haul(150) }
  expect dentist.rope.paid_out == paid_out - 18_000
  expect dentist.rope.route.wraps.is_empty() and dentist.position().y < 200.0
}
