import vectors { vec2 }
import ./molar { Bump, Plan }
import ./plans

test "the forecast is just what happens when the rope is gripped" {
  var descent = Descent(plans.zigzag), events = List<Event>()
  for _ in 0..each(0, 100, 250, 280) { _ = descent.tick(true) }
  forecast = Forecast.of(descent)
  expect forecast.path.size == 150
  for position in forecast.path {
    events.append(descent.tick(false))
    expect descent.dentist.position() == position
  }

  expect events == forecast.events
}

test "it tells a swing that cleans from one that hurts" {
  (bump_top, far_wall) = (vec2(0.0, 150.0), vec2(-400.0, 2000.0))
  plan = Plan { rope_meters: 9, bumps: [Bump { x: 0.0, y: 172.0, radius: 12.0 }] }
  good = Forecast.of(Descent(Plan { ..plan, cavities: [bump_top] }))
  bad = Forecast.of(Descent(Plan { ..plan, cavities: [far_wall], tender_spots: [bump_top] }))
  expect good.cleans() and not good.hurts()
  expect bad.hurts() and not bad.cleans()

  // The dots stop at the tender spot.
  expect (bad.path[bad.path.size - 1] - vec2(0.0, 160.0)).length().is_near(41.0, 1.0)
}

test "during a haul, the forecast follows the rest of it" {
  var descent = Descent(plans.zigzag)
  for _ in 0..120 { _ = descent.tick(true) }
  descent.start_haul()
  for _ in 0..30 { _ = descent.tick(true) }
  paid_out = descent.dentist.rope.paid_out
  for position in Forecast.of(descent).path {
    _ = descent.tick(false)
    expect descent.dentist.position() == position
  }

  expect descent.dentist.rope.paid_out == paid_out - 15_000
}
