import vectors { vec2 }
import ./molar { Bump, Ledge }
import ./tooth { Surface, Tooth }

fn sample() -> WalkIn { WalkIn.drafted(3, 0) else panic("the sample has changed") }

test "a draft is refused unless its demonstration earns three stars" {
  WalkIn { plan, demonstration } = sample()
  expect WalkIn.checked(plan, demonstration) is not none
  expect WalkIn.checked(plan, Script { presses: demonstration.presses[..3] }) is none

  // The demonstration passes this tender spot on its way to a cavity.
  sore = Plan { ..plan, tender_spots: plan.tender_spots[..3] + [plan.cavities[1]] }
  expect WalkIn.checked(sore, demonstration) is none
}

test "a draft is refused if it has too many or too few of anything" {
  (spot, bump) = (vec2(0.0, 0.0), Bump { x: 0.0, y: 0.0, radius: 1.0 })
  (cavities, tender_spots, ledges, bumps, rope_meters, is_right) = each(
    (6, 3, 3, 0, 22, true),
    (10, 6, 7, 5, 27, true),
    (5, 3, 3, 0, 22, false),
    (11, 3, 3, 0, 22, false),
    (6, 2, 3, 0, 22, false),
    (6, 7, 3, 0, 22, false),
    (6, 3, 2, 0, 22, false),
    (6, 3, 3, 6, 22, false),
    (6, 3, 3, 0, 21, false),
    (6, 3, 3, 0, 28, false),
  )

  plan = Plan {
    rope_meters: u8(rope_meters),
    ledges: List.filled(ledges, Ledge { side: :left, depth: 500.0, reach: 300.0 }),
    bumps: List.filled(bumps, bump),
    cavities: List.filled(cavities, spot),
    tender_spots: List.filled(tender_spots, spot),
  }

  expect has_the_right_parts(plan) == is_right
}

fn under(x: F64, y: F64) -> Surface { Surface { at: vec2(x, y), outward: vec2(0.0, 1.0) } }
fn atop(x: F64, y: F64) -> Surface { Surface { at: vec2(x, y), outward: vec2(0.0, -1.0) } }

test "a draft is refused if a spot is out of place" {
  cavities = [under(0.0, 1200.0), atop(0.0, 1300.0)]
  tender_spots = [atop(250.0, 1200.0), atop(0.0, 1550.0)]
  molar = Molar { tooth: Tooth([]), cavities, tender_spots }
  expect has_spots_in_place(molar)

  for wrong in [
    Molar { ..molar, cavities: [under(0.0, 1201.0), atop(0.0, 1300.0)] },
    Molar { ..molar, cavities: [under(200.0, 1260.0), atop(0.0, 1300.0)] },
    Molar {
      ..molar,
      cavities: [under(0.0, 1200.0), atop(0.0, 1100.0)],
      tender_spots: [atop(0.0, 1000.0), atop(0.0, 1400.0)],
    },
    Molar { ..molar, cavities: cavities + [atop(0.0, 2000.0)] },
    Molar { ..molar, tender_spots: [atop(251.0, 1200.0), atop(0.0, 1550.0)] },
    Molar { ..molar, tender_spots: tender_spots + [atop(-600.0, 10.0)] },
    Molar { ..molar, tender_spots: tender_spots + [atop(430.0, 2600.0)] },
  ] {
    expect not has_spots_in_place(wrong)
  }
}
