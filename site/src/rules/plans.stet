// The molar that each patient brings in, from the easiest to the hardest.
import vectors { vec2 }
import ./molar { Bump, Ledge, Plan }

fn left(depth: F64, reach: F64) -> Ledge { Ledge { side: :left, depth, reach } }
fn right(depth: F64, reach: F64) -> Ledge { Ledge { side: :right, depth, reach } }
fn bump(x: F64, y: F64, radius: F64) -> Bump { Bump { x, y, radius } }

// Each ledge slides the dentist off toward the next, with a cavity beneath its tip.
pub const zigzag = Plan {
  rope_meters: 22,
  ledges: [left(520.0, 440.0), right(940.0, 450.0), left(1360.0, 450.0), right(1780.0, 450.0)],
  cavities: [
    vec2(-110.0, 340.0), vec2(-120.0, 580.0), vec2(130.0, 1000.0), vec2(-150.0, 1410.0),
    vec2(170.0, 1830.0),
  ],
  tender_spots: [vec2(-420.0, 900.0), vec2(420.0, 1350.0)],
}

// The ledges are uneven, so no two swings are alike.
pub const reefs = Plan {
  rope_meters: 26,
  ledges: [
    right(540.0, 500.0), left(920.0, 360.0), right(1500.0, 380.0), left(1840.0, 480.0),
    right(2200.0, 420.0),
  ],
  bumps: [bump(20.0, 1180.0, 55.0)],
  cavities: [
    vec2(-330.0, 480.0), vec2(60.0, 600.0), vec2(-200.0, 970.0), vec2(310.0, 1230.0),
    vec2(-40.0, 1200.0), vec2(170.0, 1550.0), vec2(-70.0, 1900.0), vec2(150.0, 2250.0),
  ],
  tender_spots: [
    vec2(80.0, 1140.0), vec2(-440.0, 1250.0), vec2(320.0, 1520.0), vec2(400.0, 1850.0),
  ],
}

// There's little here to swing from but bumps.
pub const pearls = Plan {
  rope_meters: 24,
  ledges: [right(1250.0, 330.0), left(2000.0, 360.0)],
  bumps: [
    bump(40.0, 420.0, 60.0), bump(-130.0, 780.0, 70.0), bump(-90.0, 1200.0, 50.0),
    bump(60.0, 1620.0, 75.0), bump(190.0, 2050.0, 55.0),
  ],
  cavities: [
    vec2(115.0, 440.0), vec2(400.0, 680.0), vec2(-215.0, 800.0), vec2(230.0, 1300.0),
    vec2(-400.0, 1450.0), vec2(60.0, 1710.0), vec2(-170.0, 2050.0),
  ],
  tender_spots: [vec2(-415.0, 520.0), vec2(-400.0, 1130.0), vec2(440.0, 1800.0)],
}

// Ledges face each other in pairs, and one swing can reach beneath both.
pub const icefall = Plan {
  rope_meters: 25,
  ledges: [
    left(480.0, 320.0), right(620.0, 320.0), left(1300.0, 330.0), right(1300.0, 330.0),
    right(2000.0, 470.0), left(2290.0, 260.0),
  ],
  bumps: [bump(-20.0, 860.0, 50.0), bump(10.0, 1580.0, 60.0)],
  cavities: [
    vec2(-200.0, 530.0), vec2(220.0, 670.0), vec2(-20.0, 925.0), vec2(-230.0, 1350.0),
    vec2(230.0, 1350.0), vec2(80.0, 1600.0), vec2(-420.0, 1760.0), vec2(90.0, 2060.0),
    vec2(280.0, 2040.0),
  ],
  tender_spots: [
    vec2(-30.0, 790.0), vec2(430.0, 900.0), vec2(-440.0, 1480.0), vec2(430.0, 1490.0),
    vec2(440.0, 2220.0),
  ],
}

// Tender spots lie just beyond the cavities, to catch anyone who lets out too much.
pub const switchbacks = Plan {
  rope_meters: 27,
  ledges: [left(540.0, 500.0), right(950.0, 500.0), left(1360.0, 460.0), right(2020.0, 490.0)],
  bumps: [bump(190.0, 1590.0, 45.0), bump(-130.0, 1690.0, 55.0)],
  cavities: [
    vec2(330.0, 480.0), vec2(-60.0, 600.0), vec2(50.0, 1010.0), vec2(190.0, 1000.0),
    vec2(-110.0, 1420.0), vec2(245.0, 1580.0), vec2(-195.0, 1700.0), vec2(-400.0, 1950.0),
    vec2(70.0, 2080.0), vec2(240.0, 2060.0),
  ],
  tender_spots: [
    vec2(420.0, 280.0), vec2(-230.0, 590.0), vec2(-390.0, 900.0), vec2(-270.0, 1400.0),
    vec2(-440.0, 1720.0), vec2(420.0, 2120.0),
  ],
}
