// Puts cavities along a scouted way, and tender spots just off it. Distances are in centimeters.
import vectors { vec2 }
import ./dice { Dice }
import ./geometry { Vector, grains_per_meter }
import ./molar { Plan, carve, groove_half_width }
import ./scout { Way, is_tucked_away, spot_beside }
import ./tooth { Surface, Tooth }

const tries = 200

// Spots stay below the cusps, where the first swing would find them, and above the gum.
const highest_spot = 280.0
const lowest_spot = 2380.0

// A tender spot is touched from 42, and the rest of this allows for a human hand.
const room_to_pass = 80.0
const room_from_cavities = 110.0
const tender_spacing = 200.0
const beside_a_cavity = 240.0

// The plan with its spots and its rope. It may have too few spots, if there's no room for more.
pub fn add_spots(bare: Plan, way: Way, edit dice: Dice) -> Plan {
  if way.undersides.is_empty() { return bare }
  tooth = carve(bare).tooth
  cavities = choose_cavities(bare, tooth, way, edit dice)
  tender_spots = choose_tender_spots(tooth, way, cavities, edit dice)
  meters_needed = way.rope_needed.ceil_div(grains_per_meter)
  Plan {
    ..bare,
    rope_meters: u8(max(meters_needed, dice.roll(22, 26))),
    cavities: cavities.map(just_outside),
    tender_spots: tender_spots.map(just_outside),
  }
}

// A plan's spot faces the way that it's moved from, so it can't be right on the enamel.
fn just_outside(spot: Surface) -> Vector { spot.at + spot.outward }

// At most one is out in the open, where a dentist might clean it just by falling.
fn choose_cavities(bare: Plan, tooth: Tooth, way: Way, edit dice: Dice) -> List<Surface> {
  var cavities = way.undersides, has_easy_one = false
  wanted = dice.roll(6, 10)
  for _ in 0..tries {
    if cavities.size >= wanted { break }
    spot = spot_beside(tooth, dice.pick(way.path), cavities) else continue
    is_easy = not is_tucked_away(spot, bare) and not is_on_a_wall(spot)
    if not is_in_range(spot) or (is_easy and has_easy_one) { continue }
    cavities.push(spot)
    if is_easy { has_easy_one = true }
  }

  cavities
}

fn is_on_a_wall(spot: Surface) -> Bool { spot.at.x.abs() > groove_half_width - 80.0 }

// The first two lie beside cavities, and the rest wherever a stray swing might go.
fn choose_tender_spots(
  tooth: Tooth,
  way: Way,
  cavities: [Surface],
  edit dice: Dice,
) -> List<Surface> {
  var spots = List<Surface>()
  wanted = dice.roll(3, 6)
  for _ in 0..tries {
    if spots.size == wanted { break }
    near = if spots.size < 2 { dice.pick(cavities).at } else { dice.pick(way.path) }
    offset = vec2(dice.centimeters(-200, 200), dice.centimeters(-200, 200))
    spot = tooth.surface_near(near + offset, 120.0) else continue
    if spots.size < 2 and (spot.at - near).length() > beside_a_cavity { continue }
    if is_in_range(spot)
        and spots.all(other => (other.at - spot.at).length() >= tender_spacing)
        and cavities.all(cavity => (cavity.at - spot.at).length() >= room_from_cavities)
        and way.path.all(position => (position - spot.at).length() >= room_to_pass) {
      spots.push(spot)
    }
  }

  spots
}

fn is_in_range(spot: Surface) -> Bool { highest_spot <= spot.at.y <= lowest_spot }
