// A walk-in's tooth. Laying it out, scouting it and adding its spots only make a draft, and this
// file decides whether that may be played. Distances are in centimeters.
import ./decay { add_spots }
import ./descent { Descent }
import ./dice { Dice }
import ./layout { Style, lay_out }
import ./molar { Molar, Plan, carve, groove_half_width, gum_depth }
import ./numbers { Number }
import ./scout { find_way }
import ./script { Script, just_held }

// This leaves time within a minute for the camera to go in and come out.
pub const longest_seconds = 55

// Each number has this many drafts, with a seed apiece.
pub const draft_count = 1000

pub type DraftNumber = Int where 0 <= it < draft_count

// Finding a good draft can take seconds, so slow/choose_drafts.stet has done that for each number.
const drafts_file: [u8] = embed "drafts.txt"

const chosen_drafts: List<DraftNumber> = drafts_file.words()
  .list()
  .map(word => { word.parse_digits(10) else panic("drafts.txt is damaged") })

pub type WalkIn { pub readonly plan: Plan, pub readonly demonstration: Script }
  // The demonstration earns three stars by the real rules, and in good time.
  claim @demonstration.played(Descent(@plan), longest_seconds).scorecard.stars() == 3
  // Holding the button from the start brings the descent to an end, with no star.
  claim just_held(Descent(@plan), 0, longest_seconds).ending is not none
  claim just_held(Descent(@plan), 0, longest_seconds).scorecard.stars() == 0
  claim has_the_right_parts(@plan) and has_spots_in_place(carve(@plan))

pub fn WalkIn.new(number: Number) -> WalkIn {
  WalkIn.drafted(number, chosen_drafts[number - 1]) else panic("drafts.txt is out of date")
}

// It's none if that draft would break a rule.
pub fn WalkIn.drafted(number: Number, draft: DraftNumber) -> WalkIn? {
  var dice = dice_for(number, draft)
  bare = lay_out(style_of(number), edit dice)
  way = find_way(bare, edit dice)
  WalkIn.checked(add_spots(bare, way, edit dice), way.script)
}

fn dice_for(number: Number, draft: DraftNumber) -> Dice { Dice(number * draft_count + draft) }

// The styles take turns, so that each day's tooth is unlike the day before's.
fn style_of(number: Number) -> Style { Style.all[number % Style.all.size] }

fn WalkIn.checked(plan: Plan, demonstration: Script) -> WalkIn? {
  if not has_the_right_parts(plan) or not has_spots_in_place(carve(plan)) { return none }
  held = just_held(Descent(plan), 0, longest_seconds)
  if held.ending is none or held.scorecard.stars() != 0 { return none }
  if demonstration.played(Descent(plan), longest_seconds).scorecard.stars() != 3 { return none }
  WalkIn { plan, demonstration }
}

fn has_the_right_parts(plan: Plan) -> Bool {
  6 <= plan.cavities.size <= 10
    and 3 <= plan.tender_spots.size <= 6
    and plan.ledges.size >= 3
    and plan.bumps.size <= 5
    and 22 <= plan.rope_meters <= 27
}

fn has_spots_in_place(molar: Molar) -> Bool {
  (cavities, tender_spots) = (molar.cavities, molar.tender_spots)
  for i, cavity in cavities {
    if cavities[..i].any(other => (other.at - cavity.at).length() < 100.0) { return false }
  }

  // The hollows beneath the ledges go half a meter into the groove's walls.
  tender_spots.all(
    spot => spot.at.x.abs() <= groove_half_width + 50.0 and 0.0 < spot.at.y < gum_depth
  )
    and tender_spots.count(spot => cavities.any(cavity => (cavity.at - spot.at).length() <= 250.0))
      >= 2
    and cavities.any(cavity => cavity.at.y < gum_depth / 2.0)
    and cavities.any(cavity => cavity.at.y > gum_depth / 2.0)
    and 2 * cavities.count(cavity => cavity.outward.y > 0.6) >= cavities.size
}
