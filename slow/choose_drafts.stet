// Chooses which draft each walk-in gets, and prints site/src/rules/drafts.txt. It takes about 45
// minutes on four cores. Running it after a change to the teeth or the physics changes what people
// have played and shared.
//
//     stet build slow/choose_drafts.stet && tmp/choose_drafts > site/src/rules/drafts.txt
import parallel
import /site/src/rules/descent { Descent }
import /site/src/rules/molar { Molar, gum_depth }
import /site/src/rules/numbers { Number, last_number }
import /site/src/rules/script { just_held }
import /site/src/rules/walk_in { WalkIn, draft_count, longest_seconds }

const numbers_per_line = 50

// A hold is tried from each twentieth of a second of the dentist's first swing, there and back.
const starts = 61
const ticks_between_starts = 6

fn main() {
  drafts = parallel.map(List.filled_by(last_number, i => i + 1), number => first_good_draft(number))
  for line in drafts.chunks(numbers_per_line) { Console.print(line.map(n => "{n}").join(" ")) }
}

fn first_good_draft(number: Number) -> Int {
  for draft in 0..draft_count {
    walk_in = WalkIn.drafted(number, draft) else continue
    start = Descent(walk_in.plan)
    if is_well_spread(start.molar) and is_safe_from_luck(start) { return draft }
  }

  panic("a number has no good draft")
}

fn is_well_spread(molar: Molar) -> Bool {
  depths = molar.cavities.map(cavity => cavity.at.y).sorted()
  depths[0] < 1000.0
    and depths[1] < gum_depth / 2.0 < depths[depths.size - 2]
    and depths[depths.size - 1] > 1700.0
}

// Where a held rope leads depends on when it's first held, and a flinch can then throw the dentist
// onto quite another track. All that the starts clean between them has to leave a star two cavities
// away. They're taken out of order, which shows up a poor draft sooner.
fn is_safe_from_luck(start: Descent) -> Bool {
  var cleaned = Set<Size>()
  for i in 0..starts {
    held = just_held(copy start, i * 23 % starts * ticks_between_starts, longest_seconds)
    for cleaning in held.scorecard.cleanings { cleaned.add(cleaning.cavity) }
    if held.ending is none or 2 * (cleaned.size + 1) >= start.molar.cavities.size { return false }
  }

  true
}
