// The best that the player has done for each patient.
import json { Json }
import ./patients { Patient }
import ./scorecard { Stars }

// The score and the stars may have come from different descents.
pub data Best { score: Size = 0, stars: Stars = 0 }
pub Best is Json

pub data Records { by_patient: Map<Text, Best> = Map() }
pub Records is Json

const walk_in_prefix = "walkin-"

// What a patient's best is saved under.
fn key_of(patient: Patient) -> Text {
  match patient {
    :regular(regular) => regular.name
    :walk_in(number) => "{walk_in_prefix}{number}"
  }
}

pub fn Records.best(self, patient: Patient) -> Best {
  @by_patient.get(key_of(patient)) else Best {}
}

pub fn Records.three_star_walk_ins(self) -> Int {
  @by_patient.count((key, best) => key.starts_with(walk_in_prefix) and best.stars == 3)
}

// Returns whether the score is a new best.
pub fn Records.enter(edit self, patient: Patient, score: Size, stars: Stars) -> Bool {
  claim result == (@best(patient).score > old @best(patient).score)
  claim @best(patient).score == max(old @best(patient).score, score)
  claim @best(patient).stars == max(old @best(patient).stars, stars)

  // Nobody else's best changes, and nothing else that was saved is lost.
  claim every other: Patient { other == patient or @best(other) == (old self).best(other) }
  claim every key, best in old @by_patient {
    key == key_of(patient) or @by_patient.get(key) == best
  }

  best = @best(patient)
  @by_patient[key_of(patient)] = Best {
    score: max(best.score, score),
    stars: max(best.stars, stars),
  }

  score > best.score
}
