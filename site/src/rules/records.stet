// The best that the player has done for each patient.
import json { Json }
import ./scorecard { Stars }

// The score and the stars may have come from different descents.
pub data Best { score: Size = 0, stars: Stars = 0 }
pub Best is Json

pub data Records { by_patient: Map<Text, Best> = Map() }
pub Records is Json

pub fn Records.best(self, patient: Str) -> Best { @by_patient.get(patient) else Best {} }

// Returns whether the score is a new best.
pub fn Records.enter(edit self, patient: Str, score: Size, stars: Stars) -> Bool {
  claim result == (@best(patient).score > old @best(patient).score)
  claim @best(patient).score == max(old @best(patient).score, score)
  claim @best(patient).stars == max(old @best(patient).stars, stars)
  claim every other, best in old @by_patient { other == patient or @best(other) == best }

  best = @best(patient)
  @by_patient[patient] = Best { score: max(best.score, score), stars: max(best.stars, stars) }
  score > best.score
}
