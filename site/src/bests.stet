// The player's bests, which the browser keeps.
import storage
import ./rules/descent { Descent }
import ./rules/hand { Hand }
import ./rules/patients { Patient }
import ./rules/records { Best, Records }

live saved = storage.slot("molar.records", Records {})

pub live three_star_walk_ins = @saved.value.three_star_walk_ins()

pub fn best_for(patient: Patient) -> Best { @saved.value.best(patient) }

// Saves a descent's result, if it counts. Returns whether its score is a new best.
pub fn save_result(patient: Patient, hand: Hand, descent: Descent) -> Bool {
  earned = hand.earned(descent) else return false
  @saved.change(it => it.enter(patient, earned.score, earned.stars))
}
