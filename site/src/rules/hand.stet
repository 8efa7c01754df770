// Whose hand is on the button for a descent, and what follows from that.
import ./descent { Descent }
import ./scorecard { Stars }
import ./script { Script }

pub type Hand = player | demonstration(Script)

pub fn Hand.is_holding(self, ticks: Size, is_player_holding: Bool) -> Bool {
  // The player's button does nothing during a demonstration, and is all that counts otherwise.
  claim if self is :demonstration(script) { result == script.is_holding(ticks) }
  claim if self is :player { result == is_player_holding }

  match self {
    :player => is_player_holding
    :demonstration(script) => script.is_holding(ticks)
  }
}

// What one descent came to, which may or may not beat the patient's best.
pub data Earned { score: Size, stars: Stars }

// What there is to enter in the records.
pub fn Hand.earned(self, descent: Descent) -> Earned? {
  // Only the player's own finished descents count, and for just what's on their scorecard.
  claim (result is not none) == (self is :player and descent.ending is not none)
  claim if result is some(earned) {
    earned.score == descent.scorecard.score and earned.stars == descent.scorecard.stars()
  }

  if self is not :player or descent.ending is none { return none }
  Earned { score: descent.scorecard.score, stars: descent.scorecard.stars() }
}
