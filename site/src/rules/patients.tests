import ./dentist { ticks_per_second }
import ./presses { button_states, winning_presses }
import ./referee { refereed }

test "every patient can be given three stars in one descent" {
  patient = each(Regular.all)
  descent = refereed(patient.plan(), button_states(winning_presses(patient)))
  expect descent.ending == :spotless and descent.scorecard.stars() == 3
}

test "just holding the button down ends the descent, and earns no star" {
  descent = refereed(each(Regular.all).plan(), List.filled(30 * ticks_per_second, true))
  expect descent.ending is not none and descent.scorecard.stars() == 0
}

test "each patient leads on to the next, and the last to nobody" {
  expect Regular.all.map(patient => patient.next())
    == [some(:brine), some(:granite), some(:frost), some(:cinder), none]
}

test "each walk-in leads on to the next number, and neither kind of patient to the other" {
  expect Patient.walk_in(60).next() == :walk_in(61)
    and Patient.walk_in(9998).next() == :walk_in(9999)
  expect Patient.regular(:frost).next() == :regular(:cinder)
  expect Patient.walk_in(9999).next() is none and Patient.regular(:cinder).next() is none
}
