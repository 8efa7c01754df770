// Ways to press the button, which the tests of the rules and of the page share.
import ./dentist { ticks_per_second }
import ./patients { Regular }

// How long to grip the rope for, and then how long to let it run. Unless a comment says otherwise,
// these are tenths of a second. Unlike a demonstration's Press, either may be as short as nothing.
pub type GripAndRun = (Int, Int)

// Whether the button is down, for each tick.
pub fn button_states(presses: [GripAndRun], ticks_each: Int = ticks_per_second / 10) -> List<Bool> {
  presses.flat_map(
    ((grip, run)) => List.filled(grip * ticks_each, false) + List.filled(run * ticks_each, true)
  )
}

// A search over random presses found these. A change to the physics or to a plan needs new ones.
pub fn winning_presses(patient: Regular) -> List<GripAndRun> {
  match patient {
    :bramble => [(24, 20), (13, 7), (5, 11), (4, 9), (13, 6), (7, 18), (18, 9)]
    :brine => [
      (4, 18), (10, 11), (5, 12), (23, 14), (8, 8), (4, 15), (7, 16), (21, 16), (15, 6), (4, 11),
    ]
    :granite => [(8, 15), (19, 8), (9, 3), (6, 19), (9, 13), (25, 8), (14, 19), (19, 6)]
    :frost => [
      (4, 14), (12, 7), (21, 9), (11, 19), (18, 5), (22, 18), (16, 5), (16, 3), (18, 6), (9, 10),
    ]
    :cinder => [
      (22, 14), (5, 13), (8, 16), (25, 6), (6, 11), (18, 12), (22, 11), (16, 15), (25, 7), (21, 15),
      (6, 15),
    ]
  }
}

// Random play seldom flinches three times, so a search found these too. Each ends with its score.
pub const clumsy_descents: List<(Regular, List<GripAndRun>, Int)> = [
  (
    :bramble,
    [
      (4, 5), (23, 20), (15, 18), (8, 12), (18, 6), (6, 15), (4, 4), (16, 20), (14, 14), (8, 3),
      (17, 7),
    ],
    300,
  ),
  (
    :brine,
    [
      (7, 3), (22, 8), (1, 12), (2, 3), (9, 12), (8, 15), (24, 3), (20, 8), (5, 5), (0, 17),
      (14, 4), (21, 5),
    ],
    500,
  ),
  (:granite, [(7, 18), (12, 18), (10, 8), (22, 6), (19, 16), (5, 18)], 600),
]

// Quick taps, in twentieths of a second, that climb out of the groove and onto the right-hand cusp
// of Old Bramble's tooth, if they're followed by a tenth of a second's grip and then just holding.
pub const cusp_taps: List<GripAndRun> = [
  (1, 4), (1, 1), (1, 2), (5, 3), (4, 1), (4, 4), (3, 3), (2, 4), (2, 3), (1, 3), (24, 3), (3, 8),
  (1, 4), (1, 4), (3, 36),
]
