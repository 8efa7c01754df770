// What each giant looks like. Shapes are in meters, with the origin on top of the molar.
import ../rules/dice { Dice }
import ../rules/numbers { Number }
import ../rules/patients { Patient }

pub data Piece { shape: Literal, color: Literal }

// `behind` is painted before the head, `beard` before the mouth, and `on_top` after everything.
pub data Costume {
  sky: Literal,
  coat: Literal,
  skin: Literal,
  brows: Literal,
  behind: List<Piece> = [],
  beard: Piece? = none,
  on_top: List<Piece>,
}

pub fn costume_of(patient: Patient) -> Costume {
  match patient {
    :regular(:bramble) => bramble
    :regular(:brine) => brine
    :regular(:granite) => granite
    :regular(:frost) => frost
    :regular(:cinder) => cinder
    :walk_in(number) => thrown_together(number)
  }
}

fn piece(color: Literal, shape: Literal) -> Piece { Piece { shape, color } }

const bushy_beard: Literal = """
  M-126-80 Q-100-50-60-72 Q0-92 60-72 Q100-50 126-80 Q156-50 140-15 Q160 25 125 50
  Q125 100 80 100 Q55 140 18 124 Q-20 150-50 118 Q-100 125-108 75 Q-155 55-140 0 Q-160-45-126-80Z
  """

const pointed_beard: Literal = """
  M-126-80 Q-100-50-60-72 Q0-92 60-72 Q100-50 126-80 L146-10 L132 70 L112 52 L88 122 L60 98
  L34 150 L14 124 L-8 168 L-34 116 L-62 140 L-84 84 L-112 104 L-122 44 L-142 54 L-146-10Z
  """

const curls: Literal = """
  M-122-105 Q-146-150-108-172 Q-100-212-56-206 Q-24-232 12-214 Q60-226 80-196 Q130-190 122-150
  Q140-126 122-105 Q96-130 92-160 Q56-158 38-180 Q0-160-34-180 Q-60-156-92-162 Q-98-128-122-105Z
  """

const mane: Literal = """
  M-70 90 Q-170 110-178 30 L-156 40 Q-196-30-180-110 L-162-86 Q-176-170-130-226 L-122-196
  Q0-270 122-196 L130-226 Q176-170 162-86 L180-110 Q196-30 156 40 L178 30 Q170 110 70 90Z
  """

const parted_hair: Literal = "M-130-92 C-160-250 160-250 130-92 Q100-170 0-184 Q-100-170-130-92Z"
const swept_hair: Literal = "M-130-92 C-160-250 160-250 130-92 Q110-166 30-184 Q-90-176-130-92Z"
const bun: Literal = "M0-272 a48 42 0 1 0 .1 0Z"

const horns: Literal =
  "M-96-164 Q-190-176-150-276 Q-146-212-72-204Z M96-164 Q190-176 150-276 Q146-212 72-204Z"

const earring = piece("#ffcf4a", "M-140-72 a17 17 0 1 0 .1 0Z M-140-65 a10 10 0 1 1-.1 0Z")

const spectacles = piece(
  "rgb(210 240 255 / 0.25)",
  "M-46-150 a33 31 0 1 0 .1 0Z M46-150 a33 31 0 1 0 .1 0Z M-13-122 H13",
)

const bramble = Costume {
  sky: "#1f4a4a",
  coat: "#8a5a3a",
  skin: "#e9ab7e",
  brows: "#3f7a3c",
  behind: [
    piece("#8a5a3a", "M26-190 L30-240 H42 L46-190Z"),
    piece("#7cc45a", "M18-228 C-8-232-2-262 18-260 C24-282 54-280 56-260 C80-260 80-230 56-228Z"),
  ],
  beard: piece("#58994a", bushy_beard),
  on_top: [
    piece("#58994a", curls),
    piece("#ff5d5d", "M20-246 a5 5 0 1 0 .1 0Z M50-252 a5 5 0 1 0 .1 0Z"),
  ],
}

const brine = Costume {
  sky: "#173a5e",
  coat: "#a8323e",
  skin: "#7fc4b8",
  brows: "#b8501f",
  behind: [earring],
  beard: piece("#dd7232", bushy_beard),
  on_top: [
    piece(
      "#2b2b52",
      """
        M-168-150 Q-130-190-100-196 Q-70-270 0-270 Q70-270 100-196 Q130-190 168-150
        Q130-136 100-154 Q0-196-100-154 Q-130-136-168-150Z
        """,
    ),
    piece(
      "#fffaf0",
      "M-16-244 Q-6-246 0-240 Q6-246 16-244 Q28-232 13-198 L0-216 L-13-198 Q-28-232-16-244Z",
    ),
  ],
}

const granite = Costume {
  sky: "#46305e",
  coat: "#c46a9c",
  skin: "#aaa4bd",
  brows: "#f1eef7",
  behind: [piece("#e2b271", "M-84-268 L80-214 L78-206 L-88-260Z"), piece("#dcd7ea", bun)],
  on_top: [piece("#f1eef7", parted_hair), spectacles],
}

const frost = Costume {
  sky: "#232f66",
  coat: "#6b5148",
  skin: "#8fb8ec",
  brows: "#f2fbff",
  behind: [piece("#fff1d0", horns)],
  beard: piece("#dff3ff", pointed_beard),
  on_top: [
    piece("#8892ad", "M-108-160 C-96-256 96-256 108-160Z"),
    piece("#e0b055", "M-116-142 L-112-168 Q0-212 112-168 L116-142 Q0-186-116-142Z"),
  ],
}

const cinder = Costume {
  sky: "#451a33",
  coat: "#5b2a86",
  skin: "#dfa8e3",
  brows: "#ffb13b",
  behind: [piece("#f2542d", mane)],
  on_top: [
    piece("#ff8a34", swept_hair),
    piece("#ffd84a", "M-60-196 L-76-262 L-34-232 L0-278 L34-232 L76-262 L60-196 Q0-210-60-196Z"),
  ],
}

const skies: List<Literal> = [
  "#1f4a4a", "#173a5e", "#46305e", "#232f66", "#451a33", "#3d4a1f", "#5a3320",
]

const coats: List<Literal> = [
  "#8a5a3a", "#a8323e", "#c46a9c", "#5b2a86", "#2f7f6f", "#d99a2b", "#3b62b5",
]

const skins: List<Literal> = [
  "#e9ab7e", "#7fc4b8", "#aaa4bd", "#8fb8ec", "#dfa8e3", "#b9cf72", "#b57a52", "#f2c96b", "#f0968c",
]

const hair_colors: List<Literal> = [
  "#58994a", "#dd7232", "#f1eef7", "#4a3a55", "#f7d154", "#c2413b", "#4f7fd6", "#f27fb8",
]

const woolly_hat: Literal =
  "M-112-164 C-104-262 104-262 112-164 Q0-206-112-164Z M0-272 a17 17 0 1 0 .1 0Z"

const top_hat: Literal =
  "M-104-184 Q-104-200-58-202 L-66-276 H66 L58-202 Q104-200 104-184 Q0-196-104-184Z"

// A walk-in's looks are picked by their number.
fn thrown_together(number: Number) -> Costume {
  var dice = Dice(number)
  (hair, coat) = (dice.pick(hair_colors), dice.pick(coats))
  var costume = Costume {
    sky: dice.pick(skies),
    coat,
    skin: dice.pick(skins),
    brows: hair,
    on_top: [piece(hair, dice.pick([curls, parted_hair, swept_hair]))],
  }

  match dice.roll(1, 6) {
    1 => costume.behind.push(piece(hair, bun))
    2 => costume.behind.push(piece("#fff1d0", horns))
    3 => costume.on_top.push(piece(coat, woolly_hat))
    4 => costume.on_top.push(piece(coat, top_hat))
    else => {}
  }

  match dice.roll(1, 4) {
    1 => costume.beard = piece(hair, bushy_beard)
    2 => costume.beard = piece(hair, pointed_beard)
    3 => costume.behind.push(piece(hair, mane))
    else => {}
  }

  if dice.roll(1, 3) == 1 { costume.behind.push(earring) }
  if dice.roll(1, 4) == 1 { costume.on_top.push(spectacles) }
  costume
}

test "walk-ins seldom look alike" {
  expect Set.of(List.filled_by(365, i => costume_of(:walk_in(i + 1)))).size >= 360
}
