// Chance that a seed repeats. SplitMix is the same on every device and in every release of Stet.
import splitmix

pub type Dice { state: u64 }

pub fn Dice.new(seed: Size) -> Dice { Dice { state: splitmix.mix(u64(seed)) } }

// A whole number from `low` to `high`, including both.
pub fn Dice.roll(edit self, low: Int, high: Int) -> Int {
  require low <= high
  claim low <= result <= high

  low + Int(splitmix.next(edit @state) >> 32) % (high - low + 1)
}

pub fn Dice.centimeters(edit self, low: Int, high: Int) -> F64 { F64(@roll(low, high)) }

pub fn Dice.pick<T: Copy>(edit self, choices: [T]) -> T { choices[@roll(0, choices.size - 1)] }

test "dice land on every face, and on no other" {
  var dice = Dice(1)
  expect Set.of(List.filled_by(100, _ => dice.roll(-1, 2))) == Set.of([-1, 0, 1, 2])
}
