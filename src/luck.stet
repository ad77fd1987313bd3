// Luck isn't a stream of numbers, where one extra draw would shift all that follow. Each roll is
// worked out from the seed and from what it's for, so it comes out the same in every version.
import splitmix

// Odds are in thousandths, and something happens when its roll is below its odds.
pub const certain = 1000

pub type Roll = Int where 0 <= it < certain

// Makes one well-mixed number out of two. Their order matters.
pub fn blend(first: u64, second: u64) -> u64 {
  splitmix.mix(splitmix.mix(first +% splitmix.increment) +% second)
}

// Returns the roll for one outcome of the occasion that `dice` stands for.
pub fn roll(dice: u64, outcome: Size) -> Roll { pick(blend(dice, u64(outcome)), certain) }

// Turns a well-mixed number into one from 0 to `count - 1`.
pub fn pick(number: u64, count: Size) -> Size {
  require count > 0
  claim result < count

  Int(number % u64(count))
}

test "rolls are even, and one outcome's says nothing of the next one's" {
  var low = 0, both_low = 0
  for occasion in 0..10_000 {
    dice = blend(7, u64(occasion))
    if roll(dice, 0) < 500 { low += 1 }
    if roll(dice, 0) < 500 and roll(dice, 1) < 500 { both_low += 1 }
  }

  expect 4800 < low < 5200
  expect 2350 < both_low < 2650
}
