// Dice for the grains. Thousands are rolled in each tick, and std's generator works in 64 bits,
// which is slow in a browser. This is Marsaglia's xorshift, in 32.

// Chances are out of this many.
pub const luck_range = 65_536
pub type Luck = Int where 0 <= it < luck_range

pub type Dice { state: u32 }

// The state must never be 0, or it would stay there.
pub fn Dice.new(seed: u16) -> Dice { Dice { state: 0x9e37_0000 | seed } }

pub fn Dice.roll(edit self) -> Luck {
  @state ^= @state <<% 13
  @state ^= @state >> 17
  @state ^= @state <<% 5
  Int(@state >> 16)
}

test "the rolls are spread evenly" (seed: u16) {
  var dice = Dice(seed), quarters = [0; 4]
  for _ in 0..4000 { quarters[dice.roll() * 4 / luck_range] += 1 }
  expect quarters.all(count => 850 < count < 1150)
}
