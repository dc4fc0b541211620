// A small random generator (Mulberry32). The page runs as JavaScript, where the 64-bit arithmetic
// of Stet's own generator is slow, and every swimmer needs a number at every tick.
pub type Luck { state: u32 }

pub fn Luck.new(seed: u32) -> Luck { Luck { state: seed } }

pub fn Luck.bits(edit self) -> u32 {
  @state = @state +% 0x6d2b79f5
  once = (@state ^ (@state >> 15)) *% (@state | 1)
  twice = once ^ (once +% ((once ^ (once >> 7)) *% (once | 61)))
  twice ^ (twice >> 14)
}

// The generator once it has given this many numbers.
pub spec fn Luck.after(self, draws: Int) -> Luck {
  if draws <= 0 { return self }
  var later = @after(draws - 1)
  _ = later.bits()
  later
}

// A number that's at least 0 and less than 1.
pub fn Luck.fraction(edit self) -> F64 { F64(@bits()) / 4_294_967_296.0 }
