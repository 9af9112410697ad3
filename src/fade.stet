// How a clip's level rises from one of its edges.

pub const max_length = 1 << 22  // That's 87 seconds at 48 kHz.

pub type Length = u32 where it <= max_length
pub type Shape = linear | power

pub data Fade { length: Length, shape: Shape }

pub const no_fade = Fade { length: 0, shape: :linear }

// Levels count millionths.
pub const full_level = 1_000_000
pub type Level = Int where 0 <= it <= full_level

// The level of a fade's sample `n`, counting from 1 at the clip's edge.
pub inline fn Fade.level(self, n: Int) -> Level {
  require 1 <= n <= @length

  // **A level is n / (length + 1), or its square root, rounded down to six places.**
  spec steps = Int(@length) + 1
  claim match @shape {
    :linear => result * steps <= n * 1_000_000 < (result + 1) * steps
    :power => result * result * steps <= n * 1_000_000_000_000 < (result + 1) * (result + 1) * steps
  }

  match @shape {
    :linear => n * full_level / (Int(@length) + 1)
    :power => (n * full_level * full_level / (Int(@length) + 1)).isqrt()
  }
}

// An amplified sample times a level, rounded to the nearest integer, with halves away from zero.
pub spec fn faded(sample: Int, level: Int) -> Int {
  claim -full_level <= 2 * (result * full_level - sample * level) <= full_level

  product = sample * level
  if product >= 0 {
    (product + full_level / 2) / full_level
  } else {
    -((full_level / 2 - product) / full_level)
  }
}

pub inline fn apply(sample: Int, level: Level) -> Int {
  require -1 << 42 <= sample <= 1 << 42
  claim result == faded(sample, level)

  // A fade never makes a sample louder, or turns it over.
  claim min(sample, 0) <= result <= max(sample, 0)

  // There's no branch on the sign, which can't be predicted.
  (sample * level + full_level / 2 - (full_level & (sample >> 63))) / full_level
}
