// How much a clip is amplified. A negative gain also turns the sound upside down.
import ./extent { Extent, empty }

pub type Factor = Decimal(6)
pub type Gain = Factor where -1000 <= it <= 1000  // That's up to 60 dB.

const unity = 1_000_000

// The sample times the gain, rounded to the nearest integer, with halves away from zero.
pub spec fn amplified(sample: Int, gain: Gain) -> Int {
  claim -unity <= 2 * (result * unity - sample * gain.units) <= unity

  product = sample * gain.units
  if product >= 0 { (product + unity / 2) / unity } else { -((unity / 2 - product) / unity) }
}

// A gain times 2^52, rounded away from zero, by which vectors can amplify without dividing. The
// error is under half a millionth for any 32-bit sample, so it never changes how a product rounds.
pub type Scale = Int where -1000 << 52 <= it <= 1000 << 52

pub fn scale_of(gain: Gain) -> Scale {
  // A million is 15,625 times 2^6.
  size = gain.units.abs()
  gain.units.sign() * (((size / 15_625) << 46) + ((size % 15_625) << 46).ceil_div(15_625))
}

// **Scales are exact.**
pub proof fn a_scale_amplifies_exactly(sample: i32, gain: Gain) {
  claim amplify(sample, scale_of(gain)) == amplified(sample, gain)

  (size, units, factor) = (Int(sample).abs(), gain.units.abs(), scale_of(gain).abs())
  prove 0 <= size * factor * 15_625 - ((size * units) << 46) <= size * 15_625
}

// What `amplify` works out.
pub spec fn scaled(sample: Int, scale: Scale) -> Int {
  opaque

  claim if -1 << 31 <= sample < 1 << 31 { -1 << 42 <= result <= 1 << 42 }

  rounded = (sample.abs() * scale.abs() + (1 << 51)) >> 52
  if (sample < 0) == (scale < 0) { rounded } else { -rounded }
}

pub proof fn scaling_is_amplifying(sample: i32, gain: Gain) {
  claim scaled(sample, scale_of(gain)) == amplified(sample, gain)

  a_scale_amplifies_exactly(sample, gain)
}

pub proof fn scaling_keeps_order(low: Int, high: Int, scale: Scale) {
  require low <= high
  claim if scale < 0 {
    scaled(high, scale) <= scaled(low, scale)
  } else {
    scaled(low, scale) <= scaled(high, scale)
  }
}

pub inline fn amplify(sample: i32, scale: Scale) -> Int {
  claim result == scaled(sample, scale)

  (size, factor) = (u64(u32(Int(sample).abs())), u64(scale.abs()))
  product = size * (factor >> 32) + ((size * (factor & 0xffff_ffff)) >> 32)
  rounded = Int((product + (1 << 19)) >> 20)
  if (sample < 0) == (scale < 0) { rounded } else { -rounded }
}

// A negative gain swaps the extremes.
pub spec fn scaled_extreme(side: Int, low: Int, high: Int, scale: Scale) -> Int {
  scaled(if (side == 0) == (scale >= 0) { low } else { high }, scale)
}

pub inline fn amplify_extent(low: i32, high: i32, scale: Scale) -> Extent {
  claim if low <= high {
    result.low == scaled_extreme(0, low, high, scale)
      and result.high == scaled_extreme(1, low, high, scale)
  }

  (a, b) = (amplify(low, scale), amplify(high, scale))
  Extent { low: min(a, b), high: max(a, b) }
}

// Returns the samples that are within `allowed` once they're amplified. There may be none.
pub fn unamplified_limits(allowed: Extent, gain: Gain) -> Extent {
  claim every sample: i32 {
    (result.low <= sample <= result.high)
      == (allowed.low <= amplified(sample, gain) <= allowed.high)
  }

  // No edited sample comes near these, so a limit beyond them means the same.
  (low, high) = (allowed.low.clamp(-1 << 42, 1 << 42), allowed.high.clamp(-1 << 42, 1 << 42))
  if gain.units > 0 {
    Extent { low: -highest_within(-low, gain.units), high: highest_within(high, gain.units) }
  } else if gain.units < 0 {
    Extent { low: -highest_within(high, -gain.units), high: highest_within(-low, -gain.units) }
  } else if low <= 0 <= high {
    Extent { low: Int.min_value(), high: Int.max_value() }
  } else {
    empty
  }
}

// The highest sample that isn't amplified past `limit`. A half rounds past one that isn't negative.
fn highest_within(limit: Int, units: Int) -> Int {
  require -1 << 42 <= limit <= 1 << 42, units > 0

  (limit * unity + unity / 2 - Int(limit >= 0)).floor_div(units)
}

expect amplify(3, scale_of(0.5)) == 2
expect amplify(-3, scale_of(0.5)) == -2
expect amplify(1, scale_of(0.499999)) == 0
expect amplify(-2_147_483_648, scale_of(-1000)) == 2_147_483_648_000
expect amplify_extent(-1, 5, scale_of(-2)) == Extent { low: -10, high: 2 }
