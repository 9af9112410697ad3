// How much a clip is amplified. A negative gain also turns the sound upside down.
import ./extent { Extent }

pub type Factor = Decimal(6)
pub type Gain = Factor where -1000 <= it <= 1000  // That's up to 60 dB.

const unity = 1_000_000

// The sample times the gain, rounded to the nearest integer, with halves away from zero.
pub spec fn amplified(sample: Int, gain: Gain) -> Int {
  claim -unity <= 2 * (result * unity - sample * gain.units) <= unity

  product = sample * gain.units
  if product >= 0 { (product + unity / 2) / unity } else { -((unity / 2 - product) / unity) }
}

fn amplify(sample: i32, gain: Gain) -> Int {
  claim result == amplified(sample, gain)

  product = Int(sample) * gain.units
  (product + product.sign() * (unity / 2)) / unity
}

// Amplifying keeps samples in order, or reverses it, so only the two extremes need amplifying.
pub fn amplify_extent(extent: Extent, gain: Gain) -> Extent {
  claim every sample in extent.low..=extent.high {
    result.low <= amplified(sample, gain) <= result.high
  }

  claim result.low == amplified(extent.low, gain) or result.low == amplified(extent.high, gain)
  claim result.high == amplified(extent.low, gain) or result.high == amplified(extent.high, gain)

  (a, b) = (amplify(i32(extent.low), gain), amplify(i32(extent.high), gain))
  Extent { low: min(a, b), high: max(a, b) }
}

expect amplify(3, 0.5) == 2
expect amplify(-3, 0.5) == -2
expect amplify(1, 0.499999) == 0
expect amplify(-2_147_483_648, -1000) == 2_147_483_648_000
expect amplify_extent(Extent { low: -1, high: 5 }, -2) == Extent { low: -10, high: 2 }
