fn plain_amplify(sample: i32, gain: Gain) -> Int {
  Int(sample).mul_div(gain.units, 1_000_000, :half_up) else panic("it fits")
}

test "a scale gives the same answer as dividing" (sample: i32, gain: Gain) {
  expect amplify(sample, scale_of(gain)) == plain_amplify(sample, gain)
}

// With these gains, the products of these samples are at a half, or a millionth from one.
test "the loudest samples round properly on each side of a half" {
  gains: List<Gain> = [0.000001, 0.999999, -0.000001, 999.999999, -999.000001]
  sample = i32(each(-1, 1) * (2_146_500_000 + each(-1, 0, 1)))
  for gain in gains {
    expect amplify(sample, scale_of(gain)) == plain_amplify(sample, gain)
  }
}

test "the limits on a sample are where its amplified value passes them" (
  gain: Gain,
  a: i32,
  b: i32,
) {
  (x, y) = (plain_amplify(a, gain), plain_amplify(b, gain))
  allowed = Extent { low: min(x, y) + each(0, 1), high: max(x, y) - each(0, 1) }
  limits = unamplified_limits(allowed, gain)
  for near in [-1, 0, 1].flat_map(step => [Int(a) + step, Int(b) + step]) {
    sample = i32.of(near) else continue
    expect (limits.low <= near <= limits.high)
      == (allowed.low <= plain_amplify(sample, gain) <= allowed.high)
  }
}
