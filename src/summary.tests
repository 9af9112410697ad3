import random

fn plain_extent(samples: [i32]) -> Extent {
  sorted = samples.sorted()
  Extent { low: sorted[0], high: sorted[sorted.size - 1] }
}

test "the summaries agree with the samples" (seed: u32) {
  var rng = random.new(seed)
  size = 1 + rng.below(5000)
  samples = List.filled_by(size, _ => i32(rng.below(1 << 32) - (1 << 31)))
  layers = layers_above(samples, samples)
  for _ in 0..10 {
    from = rng.below(size)
    to = from + 1 + rng.below(size - from)
    expect climb(samples, samples, layers, from, to) == plain_extent(samples[from..to])
  }
}

test "a click at the edge of a block shows in just the stretches that hold it" {
  click = each(0, 15, 16, 255, 256, 4095, 4096, 8191, 8192, 8199)
  samples = List.filled_by(8200, i => i32(if i == click { 9 } else { 1 }))
  layers = layers_above(samples, samples)
  expect layers.size == 3
  expect climb(samples, samples, layers, 0, click + 1).high == 9
  expect climb(samples, samples, layers, click, 8200).high == 9
  expect click == 0 or climb(samples, samples, layers, 0, click).high == 1
  expect click == 8199 or climb(samples, samples, layers, click + 1, 8200).high == 1
}
