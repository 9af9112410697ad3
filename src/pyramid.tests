import random
import ./model

test "a run of extents is joined through any number of layers" {
  size = each(1, 16, 17, 135, 136, 1100)
  var rng = random.new(size)
  samples = List.filled_by(2 * size, _ => rng.below(1 << 43) - (1 << 42))
  pyramid = Pyramid(List.filled_by(size, i => model.extent_of(samples.chunk(i, 2))))
  expect pyramid.join(0, size) == model.extent_of(samples)
  expect pyramid.join(size, size) == empty
  for _ in 0..200 {
    first = rng.below(size)
    end = first + 1 + rng.below(size - first)
    expect pyramid.join(first, end) == model.extent_of(samples[2 * first..2 * end])
  }
}
