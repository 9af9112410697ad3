import random
import ./clip { Span }
import ./fixtures { clip_at, track_of }
import ./model

test "a track agrees with its rendered samples" (seed: u32) {
  var rng = random.new(seed)
  example = model.example(edit rng, has_fades: each(false, true))
  for _ in 0..20 {
    Span { from, to } = example.some_span(edit rng)
    expect example.track.extent(from, to) == model.extent_of(example.samples[from..to])
  }
}

test "clips may touch, with no silence between them" {
  track = track_of([7], [clip_at(5, 9), clip_at(0, 5), clip_at(10, 11)])
  expect track.extent(0, 9) == Extent { low: 7, high: 7 }
  expect track.extent(0, 11) == Extent { low: 0, high: 7 }
}
