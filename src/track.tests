import random
import ./clip { Edits, Span }
import ./model

test "a track agrees with its rendered samples" (seed: u32) {
  var rng = random.new(seed)
  example = model.example(edit rng, has_fades: each(false, true))
  for _ in 0..20 {
    Span { from, to } = example.some_span(edit rng)
    expect example.track.extent(from, to) == model.extent_of(example.samples[from..to])
  }
}

fn steady(from: Int, to: Int) -> Clip {
  kept = Span { from: 0, to: 1 }
  Clip { source: 0, edits: Edits { span: Span { from, to }, kept, direction: :forward, gain: 1 } }
}

test "clips may touch, with no silence between them" {
  track = Track(Mix([model.source_of([7])], [steady(5, 9), steady(0, 5), steady(10, 11)]))
  expect track.extent(0, 9) == Extent { low: 7, high: 7 }
  expect track.extent(0, 11) == Extent { low: 0, high: 7 }
}

test "clips may not overlap" {
  other = each(steady(0, 6), steady(5, 9), steady(6, 7), steady(8, 20), steady(0, 20))
  expect Mix([model.source_of([7])], [steady(5, 9), steady(30, 31), other]) fails :clips_overlap
}
