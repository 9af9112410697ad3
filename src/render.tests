import random
import ./model

test "a short stretch has the extent of its rendered samples" (seed: u32) {
  var rng = random.new(seed), start = 0
  example = model.example(edit rng, has_fades: true)
  for index, Clip { edits, .. } in example.track.mix.clips {
    start = max(start, edits.span.from)
    while start < edits.span.to {
      end = min(start + 1 + rng.below(1 + rng.below(max_size)), edits.span.to)
      expect measure(example.track.mix, index, start, end)
        == model.extent_of(example.samples[start..end])
      start = end
    }
  }
}
