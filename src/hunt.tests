import random
import ./model

fn all_overloads(hunt: Hunt, track: Track) -> List<Overload> {
  var overloads = List<Overload>(), rest = hunt
  while rest.first_overload(track) is some(found) {
    overloads.push(found)
    rest = rest.after(found) else break
  }

  overloads
}

test "a hunt agrees with a look at each rendered sample" (seed: u32) {
  var rng = random.new(seed)
  example = model.example(edit rng)
  samples = example.samples
  span = example.some_span(edit rng)

  // The limits are samples near the extremes, so that overloads are few and some just fit.
  sorted = samples[span.from..span.to].sorted()
  low = sorted[min(rng.below(9), sorted.size / 2)]
  high = sorted[max(sorted.size - 1 - rng.below(9), sorted.size / 2)]
  hold = 1 + rng.below(5)

  var expected = List<Overload>(), at: Int = span.from
  while at < span.to {
    if low <= samples[at] <= high {
      at += 1
      continue
    }

    to = min(at + hold, span.to)
    expected.push(Overload {
      span: Span { from: at, to },
      extent: model.extent_of(samples[at..to]),
    })

    at = to
  }

  expect all_overloads(Hunt { span, allowed: Extent { low, high }, hold }, example.track)
    == expected
}
