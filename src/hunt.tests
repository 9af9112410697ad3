import random
import ./clip { Direction }
import ./fixtures { clip_at }
import ./mix { Mix }
import ./model
import ./source { page_size }

fn all_overloads(hunt: Hunt, track: Track) -> List<Overload> {
  var overloads = List<Overload>(), rest = hunt
  while rest.first_overload(track) is some(found) {
    overloads.push(found)
    rest = rest.after(found) else break
  }

  overloads
}

test "a hunt agrees with a look at each rendered sample" (seed: u32) {
  var rng = random.new(seed)
  example = model.example(edit rng, has_fades: each(false, true))
  samples = example.samples
  span = example.some_span(edit rng)

  // The limits are samples near the extremes, so that overloads are few and some just fit.
  sorted = samples[span.from..span.to].sorted()
  low = sorted[min(rng.below(9), sorted.size / 2)]
  high = sorted[max(sorted.size - 1 - rng.below(9), sorted.size / 2)]
  hold = 1 + rng.below(5)

  var expected = List<Overload>(), at: Int = span.from
  while at < span.to {
    if low <= samples[at] <= high {
      at += 1
      continue
    }

    to = min(at + hold, span.to)
    expected.push(Overload {
      span: Span { from: at, to },
      extent: model.extent_of(samples[at..to]),
    })

    at = to
  }

  expect all_overloads(Hunt { span, allowed: Extent { low, high }, hold }, example.track)
    == expected
}

test "a click at the edge of a block or a page is found from either direction, unless it's trimmed" {
  (size, direction) = (page_size(3) + 5000, each(Direction.all))
  clicks = [9, 10, 63, 64, 4095, 4096, 32_768, page_size(3) - 1, page_size(3), size - 11, size - 10]
  var samples = List.filled(size, i32(3))
  for click in clicks { samples[click] = -7 }
  trimmed = clip_at(0, size - 20, Span { from: 10, to: size - 10 }, direction, gain: -0.5)
  track = Track(Mix([model.source_of(samples, :s24)], [trimmed]))

  hunt = Hunt { span: Span { from: 0, to: size }, allowed: Extent { low: -2, high: 3 }, hold: 1 }
  expect all_overloads(hunt, track).map(found => Int(found.span.from))
    == clicks[1..10]
      .map(at => if direction is :forward { at - 10 } else { size - 11 - at })
      .sorted()
}
