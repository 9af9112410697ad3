// A slow, plain model of editing, for tests. It cuts, copies and scales real lists of samples, and
// calls none of the code that it checks.
import random
import ./clip { Clip, Edits, Span }
import ./extent { Extent }
import ./gain { Gain }
import ./mix { Mix }
import ./pcm { Format }
import ./source { Draft, Source, overlap, page_size, samples_in_page }
import ./track { Track }

// A track, and all of its edited samples, with some silence after the last clip.
pub data Example { track: Track, samples: List<Int> }

pub fn source_of(samples: [i32], format: Format = :s32) -> Frozen<Source> {
  width = format.bytes_per_sample
  var bytes = List<u8>(), draft = Draft(format, samples.size)
  for sample in samples { bytes.extend(u32.wrap(sample).le_bytes()[..width]) }
  bytes.grow_by(overlap * width, 0)
  for start in 0..samples.size by page_size(width) {
    end = start + samples_in_page(format, samples.size, start) + overlap
    draft.add(Frozen.of(copy bytes[start * width..end * width]))
  }

  Frozen.of(draft.finish())
}

// Noise that crosses zero, or doesn't, or is at either end of what the format can hold.
pub fn noise(edit rng: random.Rng, format: Format, size: Size) -> List<i32> {
  limit = 1 << (8 * format.bytes_per_sample - 1)
  range = min(1_000_000, limit - 1)
  floor = [-range / 2, 1, -limit, limit - range][rng.below(4)]
  List.filled_by(size, _ => i32(floor + rng.below(range)))
}

pub fn extent_of(samples: [Int]) -> Extent {
  var low = samples[0], high = samples[0]
  for sample in samples { (low, high) = (min(low, sample), max(high, sample)) }
  Extent { low, high }
}

pub fn outline(samples: [Int], columns: Int) -> List<Extent> {
  List.filled_by(columns, column => {
    rest = samples[column * samples.size / columns..]
    count = (column + 1) * samples.size / columns - column * samples.size / columns
    extent_of(rest[..max(count, 1)])
  })
}

fn render(raw: [i32], edits: Edits) -> List<Int> {
  var pass = raw[edits.kept.from..edits.kept.to].map(sample => {
    Int(sample).mul_div(edits.gain.units, 1_000_000, :half_up) else panic("it fits")
  })

  if edits.direction is :reversed { pass.reverse() }

  var samples = List<Int>()
  while samples.size < edits.span.to - edits.span.from { samples.extend(pass) }
  samples.truncate(edits.span.to - edits.span.from)
  samples
}

// Makes up to six clips, in which some sound never crosses zero, so that a silence can be told.
pub fn example(edit rng: random.Rng) -> Example {
  gains: List<Gain> = [1, 1, -1, 0, 0.5, -0.333333, 2.5, 1000]
  scale = [3, 40, 700][rng.below(3)]
  var raws = List<List<i32>>(), sources = List<Frozen<Source>>()
  var clips = List<Clip>(), samples = List<Int>()
  for _ in 0..rng.below(7) {
    source = rng.below(raws.size + 1)
    if source == raws.size {
      format = Format.all[rng.below(3)]
      raws.push(noise(edit rng, format, 1 + rng.below(scale)))
      sources.push(source_of(raws[source], format))
    }

    raw = raws[source]
    start = rng.below(raw.size)
    samples.grow_by(rng.below(2) * rng.below(scale), 0)
    edits = Edits {
      span: Span { from: samples.size, to: samples.size + 1 + rng.below(2 * scale) },
      kept: Span { from: start, to: start + 1 + rng.below(raw.size - start) },
      direction: if rng.below(2) == 0 { :forward } else { :reversed },
      gain: gains[rng.below(gains.size)],
    }

    samples.append(render(raw, edits))
    clips.push(Clip { source, edits })
  }

  samples.grow_by(3, 0)
  rng.shuffle(edit clips)
  Example { track: Track(Mix(sources, clips)), samples }
}

pub fn Example.some_span(self, edit rng: random.Rng) -> Span {
  from = rng.below(@samples.size)
  Span { from, to: from + 1 + rng.below(1 + rng.below(@samples.size - from)) }
}
