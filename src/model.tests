// A slow, plain model of editing, for tests. It cuts, copies and scales real lists of samples, and
// calls none of the code that it checks.
import random
import ./clip { Clip, Edits, Span }
import ./extent { Extent }
import ./fade { Fade, Shape }
import ./gain { Gain }
import ./mix { Mix }
import ./pcm { Format }
import ./source { Draft, Source, overlap, page_size, samples_in_page }
import ./track { Track }

// A track, and all of its edited samples, with some silence after the last clip.
pub data Example { track: Track, samples: List<Int> }

pub fn source_of(samples: [i32], format: Format = :s32) -> Frozen<Source> {
  width = format.bytes_per_sample
  var bytes = List<u8>(), draft = Draft(format, samples.size)
  for sample in samples { bytes.extend(u32.wrap(sample).le_bytes()[..width]) }
  bytes.grow_by(overlap * width, 0)
  for start in 0..samples.size by page_size(width) {
    end = start + samples_in_page(format, samples.size, start) + overlap
    draft.add(Frozen.of(copy bytes[start * width..end * width]))
  }

  Frozen.of(draft.finish())
}

// Noise that crosses zero, or doesn't, or is at either end of what the format can hold.
pub fn noise(edit rng: random.Rng, format: Format, size: Size) -> List<i32> {
  limit = 1 << (8 * format.bytes_per_sample - 1)
  range = min(1_000_000, limit - 1)
  floor = [-range / 2, 1, -limit, limit - range][rng.below(4)]
  List.filled_by(size, _ => i32(floor + rng.below(range)))
}

pub fn extent_of(samples: [Int]) -> Extent {
  var low = samples[0], high = samples[0]
  for sample in samples { (low, high) = (min(low, sample), max(high, sample)) }
  Extent { low, high }
}

pub fn outline(samples: [Int], columns: Int) -> List<Extent> {
  List.filled_by(columns, column => {
    rest = samples[column * samples.size / columns..]
    count = (column + 1) * samples.size / columns - column * samples.size / columns
    extent_of(rest[..max(count, 1)])
  })
}

fn render(raw: [i32], edits: Edits) -> List<Int> {
  var pass = raw[edits.kept.from..edits.kept.to].map(sample => {
    Int(sample).mul_div(edits.gain.units, 1_000_000, :half_up) else panic("it fits")
  })

  if edits.direction is :reversed { pass.reverse() }

  var samples = List<Int>()
  while samples.size < edits.span.to - edits.span.from { samples.extend(pass) }
  samples.truncate(edits.span.to - edits.span.from)
  fade_start(edit samples, edits.fade_in)
  samples.reverse()
  fade_start(edit samples, edits.fade_out)
  samples.reversed()
}

// Each level is found a digit at a time, as the highest that isn't above the true one.
fn fade_start(edit samples: [Int], fade: Fade) {
  for n in 1..=Int(fade.length) {
    var level = 0
    for step in [100_000, 10_000, 1000, 100, 10, 1] {
      while is_reached(fade, n, level + step) { level += step }
    }

    samples[n - 1] = samples[n - 1].mul_div(level, 1_000_000, :half_up) else panic("it fits")
  }
}

fn is_reached(fade: Fade, n: Int, level: Int) -> Bool {
  match fade.shape {
    :linear => level * (fade.length + 1) <= n * 1_000_000
    :power => level * level * (fade.length + 1) <= n * 1_000_000_000_000
  }
}

// A fade that's often missing, and often takes all the room that it may.
fn some_fade(edit rng: random.Rng, room: Int) -> Fade {
  length = [0, room, rng.below(room + 1), rng.below(room + 1)][rng.below(4)]
  Fade { length: u32(length), shape: Shape.all[rng.below(2)] }
}

// Fades a clip, and may move it back to cross the one before.
fn with_fades(edit rng: random.Rng, edits: Edits, earlier: Clip?) -> Edits {
  size = edits.span.to - edits.span.from
  fade_in = some_fade(edit rng, size)
  fade_out = some_fade(edit rng, size - fade_in.length)
  var from: Int = edits.span.from
  if earlier is some(Clip { edits: before, .. }) and rng.below(4) > 0 {
    room = min(
      min(Int(before.fade_out.length), before.span.to - before.span.from - 1),
      min(Int(fade_in.length), size - 1),
    )
    from = before.span.to - [room, rng.below(room + 1)][rng.below(2)]
  }

  Edits { ..edits, span: Span { from, to: from + size }, fade_in, fade_out }
}

// Makes up to six clips, in which some sound never crosses zero, so that a silence can be told.
pub fn example(edit rng: random.Rng, has_fades: Bool = false) -> Example {
  gains: List<Gain> = [1, 1, -1, 0, 0.5, -0.333333, 2.5, 1000]
  scale = [3, 40, 700][rng.below(3)]
  var raws = List<List<i32>>(), sources = List<Frozen<Source>>()
  var clips = List<Clip>(), samples = List<Int>()
  for _ in 0..rng.below(7) {
    source = rng.below(raws.size + 1)
    if source == raws.size {
      format = Format.all[rng.below(3)]
      raws.push(noise(edit rng, format, 1 + rng.below(scale)))
      sources.push(source_of(raws[source], format))
    }

    raw = raws[source]
    start = rng.below(raw.size)
    from = samples.size + rng.below(2) * rng.below(scale)
    var edits = Edits {
      span: Span { from, to: from + 1 + rng.below(2 * scale) },
      kept: Span { from: start, to: start + 1 + rng.below(raw.size - start) },
      direction: if rng.below(2) == 0 { :forward } else { :reversed },
      gain: gains[rng.below(gains.size)],
    }

    if has_fades { edits = with_fades(edit rng, edits, clips.last()) }
    samples.grow_to(edits.span.to, 0)
    for i, sample in render(raw, edits) { samples[edits.span.from + i] += sample }
    clips.push(Clip { source, edits })
  }

  samples.grow_by(3, 0)
  rng.shuffle(edit clips)
  Example { track: Track(Mix(sources, clips)), samples }
}

pub fn Example.some_span(self, edit rng: random.Rng) -> Span {
  from = rng.below(@samples.size)
  Span { from, to: from + 1 + rng.below(1 + rng.below(@samples.size - from)) }
}
