// A slow, plain model of a noisy track, which works out every edited sample. It's what the built
// server's outlines are compared with.
import random
import ./client { Client }
import ./supplies { supply_source, supply_track }

// Supplies noise that fills a format, and a track that cuts it up. Returns all its edited samples.
pub fn supply_noisy_track(
  edit client: Client,
  edit rng: random.Rng,
  name: Str,
  width: Int,
) -> List<Int> {
  limit = 1 << (8 * width - 1)
  raw = List.filled_by(2_000_000 + rng.below(1000), _ => rng.below(2 * limit) - limit)
  supply_source(edit client, name, width, raw)

  // The first clip is the whole source, so that each of its pages is drawn.
  var samples = copy raw, clips: List<Text> = ["{name} 0 {raw.size} 0 {raw.size} forward 1"]
  for _ in 0..300 {
    (from, is_reversed, eighths) = (rng.below(raw.size), rng.below(2) == 0, rng.below(41) - 20)
    to = min(from + 1 + rng.below(1 << rng.below(15)), raw.size)
    var pass =
      raw[from..to].map(sample => sample.mul_div(eighths, 8, :half_up) else panic("it fits"))
    if is_reversed { pass.reverse() }

    samples.grow_by(rng.below(2) * rng.below(500), 0)
    size = 1 + rng.below(1 << rng.below(15))
    direction = if is_reversed { "reversed" } else { "forward" }
    clips.push(
      "{name} {samples.size} {samples.size + size} {from} {to} {direction} {F64(eighths) / 8.0}"
    )
    for i in 0..size { samples.push(pass[i % pass.size]) }
  }

  add_crossfades(edit rng, name, raw, edit samples, edit clips)
  supply_track(edit client, name, clips)
  samples
}

// Adds forty clips that each cross the one before. The first two have long fades, and then they
// vary from one sample to many thousands.
fn add_crossfades(
  edit rng: random.Rng,
  name: Str,
  raw: [Int],
  edit samples: List<Int>,
  edit clips: List<Text>,
) {
  var earlier_fade = 0
  for n in 0..40 {
    fades =
      List.filled_by(2, _ => if n < 2 { 150_000 + n } else { 1 + rng.below(1 << rng.below(16)) })
    shapes = List.filled_by(2, _ => if rng.below(2) == 0 { "linear" } else { "power" })
    size = fades[0] + fades[1] + rng.below(2) * rng.below(500)
    start = samples.size - min(earlier_fade, fades[0]) * (1 + rng.below(2)) / 2
    (from, is_reversed) = (rng.below(raw.size), rng.below(2) == 0)
    var pass = copy raw[from..min(from + 1 + rng.below(2 * size), raw.size)]
    if is_reversed { pass.reverse() }

    direction = if is_reversed { "reversed" } else { "forward" }
    clips.push(
      "{name} {start} {start + size} {from} {from + pass.size} {direction} 1"
        + " in {fades[0]} {shapes[0]} out {fades[1]} {shapes[1]}"
    )
    samples.grow_to(start + size, 0)
    for i in 0..size {
      level = min(level_of(i + 1, fades[0], shapes[0]), level_of(size - i, fades[1], shapes[1]))
      sample = pass[i % pass.size].mul_div(level, 1_000_000, :half_up) else panic("it fits")
      samples[start + i] += sample
    }

    earlier_fade = fades[1]
  }
}

fn level_of(n: Int, length: Int, shape: Str) -> Int {
  if n > length { return 1_000_000 }
  if shape == "linear" { return n * 1_000_000 / (length + 1) }
  (n * 1_000_000_000_000 / (length + 1)).isqrt()
}

pub fn extremes(samples: [Int]) -> Text { " {samples.min() else 0} {samples.max() else 0}" }

// Reads the replies to a draw, and compares each with the samples under its columns.
pub fn check_draw(edit client: Client, id: Int, samples: [Int], columns: Int) {
  starts = List.filled_by(columns + 1, column => column * samples.size / columns)
  ends = List.filled_by(columns, column => max(starts[column + 1], starts[column] + 1))
  var rough = "rough"
  for first in 0..columns by 16 {
    rough.add(extremes(samples[starts[first]..ends[min(first + 16, columns) - 1]]))
  }

  client.read_expected(id, rough)
  for first in 0..columns by 512 {
    var exact = "exact {first}"
    for column in first..min(first + 512, columns) {
      exact.add(extremes(samples[starts[column]..ends[column]]))
    }

    client.read_expected(id, exact)
  }

  client.read_expected(id, "done")
}
