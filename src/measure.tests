import random
import ./model
import ./pcm { Format }
import ./source { overlap }

data Peaks { low: i32, high: i32 }

fn measure_all(source: Frozen<Source>, froms: [u32], tos: [u32]) -> List<Peaks> {
  measure(source.value, froms, tos).chunks(2).map(pair => Peaks { low: pair[0], high: ~pair[1] })
}

fn peaks_of(source: Frozen<Source>, from: Int, to: Int) -> Peaks {
  measure_all(source, [u32(from)], [u32(to)])[0]
}

fn plain_peaks(samples: [i32]) -> Peaks {
  Peaks { low: samples.min() else 0, high: samples.max() else 0 }
}

test "the summaries agree with the samples, for stretches of mixed sizes" (seed: u32) {
  var rng = random.new(seed)
  (format, size) = (Format.all[rng.below(3)], 1 + rng.below([70, 600, 10_000][rng.below(3)]))
  limit = 1 << (8 * format.bytes_per_sample - 1)
  samples = if rng.below(2) == 0 {
    List.filled_by(size, _ => i32(rng.below(2 * limit) - limit))
  } else {
    model.noise(edit rng, format, size)
  }

  widest = 1 + rng.below(1 << rng.below(15))
  froms = List.filled_by(rng.below(40), _ => u32(rng.below(size)))
  tos = froms.map(from => from + 1 + u32(rng.below(min(widest, size - Int(from)))))
  expect measure_all(model.source_of(samples, format), froms, tos)
    == List.filled_by(froms.size, i => plain_peaks(samples[froms[i]..tos[i]]))
}

test "a click at the edge of a block shows in just the stretches that hold it" {
  click = each(0, 15, 16, 63, 64, 255, 256, 511, 512, 4095, 4096, 8191, 8192, 8199)
  samples = List.filled_by(8200, i => i32(if i == click { 9 } else { 1 }))
  source = model.source_of(samples, each(Format.all))
  expect source.layers.size == 3
  expect peaks_of(source, 0, click + 1).high == 9
  expect peaks_of(source, click, 8200).high == 9
  expect click == 0 or peaks_of(source, 0, click).high == 1
  expect click == 8199 or peaks_of(source, click + 1, 8200).high == 1
}

// In a rising ramp, a stretch's extent gives away both of its ends.
test "stretches that end on each side of a page's edge are measured exactly" {
  format = each(Format.s24, Format.s32)
  per_page = page_size(format.bytes_per_sample)
  size = 4 * per_page + each(0, 5, overlap + 1)
  source = model.source_of(List.filled_by(size, i => i32(i)), format)
  expect source.size == size

  edges = [0, 1, 2, 3, 4].flat_map(page => [-63, -1, 0, 1, 63].map(step => page * per_page + step))
  for from in edges {
    for to in edges + [size] {
      if 0 <= from < to <= size {
        expect peaks_of(source, from, to) == Peaks { low: i32(from), high: i32(to - 1) }
      }
    }
  }
}

test "a click in a page between the ends of a stretch is found" {
  (up, down) = (3 * page_size(2) + 77, page_size(2))
  samples = List.filled_by(5 * page_size(2), i => i32(Int(i == up) - Int(i == down)))
  source = model.source_of(samples, :s16)
  expect peaks_of(source, 1, source.size) == Peaks { low: -1, high: 1 }
  expect peaks_of(source, down + 1, up) == Peaks { low: 0, high: 0 }
}
