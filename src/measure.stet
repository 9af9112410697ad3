// Measures many stretches of a source at once.
//
// A stretch is measured by its whole blocks in one layer, and by its two ragged ends in the layers
// below. But an end is skipped if its whole block is within what's been found, as most are, so the
// samples themselves are seldom read. Each layer is done for all stretches before the next, which
// lets the processor fetch memory for many at a time.
import hint
import ./pcm { Row, load, row_size }
import ./source { Source, page_size }
import ./summary {
  Peaks, block_bits, block_size, entry, entry_row, fold_rows, least, no_peaks, sample_row,
}

const look_ahead = 16  // The stretches between a prefetch and its use.

// A part of the stretch that's numbered `owner`.
data Part { from: u32, to: u32, owner: u32 }

// Returns the peaks of each stretch from `froms[i]` up to `tos[i]`.
pub fn measure(source: Source, froms: [u32], tos: [u32]) -> List<Peaks> {
  require froms.size == tos.size

  match source.format {
    :s16 => measure_as<2>(source, froms, tos)
    :s24 => measure_as<3>(source, froms, tos)
    :s32 => measure_as<4>(source, froms, tos)
  }
}

simd fn measure_as<width>(source: Source, froms: [u32], tos: [u32]) -> List<Peaks> {
  require froms.size == tos.size

  var widest = u32(0)
  for i in 0..froms.size { widest = max(widest, tos[i] -% froms[i]) }
  if widest <= 1 {
    return froms.map(at => {
      sample = load<width>(source.pages[at / page_size].value, at % page_size)
      Peaks { low: sample, high: sample }
    })
  }

  var peaks = List.filled(froms.size, no_peaks)
  var parts =
    List.filled_by(froms.size, i => Part { from: froms[i], to: tos[i], owner: u32.wrap(i) })
  if widest > block_size {
    // Start in the lowest layer where no stretch has more than two rows of entries.
    var top: Size = 0
    while Int(widest) >> block_bits(top) > 16 { top += 1 }
    for layer in reverse 0..=top {
      needs_two_rows = layer == top and Int(widest) >> block_bits(top) > 8
      parts = read_layer<width>(
        source.layers[layer],
        block_bits(layer),
        needs_two_rows,
        edit parts,
        edit peaks,
      )
    }
  }

  read_samples<width>(source, min(widest, block_size), edit parts, edit peaks)
  peaks
}

// Repeats the last part, so that groups of eight and prefetches needn't watch for the end.
inline fn pad(edit parts: List<Part>) {
  if parts.last() is some(last) { parts.grow_by(8 + look_ahead, last) }
}

// Widens the peaks by each part's whole blocks, and returns the ends that might widen them more.
simd fn read_layer<width>(
  layer: [u8],
  bits: Int,
  needs_two_rows: Bool,
  edit parts: List<Part>,
  edit peaks: [Peaks],
) -> List<Part> {
  require 0 <= bits <= 30

  hint.no_inline()

  (count, mask) = (parts.size, (1 << bits) - 1)
  pad(edit parts)
  for part in parts.first_items(look_ahead) { layer.prefetch(2 * width * (Int(part.from) >> bits)) }

  // An end is noted as twice its part's index, and one more if it's on the right.
  var ends = List.filled(2 * count + 2, u32(0)), end_count = 0
  for start in 0..count by 8 {
    group = parts[start..start + 8 + look_ahead]
    found = fold_rows<width>(i => {
      layer.prefetch(2 * width * (Int(group[i + look_ahead].from) >> bits))
      layer.prefetch(2 * width * (Int(group[i + look_ahead].to) >> bits))
      first = (Int(group[i].from) + mask) >> bits
      blocks = (Int(group[i].to) >> bits) - first
      row = entry_row<width>(layer, first, blocks)
      if needs_two_rows { least(row, entry_row<width>(layer, first + 8, blocks - 8)) } else { row }
    })

    for i in 0..min(8, count - start) {
      Part { from, to, owner } = group[i]
      known = peaks[owner].union(Peaks { low: found[2 * i], high: ~found[2 * i + 1] })
      peaks[owner] = known
      (left, right) = (Int(from) >> bits, Int(to -% 1) >> bits)
      ends[end_count] = u32.wrap(2 * (start + i))
      end_count += Int(entry<width>(layer, left).exceeds(known))
      ends[end_count] = u32.wrap(2 * (start + i) + 1)
      end_count += Int(entry<width>(layer, right).exceeds(known) & (left != right))
    }
  }

  var below = List<Part>()
  below.reserve(end_count + 8 + look_ahead)
  for end in ends[..end_count] {
    Part { from, to, owner } = parts[end / 2]
    block = (if end % 2 == 0 { from } else { to -% 1 }) & ~u32(mask)
    below.push(Part { from: max(from, block), to: min(to, block +% u32(mask + 1)), owner })
  }

  below
}

// Widens the peaks by each part's samples, of which there are at most `widest`.
simd fn read_samples<width>(
  source: Source,
  widest: Int,
  edit parts: List<Part>,
  edit peaks: [Peaks],
) {
  hint.no_inline()

  count = parts.size
  pad(edit parts)
  for part in parts.first_items(look_ahead) { prefetch<width>(source, part) }
  for start in 0..count by 8 {
    group = parts[start..start + 8 + look_ahead]
    found = fold_rows<width>(i => {
      prefetch<width>(source, group[i + look_ahead])
      Part { from, to, .. } = group[i]
      at = from % page_size
      sample_row<width>(source.pages[from / page_size].value, at, Int(at) + Int(to -% from), widest)
    })

    for i in 0..8 {
      edit known = peaks[group[i].owner]
      known = known.union(Peaks { low: found[2 * i], high: ~found[2 * i + 1] })
    }
  }
}

inline fn prefetch<width>(source: Source, part: Part) {
  page = source.pages[part.from / page_size].value
  (start, size) = (width * Int(part.from % page_size), width * Int(part.to -% part.from))
  page.prefetch(start)
  page.prefetch(start + size / 2)
  page.prefetch(start + size)
}
