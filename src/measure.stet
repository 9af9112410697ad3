// Measures many stretches of a source at once.
//
// A stretch is measured by its whole blocks in one layer, and by its two ragged ends in the layers
// below. But an end is skipped if its whole block is within what's been found, as most are, so the
// samples themselves are seldom read. Each layer is done for all stretches before the next, which
// lets the processor fetch memory for many at a time.
import hint
import ./pcm { Row, from_lane, load, load_row, row_bytes, row_size }
import ./source { Source, page_size }
import ./summary { block_bits, block_size, entry_row, fold_rows, least, sample_row }

const chunk_size = 32  // The stretches in one pass, whose ends have a bit each in a u64.

// Stretches that are still to be measured. Each is part of the one that's numbered by its owner.
type Parts { froms: List<u32> = [], tos: List<u32> = [], owners: List<u32> = [] }

// Returns the peaks of each stretch from `froms[i]` up to `tos[i]`. As in a layer, those are two
// numbers: its lowest sample, and its highest with the bits flipped.
pub fn measure(source: Source, froms: [u32], tos: [u32]) -> List<i32> {
  require froms.size == tos.size

  match source.format {
    :s16 => measure_as<2>(source, froms, tos)
    :s24 => measure_as<3>(source, froms, tos)
    :s32 => measure_as<4>(source, froms, tos)
  }
}

simd fn measure_as<width>(source: Source, froms: [u32], tos: [u32]) -> List<i32> {
  require froms.size == tos.size

  var widest = u32(0)
  for i in 0..froms.size { widest = max(widest, tos[i] -% froms[i]) }

  // There's room to store whole rows, and for the caller to add padding.
  var peaks = List.filled(2 * (froms.size + chunk_size), i32(0))
  if widest <= 1 {
    read_single_samples<width>(source, froms, edit peaks[..2 * froms.size])
  } else if widest <= block_size {
    read_samples<width>(source, widest, froms, tos, [], edit peaks)
  } else {
    // Start in the lowest layer where no stretch has more than two rows of entries.
    var top: Size = 0
    while Int(widest) >> block_bits(top) > 16 { top += 1 }
    has_two_rows = Int(widest) >> block_bits(top) > 8
    var parts = read_layer<width>(
      source.layers[top],
      block_bits(top),
      has_two_rows,
      froms,
      tos,
      [],
      edit peaks,
    )
    for layer in reverse 0..top {
      parts = read_layer<width>(
        source.layers[layer],
        block_bits(layer),
        false,
        parts.froms,
        parts.tos,
        parts.owners,
        edit peaks,
      )
    }

    read_samples<width>(source, block_size, parts.froms, parts.tos, parts.owners, edit peaks)
  }

  peaks.truncate(2 * froms.size)
  peaks
}

inline fn read_single_samples<width>(source: Source, places: [u32], edit peaks: [i32]) {
  require peaks.size == 2 * places.size

  per_page = u32(page_size(width))
  var page = source.pages[0].value[..], page_start = u32(0)
  for i, place in places {
    if place -% page_start >= per_page {
      (page, page_start) = (source.pages[place / per_page].value[..], place / per_page * per_page)
    }

    sample = load<width>(page, place -% page_start)
    (peaks[2 * i], peaks[2 * i + 1]) = (sample, ~sample)
  }
}

// Widens the peaks by each stretch's whole blocks, and returns the ends that might widen them more.
// With no `owners`, these are the stretches that were asked for, and nothing is known of them yet.
simd fn read_layer<width>(
  layer: [u8],
  bits: Int,
  has_two_rows: Bool,
  all_froms: [u32],
  all_tos: [u32],
  owners: [u32],
  edit peaks: [i32],
) -> Parts {
  require 0 <= bits <= 30

  hint.no_inline()

  mask = u32((1 << bits) - 1)
  var below = Parts {}
  below.froms.reserve(all_froms.size)
  below.tos.reserve(all_froms.size)
  below.owners.reserve(all_froms.size)
  var froms = [u32(0); chunk_size]
  var tos = [u32(1); chunk_size]
  var known = [i32.max_value(); 2 * chunk_size]
  var lefts = [u32(0); chunk_size], rights = [u32(0); chunk_size]
  var firsts = [u32(0); chunk_size], counts = [i32(0); chunk_size]
  var next_starts = [u32(0); chunk_size], next_ends = [u32(0); chunk_size]
  var left_entries = [u8(0); 8 * chunk_size + row_bytes]
  var right_entries = [u8(0); 8 * chunk_size + row_bytes]
  for start in 0..all_froms.size by chunk_size {
    size = min(chunk_size, all_froms.size - start)
    load_chunk(all_froms[start..], edit froms)
    load_chunk(all_tos[start..], edit tos)
    for i in 0..chunk_size { lefts[i] = froms[i] >> bits }
    for i in 0..chunk_size { rights[i] = (tos[i] -% 1) >> bits }
    for i in 0..chunk_size { firsts[i] = (froms[i] +% mask) >> bits }
    for i in 0..chunk_size { counts[i] = i32.wrap((tos[i] >> bits) -% firsts[i]) }

    // The next chunk's entries are fetched a few at a time, among the work on this one.
    load_chunk(all_froms[min(start + 2 * chunk_size, all_froms.size)..], edit next_starts)
    load_chunk(all_tos[min(start + 2 * chunk_size, all_tos.size)..], edit next_ends)
    for i in 0..chunk_size { next_starts[i] = (next_starts[i] >> bits) *% u32(2 * width) }
    for i in 0..chunk_size { next_ends[i] = (next_ends[i] >> bits) *% u32(2 * width) }
    for i in 0..chunk_size {
      next_ends[i] =
        max(next_ends[i] +% 7, next_starts[i] +% u32(2 * width + loaded_bytes(width) - 1))
    }

    for i in 0..size {
      left_entries.store_le64(2 * width * i, layer.load_le64(2 * width * Int(lefts[i])))
      right_entries.store_le64(2 * width * i, layer.load_le64(2 * width * Int(rights[i])))
    }

    if not owners.is_empty() {
      for i, owner in owners[start..start + size] {
        known.chunk(i, 2).copy_from(peaks.chunk(owner, 2))
      }
    }

    // Each stretch has a bit for its left end, and then one for its right.
    var ends = u64(0)
    for at in 0..size by 8 {
      inner = fold_rows<width>(i => {
        layer.prefetch(next_starts[at + i])
        layer.prefetch(next_ends[at + i])
        (first, count) = (Int(firsts[at + i]), counts[at + i])
        row = entry_row<width>(layer, first, count)
        if has_two_rows { least(row, entry_row<width>(layer, first + 8, count -% 8)) } else { row }
      })

      found = least(inner, row_of(known[2 * at..][..row_size]))
      store_row(
        found,
        edit (if owners.is_empty() { peaks[2 * (start + at)..] } else { known[2 * at..] }),
      )
      left = exceeding<width>(load_row<width>(left_entries, 2 * at), found)
      right = exceeding<width>(load_row<width>(right_entries, 2 * at), found)

      // A stretch that's inside one block has only one end.
      var apart = u32(0)
      for k in 0..row_size {
        apart |= if lefts[at + k / 2] != rights[at + k / 2] { u32(1) << k } else { 0 }
      }

      ends |= u64(left | ((right << 1) & apart)) << (2 * at)
    }

    if not owners.is_empty() { widen(edit peaks, owners[start..start + size], known) }
    ends &= u64.max_value() >> (64 - 2 * size)
    while ends != 0 {
      (i, side) = (ends.trailing_zeros() / 2, u32(ends.trailing_zeros() % 2))
      ends &= ends - 1

      // There's no branch on the side, which can't be predicted.
      block = (lefts[i] +% side *% (rights[i] -% lefts[i])) <<% bits
      below.froms.push(max(froms[i], block))
      below.tos.push(min(tos[i], block +% mask +% 1))
      below.owners.push(if owners.is_empty() { u32.wrap(start + i) } else { owners[start + i] })
    }
  }

  below
}

// Widens the peaks by each stretch's samples, of which there are at most `widest`.
simd fn read_samples<width>(
  source: Source,
  widest: Int,
  all_froms: [u32],
  all_tos: [u32],
  owners: [u32],
  edit peaks: [i32],
) {
  hint.no_inline()

  var froms = [u32(0); chunk_size]
  per_page = u32(page_size(width))
  var tos = [u32(1); chunk_size]
  var found = [i32.max_value(); 2 * chunk_size]
  var next_froms = [u32(0); chunk_size], next_tos = [u32(1); chunk_size]
  var pages = [u32(0); chunk_size], offsets = [u32(0); chunk_size], counts = [i32(0); chunk_size]
  for start in 0..all_froms.size by chunk_size {
    size = min(chunk_size, all_froms.size - start)
    load_chunk(all_froms[start..], edit froms)
    load_chunk(all_tos[start..], edit tos)
    for i in 0..chunk_size { pages[i] = froms[i] / per_page }
    for i in 0..chunk_size {
      offsets[i] = (froms[i] -% pages[i] *% per_page) *% u32(width)
    }

    for i in 0..chunk_size { counts[i] = i32.wrap(tos[i] -% froms[i]) }

    // The next chunk's samples are fetched a few at a time, among the work on this one.
    load_chunk(all_froms[start + size..], edit next_froms)
    load_chunk(all_tos[start + size..], edit next_tos)
    var next_pages = [u32(0); chunk_size]
    var next_starts = [u32(0); chunk_size]
    var next_ends = [u32(0); chunk_size]
    var next_middles = [u32(0); chunk_size]
    for i in 0..chunk_size { next_pages[i] = next_froms[i] / per_page }
    for i in 0..chunk_size {
      next_starts[i] = (next_froms[i] -% next_pages[i] *% per_page) *% u32(width)
    }

    for i in 0..chunk_size {
      next_ends[i] = next_starts[i]
        +% (max(next_tos[i] -% next_froms[i], row_size) -% row_size) *% u32(width)
        +% u32(loaded_bytes(width) - 1)
    }

    for i in 0..chunk_size { next_middles[i] = (next_starts[i] +% next_ends[i]) >> 1 }

    for at in 0..size by 8 {
      row = fold_rows<width>(i => {
        next_page = source.pages[next_pages[at + i]].value
        next_page.prefetch(next_starts[at + i])
        next_page.prefetch(next_middles[at + i])
        next_page.prefetch(next_ends[at + i])
        sample_row<width>(
          source.pages[pages[at + i]].value,
          offsets[at + i],
          counts[at + i],
          widest,
        )
      })

      store_row(
        row,
        edit (if owners.is_empty() { peaks[2 * (start + at)..] } else { found[2 * at..] }),
      )
    }

    if not owners.is_empty() { widen(edit peaks, owners[start..start + size], found) }
  }
}

inline fn loaded_bytes(width: Int) -> Int {
  if width == 2 { 32 } else { 64 }
}

// If there are too few numbers, the rest of the chunk keeps what it had.
inline fn load_chunk(numbers: [u32], edit chunk: [u32; chunk_size]) {
  if numbers.size >= chunk_size {
    for i in 0..chunk_size { chunk[i] = numbers[i] }
  } else {
    chunk[..numbers.size].copy_from(numbers)
  }
}

inline fn widen(edit peaks: [i32], owners: [u32], found: [i32]) {
  for i, owner in owners {
    edit pair = peaks.chunk(owner, 2)
    (pair[0], pair[1]) = (min(pair[0], found[2 * i]), min(pair[1], found[2 * i + 1]))
  }
}

// Returns every other bit, set for the entries that reach beyond those in `found`.
inline fn exceeding<width>(entries: Row, found: Row) -> u32 {
  var bits = u32(0)
  for k in 0..row_size {
    bits |= if from_lane<width>(entries[k]) < found[k] { u32(1) << k } else { 0 }
  }

  (bits | (bits >> 1)) & 0x5555
}

inline fn row_of(numbers: [i32]) -> Row {
  require numbers.size == row_size

  var row = [i32(0); row_size]
  for k in 0..row_size { row[k] = numbers[k] }
  row
}

inline fn store_row(row: Row, edit numbers: [i32]) {
  require numbers.size >= row_size

  for k in 0..row_size { numbers[k] = row[k] }
}
