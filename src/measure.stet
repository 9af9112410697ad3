// Measures many stretches of a source at once.
//
// A stretch is measured by its whole blocks in one layer, and by its two ragged ends in the layers
// below. But an end is skipped if its whole block is within what's been found, as most are, so the
// samples themselves are seldom read. Each layer is done for all stretches before the next, which
// lets the processor fetch memory for many at a time.
//
// An index has at most 30 bits, so the wrapping operators here only save vectors their guards.
import ./pcm { Row, bytes_loaded, from_lane, load, load_row, row_bytes, row_size }
import ./source { Source, page_size }
import ./summary { block_bits, block_size, entry_row, fold_rows, least, sample_row }

const chunk_size = 32  // The stretches in one pass, whose ends have a bit each in a u64.

type Chunk = [u32; chunk_size]

// Stretches that are to be measured. Each is part of the one that its owner numbers. If there are
// no owners, these are the stretches that were asked for, and nothing is known of them yet.
type Stretches { froms: [u32], tos: [u32], owners: [u32] }

// The ragged ends that one layer leaves for the next.
type Ends { froms: List<u32> = [], tos: List<u32> = [], owners: List<u32> = [] }

inline fn Ends.stretches(self) -> Stretches {
  Stretches { froms: @froms, tos: @tos, owners: @owners }
}

// Returns the peaks of each stretch from `froms[i]` up to `tos[i]`. As in a layer, those are two
// numbers: its lowest sample, and its highest with the bits flipped.
pub fn measure(source: Source, froms: [u32], tos: [u32]) -> List<i32> {
  require froms.size == tos.size

  match source.format {
    :s16 => measure_as<2>(source, froms, tos)
    :s24 => measure_as<3>(source, froms, tos)
    :s32 => measure_as<4>(source, froms, tos)
  }
}

simd fn measure_as<width>(source: Source, froms: [u32], tos: [u32]) -> List<i32> {
  require froms.size == tos.size

  var widest = u32(0)
  for i in 0..froms.size { widest = max(widest, tos[i] -% froms[i]) }

  // There's room to store whole rows, and for the caller to add padding.
  var peaks = List.filled(2 * (froms.size + chunk_size), i32(0))
  asked = Stretches { froms, tos, owners: [] }
  if widest <= 1 {
    read_single_samples<width>(source, froms, edit peaks[..2 * froms.size])
  } else if widest <= block_size {
    read_samples<width>(source, widest, asked, edit peaks)
  } else {
    // Start in the lowest layer where no stretch has more than two rows of entries.
    var top: Size = 0
    while Int(widest) >> block_bits(top) > 16 { top += 1 }
    has_two_rows = Int(widest) >> block_bits(top) > 8
    var ends = read_layer<width>(source, top, has_two_rows, asked, edit peaks)
    for layer in reverse 0..top {
      ends = read_layer<width>(source, layer, false, ends.stretches(), edit peaks)
    }

    read_samples<width>(source, block_size, ends.stretches(), edit peaks)
  }

  peaks.truncate(2 * froms.size)
  peaks
}

inline fn read_single_samples<width>(source: Source, indexes: [u32], edit peaks: [i32]) {
  require peaks.size == 2 * indexes.size

  per_page = u32(page_size(width))
  var page = source.pages[0].value[..], page_start = u32(0)
  for i, index in indexes {
    // An index before the page wraps, and so counts as beyond it.
    if index -% page_start >= per_page {
      (page, page_start) = (source.pages[index / per_page].value[..], index / per_page * per_page)
    }

    sample = load<width>(page, index -% page_start)
    (peaks[2 * i], peaks[2 * i + 1]) = (sample, ~sample)
  }
}

// ## Layers

// Where some stretches are in a layer: the blocks that hold their two ends, and their whole blocks.
type Blocks {
  froms: Chunk,
  tos: Chunk,
  lefts: Chunk,
  rights: Chunk,
  firsts: Chunk,
  counts: [i32; chunk_size],
}

inline fn Stretches.blocks(self, start: Size, bits: Int) -> Blocks {
  (froms, tos) = (chunk_at(@froms, start, 0), chunk_at(@tos, start, 1))
  var lefts = [u32(0); chunk_size], rights = [u32(0); chunk_size]
  var firsts = [u32(0); chunk_size], counts = [i32(0); chunk_size]
  for i in 0..chunk_size { lefts[i] = froms[i] >> bits }
  for i in 0..chunk_size { rights[i] = (tos[i] -% 1) >> bits }
  for i in 0..chunk_size { firsts[i] = (froms[i] +% (u32(1) <<% bits) -% 1) >> bits }
  for i in 0..chunk_size { counts[i] = i32.wrap((tos[i] >> bits) -% firsts[i]) }
  Blocks { froms, tos, lefts, rights, firsts, counts }
}

// The first and last byte of a layer that each stretch will read.
inline fn Blocks.bytes_read<width>(self) -> (Chunk, Chunk) {
  var firsts = [u32(0); chunk_size], lasts = [u32(0); chunk_size]
  for i in 0..chunk_size { firsts[i] = @lefts[i] *% u32(2 * width) }
  for i in 0..chunk_size {
    row_end = @firsts[i] *% u32(2 * width) +% u32(bytes_loaded(width) - 1)
    lasts[i] = max(row_end, @rights[i] *% u32(2 * width) +% 7)
  }

  (firsts, lasts)
}

// Widens the peaks by each stretch's whole blocks, and returns the ends that might widen them more.
simd fn read_layer<width>(
  source: Source,
  number: Size,
  has_two_rows: Bool,
  stretches: Stretches,
  edit peaks: [i32],
) -> Ends {
  require number <= 8

  (layer, bits, owners) = (source.layers[number][..], block_bits(number), stretches.owners)
  var ends = Ends {}
  ends.reserve(stretches.froms.size)
  var known = [i32.max_value(); 2 * chunk_size]
  var lefts = [u8(0); 8 * chunk_size + row_bytes], rights = [u8(0); 8 * chunk_size + row_bytes]
  for start in 0..stretches.froms.size by chunk_size {
    size = min(chunk_size, stretches.froms.size - start)
    blocks = stretches.blocks(start, bits)
    (soon_first, soon_last) = stretches.blocks(start + 2 * chunk_size, bits).bytes_read<width>()
    for i in 0..size {
      lefts.store_le64(2 * width * i, layer.load_le64(2 * width * Int(blocks.lefts[i])))
      rights.store_le64(2 * width * i, layer.load_le64(2 * width * Int(blocks.rights[i])))
    }

    if not owners.is_empty() {
      for i, owner in owners[start..start + size] {
        known.chunk(i, 2).copy_from(peaks.chunk(owner, 2))
      }
    }

    var wanted = u64(0)
    for at in 0..size by 8 {
      inner = fold_rows<width>(i => {
        // A later chunk's entries are fetched a few at a time, among the work on this one.
        layer.prefetch(soon_first[at + i])
        layer.prefetch(soon_last[at + i])
        (first, count) = (Int(blocks.firsts[at + i]), blocks.counts[at + i])
        row = entry_row<width>(layer, first, count)
        if has_two_rows { least(row, entry_row<width>(layer, first + 8, count -% 8)) } else { row }
      })

      found = least(inner, row_of(known[2 * at..][..row_size]))
      edit place = if owners.is_empty() { peaks[2 * (start + at)..] } else { known[2 * at..] }
      store_row(found, edit place)
      left = exceeding<width>(load_row<width>(lefts, 2 * at), found)
      right = exceeding<width>(load_row<width>(rights, 2 * at), found)
      wanted |= u64(left | ((right << 1) & blocks.have_two_ends(at))) << (2 * at)
    }

    if not owners.is_empty() { widen(edit peaks, owners[start..start + size], known) }
    ends.add(blocks, bits, wanted & (u64.max_value() >> (64 - 2 * size)), i => {
      if owners.is_empty() { u32.wrap(start + i) } else { owners[start + i] }
    })
  }

  ends
}

// Returns two bits for each of eight stretches, which are set unless it's all in one block.
inline fn Blocks.have_two_ends(self, at: Size) -> u32 {
  var bits = u32(0)
  for k in 0..row_size {
    bits |= if @lefts[at + k / 2] != @rights[at + k / 2] { u32(1) << k } else { 0 }
  }

  bits
}

// Returns two bits for each entry. The lower is set if it reaches beyond the one in `found`.
inline fn exceeding<width>(entries: Row, found: Row) -> u32 {
  var bits = u32(0)
  for k in 0..row_size {
    bits |= if from_lane<width>(entries[k]) < found[k] { u32(1) << k } else { 0 }
  }

  (bits | (bits >> 1)) & 0x5555
}

inline fn Ends.reserve(edit self, count: Size) {
  @froms.reserve(count)
  @tos.reserve(count)
  @owners.reserve(count)
}

// In `wanted`, each stretch has a bit for its left end, and then one for its right.
inline fn Ends.add(edit self, blocks: Blocks, bits: Int, wanted: u64, owner_of: fn(Int) -> u32) {
  var rest = wanted
  while rest != 0 {
    (i, side) = (rest.trailing_zeros() / 2, u32(rest.trailing_zeros() % 2))
    rest &= rest - 1

    // There's no branch on the side, which can't be predicted.
    block = blocks.lefts[i] +% side *% (blocks.rights[i] -% blocks.lefts[i])
    @froms.push(max(blocks.froms[i], block <<% bits))
    @tos.push(min(blocks.tos[i], (block +% 1) <<% bits))
    @owners.push(owner_of(i))
  }
}

// ## Samples

// Where some stretches are in the pages. `starts` and `lasts` are the first and last byte to load.
type Places { pages: Chunk, starts: Chunk, lasts: Chunk, counts: [i32; chunk_size] }

inline fn Stretches.places<width>(self, start: Size) -> Places {
  (froms, tos, per_page) =
    (chunk_at(@froms, start, 0), chunk_at(@tos, start, 1), u32(page_size(width)))
  var pages = [u32(0); chunk_size], starts = [u32(0); chunk_size]
  var lasts = [u32(0); chunk_size], counts = [i32(0); chunk_size]
  for i in 0..chunk_size { pages[i] = froms[i] / per_page }
  for i in 0..chunk_size { starts[i] = (froms[i] -% pages[i] *% per_page) *% u32(width) }
  for i in 0..chunk_size { counts[i] = i32.wrap(tos[i] -% froms[i]) }
  for i in 0..chunk_size {
    last_row = max(tos[i] -% froms[i], row_size) -% row_size
    lasts[i] = starts[i] +% last_row *% u32(width) +% u32(bytes_loaded(width) - 1)
  }

  Places { pages, starts, lasts, counts }
}

// Widens the peaks by each stretch's samples, of which there are at most `widest`.
simd fn read_samples<width>(source: Source, widest: Int, stretches: Stretches, edit peaks: [i32]) {
  owners = stretches.owners
  var found = [i32.max_value(); 2 * chunk_size]
  for start in 0..stretches.froms.size by chunk_size {
    size = min(chunk_size, stretches.froms.size - start)
    (now, soon) = (stretches.places<width>(start), stretches.places<width>(start + chunk_size))
    for at in 0..size by 8 {
      row = fold_rows<width>(step => {
        i = at + step
        next_page = source.pages[soon.pages[i]].value
        next_page.prefetch(soon.starts[i])
        next_page.prefetch((soon.starts[i] +% soon.lasts[i]) / 2)
        next_page.prefetch(soon.lasts[i])
        sample_row<width>(source.pages[now.pages[i]].value, now.starts[i], now.counts[i], widest)
      })

      edit place = if owners.is_empty() { peaks[2 * (start + at)..] } else { found[2 * at..] }
      store_row(row, edit place)
    }

    if not owners.is_empty() { widen(edit peaks, owners[start..start + size], found) }
  }
}

// ## Chunks and rows

// Where the numbers run out, the chunk has `filler`.
inline fn chunk_at(numbers: [u32], start: Size, filler: u32) -> Chunk {
  var chunk = [filler; chunk_size]
  if start + chunk_size <= numbers.size {
    for i in 0..chunk_size { chunk[i] = numbers[start + i] }
  } else if start < numbers.size {
    chunk[..numbers.size - start].copy_from(numbers[start..])
  }

  chunk
}

inline fn widen(edit peaks: [i32], owners: [u32], found: [i32]) {
  for i, owner in owners {
    edit pair = peaks.chunk(owner, 2)
    (pair[0], pair[1]) = (min(pair[0], found[2 * i]), min(pair[1], found[2 * i + 1]))
  }
}

inline fn row_of(numbers: [i32]) -> Row {
  require numbers.size == row_size

  var row = [i32(0); row_size]
  for k in 0..row_size { row[k] = numbers[k] }
  row
}

inline fn store_row(row: Row, edit numbers: [i32]) {
  require numbers.size >= row_size

  for k in 0..row_size { numbers[k] = row[k] }
}
