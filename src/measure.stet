// Measures many stretches of a source at once.
//
// A stretch is measured by its whole blocks in one layer, and by its two ragged ends in the layers
// below. But an end is skipped if its whole block is within what's been found, as most are, so the
// samples themselves are seldom read. Each layer is done for all stretches before the next, which
// lets the processor fetch memory for many at a time.
//
// An index has at most 30 bits, so the wrapping operators here only save vectors their guards.
part proofs/measure

import masks
import ./pcm {
  Row, bytes_loaded, from_lane, highest, lane_value, load, load_row, number_at, row_bytes, row_size,
}
import ./source {
  Source, layer_has_joined_peak, layer_has_peak, page_has_peak, page_has_sample, page_size,
  peak_of_part, peak_splits, samples_per_entry,
}
import ./summary {
  block_bits, block_size, entry_row, fold_rows, is_joined, joined, joined_splits, least, on_side,
  row_peak, sample_row,
}

const chunk_size = 32  // The stretches in one pass, whose ends have a bit each in a u64.

type Chunk = [u32; chunk_size]
type ChunkPeaks = [i32; 2 * chunk_size]

// The true peaks of the stretches that were asked for.
type Answer = ProofOnly<List<Int>>

// Stretches that are to be measured. Each is part of the one that its owner numbers. If there are
// no owners, these are the stretches that were asked for, and nothing is known of them yet.
type Stretches { froms: [u32], tos: [u32], owners: [u32] }

// The ragged ends that one layer leaves for the next.
type Ends { froms: List<u32> = [], tos: List<u32> = [], owners: List<u32> = [] }

inline fn Ends.stretches(self) -> Stretches {
  Stretches { froms: @froms, tos: @tos, owners: @owners }
}

// Whether each stretch has some samples of the source, and at most `widest`.
pub spec fn are_stretches(source: Source, froms: [u32], tos: [u32], widest: Int) -> Bool {
  froms.size == tos.size and every i in 0..froms.size {
    froms[i] < tos[i] <= source.size and tos[i] - froms[i] <= widest
  }
}

spec fn are_peaks(peaks: [i32], source: Source, froms: [u32], tos: [u32]) -> Bool {
  peaks.size == 2 * froms.size == 2 * tos.size
    and every k in 0..peaks.size { peaks[k] == source.peak(k % 2, froms[k / 2], tos[k / 2]) }
}

// Returns the peaks of each stretch from `froms[i]` up to `tos[i]`. As in a layer, those are two
// numbers: its lowest sample, and its highest with the bits flipped.
pub fn measure(source: Source, froms: [u32], tos: [u32]) -> List<i32> {
  require froms.size == tos.size
  proved require are_stretches(source, froms, tos, source.size)

  // **Measuring is exact,** whichever layers and pages it reads.
  claim are_peaks(result, source, froms, tos)

  match source.format {
    :s16 => measure_as<2>(source, froms, tos)
    :s24 => measure_as<3>(source, froms, tos)
    :s32 => measure_as<4>(source, froms, tos)
  }
}

simd fn measure_as<width>(source: Source, froms: [u32], tos: [u32]) -> List<i32> {
  require froms.size == tos.size
  proved require width == source.width(), are_stretches(source, froms, tos, source.size)
  claim are_peaks(result, source, froms, tos)

  var widest = u32(0)
  for i in 0..froms.size {
    invariant widest <= source.size and every j in 0..i { tos[j] - froms[j] <= widest }

    widest = max(widest, tos[i] -% froms[i])
  }

  // There's room to store whole rows, and for the caller to add padding.
  var peaks = List.filled(2 * (froms.size + chunk_size), i32.max_value())
  if widest <= 1 {
    read_single_samples<width>(source, froms, edit peaks[..2 * froms.size])
  } else {
    answer: Answer = proof_only(true_peaks(source, froms, tos))
    asked = Stretches { froms, tos, owners: [] }
    if widest <= block_size {
      read_samples<width>(source, widest, asked, edit peaks, answer)
    } else {
      read_layers<width>(source, widest, asked, edit peaks, answer)
    }
  }

  peaks.truncate(2 * froms.size)
  peaks
}

inline fn read_layers<width>(
  source: Source,
  widest: Int,
  asked: Stretches,
  edit peaks: [i32],
  answer: Answer,
) {
  proved require width == source.width(),
    0 <= widest <= 1 << 30,
    are_stretches(source, asked.froms, asked.tos, widest)
  proved require asked.are_left(source, answer, peaks)
  claim is_answer(peaks, answer)

  // Start in the lowest layer where no stretch has more than two rows of entries.
  var top: Size = 0
  while widest >> block_bits(top) > 16 { top += 1 }

  has_two_rows = widest >> block_bits(top) > 8
  prove widest <= widest_in(top, has_two_rows)
  var ends = read_layer<width>(source, top, has_two_rows, asked, edit peaks, answer)
  for layer in reverse 0..top {
    ends = read_layer<width>(source, layer, false, ends.stretches(), edit peaks, answer)
  }

  read_samples<width>(source, block_size, ends.stretches(), edit peaks, answer)
}

inline fn read_single_samples<width>(source: Source, indexes: [u32], edit peaks: [i32]) {
  require peaks.size == 2 * indexes.size
  proved require width == source.width(), every index in indexes { index < source.size }
  claim every k in 0..peaks.size { peaks[k] == on_side(k % 2, source.sample_at(indexes[k / 2])) }

  per_page = u32(page_size(width))
  var page = source.pages[0].value[..], page_start = u32(0)
  spec var number = 0
  for i, index in indexes {
    invariant 0 <= number < source.pages.size
      and page_start == number * per_page
      and page == source.pages[number].value

    // An index before the page wraps, and so counts as beyond it.
    if index -% page_start >= per_page {
      (page, page_start) = (source.pages[index / per_page].value[..], index / per_page * per_page)
      spec number = index / per_page
    }

    sample = load<width>(page, index -% page_start)
    proof page_has_sample(source, number, index - page_start)
    (peaks[2 * i], peaks[2 * i + 1]) = (sample, ~sample)
  }
}

// ## Layers

// Where some stretches are in a layer: the blocks that hold their two ends, and their whole blocks.
type Blocks {
  froms: Chunk,
  tos: Chunk,
  lefts: Chunk,
  rights: Chunk,
  firsts: Chunk,
  counts: [i32; chunk_size],
}

inline fn Stretches.blocks(self, start: Size, bits: Int) -> Blocks {
  proved require 6 <= bits <= 30
  claim is_chunk(result.froms, @froms, start, 0) and is_chunk(result.tos, @tos, start, 1)
  claim result.are_shifted(bits)

  (froms, tos) = (chunk_at(@froms, start, 0), chunk_at(@tos, start, 1))
  var lefts = [u32(0); chunk_size], rights = [u32(0); chunk_size]
  var firsts = [u32(0); chunk_size], counts = [i32(0); chunk_size]
  for i in 0..chunk_size { lefts[i] = froms[i] >> bits }
  for i in 0..chunk_size { rights[i] = (tos[i] -% 1) >> bits }
  for i in 0..chunk_size { firsts[i] = (froms[i] +% (u32(1) <<% bits) -% 1) >> bits }
  for i in 0..chunk_size { counts[i] = i32.wrap((tos[i] >> bits) -% firsts[i]) }
  Blocks { froms, tos, lefts, rights, firsts, counts }
}

// The first and last byte of a layer that each stretch will read.
inline fn Blocks.bytes_read<width>(self) -> (Chunk, Chunk) {
  var firsts = [u32(0); chunk_size], lasts = [u32(0); chunk_size]
  for i in 0..chunk_size { firsts[i] = @lefts[i] *% u32(2 * width) }
  for i in 0..chunk_size {
    row_end = @firsts[i] *% u32(2 * width) +% u32(bytes_loaded(width) - 1)
    lasts[i] = max(row_end, @rights[i] *% u32(2 * width) +% 7)
  }

  (firsts, lasts)
}

// Widens the peaks by each stretch's whole blocks, and returns the ends that might widen them more.
simd fn read_layer<width>(
  source: Source,
  number: Size,
  has_two_rows: Bool,
  stretches: Stretches,
  edit peaks: [i32],
  answer: Answer,
) -> Ends {
  require number <= 8
  proved require width == source.width(), stretches.are_left(source, answer, peaks)
  proved require are_stretches(
    source,
    stretches.froms,
    stretches.tos,
    widest_in(number, has_two_rows),
  )
  claim result.stretches().are_left(source, answer, peaks)
  claim are_stretches(source, result.froms, result.tos, samples_per_entry(number))

  (layer, bits) = (source.layers[number][..], block_bits(number))
  var ends = Ends {}
  ends.reserve(stretches.froms.size)
  var known = [i32.max_value(); 2 * chunk_size], found = [i32.max_value(); 2 * chunk_size]
  var lefts = [u8(0); 8 * chunk_size + row_bytes], rights = [u8(0); 8 * chunk_size + row_bytes]
  for start in 0..stretches.froms.size by chunk_size {
    // Each true peak has been found, or is in a later stretch, or in an end that's been kept.
    invariant is_partway(source, answer, number, stretches, start, ends, peaks)
    invariant if stretches.owners.is_empty() {
      every peak in known { peak == i32.max_value() }
    }

    size = min(chunk_size, stretches.froms.size - start)
    blocks = stretches.blocks(start, bits)
    soon = stretches.blocks(start + 2 * chunk_size, bits).bytes_read<width>()
    blocks.copy_end_entries<width>(layer, size, edit lefts, edit rights)
    stretches.recall(start, size, peaks, edit known)
    proof blocks_are_placed(source, number, has_two_rows, stretches, start, blocks)
    wanted = blocks.read<width>(layer, size, has_two_rows, soon, lefts, rights, known, edit found)
    spec before = peaks
    spec earlier = ends
    stretches.keep(start, size, found, edit peaks)
    ends.add(blocks, bits, wanted, stretches, start)
    proof chunk_is_done(
      source, answer, number, stretches, start, blocks, known, found, wanted, earlier, ends, before,
      peaks,
    )
  }

  ends
}

// Gathers the entries of the blocks that hold the two ends of the first `size` stretches.
inline fn Blocks.copy_end_entries<width>(
  self,
  layer: [u8],
  size: Size,
  edit lefts: [u8],
  edit rights: [u8],
) {
  require size <= chunk_size
  claim are_entries(width, lefts, layer, @lefts, size)
    and are_entries(width, rights, layer, @rights, size)

  for i in 0..size {
    copy_entry<width>(layer, @lefts[i], edit lefts, i)
    copy_entry<width>(layer, @rights[i], edit rights, i)
  }
}

// This may write over the start of the next entry.
inline fn copy_entry<width>(layer: [u8], block: Size, edit entries: [u8], index: Size) {
  claim every k in 0..2 * index {
    number_at(width, entries, k) == number_at(width, old entries, k)
  }

  claim number_at(width, entries, 2 * index) == number_at(width, layer, 2 * block)
  claim number_at(width, entries, 2 * index + 1) == number_at(width, layer, 2 * block + 1)

  entries.store_le64(2 * width * index, layer.load_le64(2 * width * block))
}

// Finds the peaks of what's known and the whole blocks, for the first `size` stretches. Returns a
// bit for each end that might go beyond those.
inline fn Blocks.read<width>(
  self,
  layer: [u8],
  size: Size,
  has_two_rows: Bool,
  soon: (Chunk, Chunk),
  lefts: [u8],
  rights: [u8],
  known: ChunkPeaks,
  edit found: ChunkPeaks,
) -> u64 {
  require 1 <= size <= chunk_size
  proved require every count in @counts {
    -1 <= count <= if has_two_rows { 16 } else { 8 }
  }

  proved require are_entries(width, lefts, layer, @lefts, size),
    are_entries(width, rights, layer, @rights, size)
  claim every k in 0..2 * size { @is_found(width, layer, k, known[k], found[k]) }
  claim every end in 0..2 * size {
    if @is_wanted(width, layer, end, found[end / 2 * 2], found[end / 2 * 2 + 1]) {
      has_bit(result, end)
    }
  }

  claim every end in 2 * size..64 { not has_bit(result, end) }

  var wanted = u64(0)
  for group in 0..size.ceil_div(8) {
    invariant every k in 0..min(row_size * group, 2 * size) {
      @is_found(width, layer, k, known[k], found[k])
    }

    invariant every end in 0..min(row_size * group, 2 * size) {
      if @is_wanted(width, layer, end, found[end / 2 * 2], found[end / 2 * 2 + 1]) {
        has_bit(wanted, end)
      }
    }

    at = 8 * group
    inner = @whole_blocks<width>(layer, at, has_two_rows, soon)
    row = least(inner, row_at(known, 2 * at))
    store_row(row, edit found, 2 * at)

    more = @wanted_ends<width>(proof_only(layer), size, at, lefts, rights, row)
    wanted = with_bits(wanted, more, 2 * at)
  }

  lowest_bits(wanted, 2 * size)
}

// Returns the peaks of the whole blocks in each of eight stretches.
inline fn Blocks.whole_blocks<width>(
  self,
  layer: [u8],
  at: Size,
  has_two_rows: Bool,
  soon: (Chunk, Chunk),
) -> Row {
  require at + 8 <= chunk_size
  proved require every count in @counts {
    -1 <= count <= if has_two_rows { 16 } else { 8 }
  }

  claim every k in 0..row_size {
    is_joined(
      result[k],
      width,
      layer,
      k % 2,
      @firsts[at + k / 2],
      @firsts[at + k / 2] + @counts[at + k / 2],
    )
  }

  fold_rows<width>(i => {
    // A later chunk's entries are fetched a few at a time, among the work on this one.
    layer.prefetch(soon.0[at + i])
    layer.prefetch(soon.1[at + i])
    entry_rows<width>(layer, @firsts[at + i], @counts[at + i], has_two_rows)
  })
}

// Returns eight entries that together cover `count` of a layer's.
inline fn entry_rows<width>(layer: [u8], first: Size, count: i32, has_two_rows: Bool) -> Row {
  proved require -1 <= count <= if has_two_rows { 16 } else { 8 }
  claim every side in 0..2 {
    is_joined(row_peak(width, result, side), width, layer, side, first, first + count)
  }

  row = entry_row<width>(layer, first, count)
  if not has_two_rows { return row }
  second = entry_row<width>(layer, first + 8, count -% 8)
  both = least(row, second)
  prove every side in 0..2 {
    is_joined(row_peak(width, both, side), width, layer, side, first, first + count)
  } by {
    prove row_peak(width, both, side)
      == min(row_peak(width, row, side), row_peak(width, second, side))
    joined_splits(width, layer, side, first, first + 8, first + count)
  }

  both
}

// Returns a bit for each end of eight stretches, which is set if its block reaches beyond `found`.
inline fn Blocks.wanted_ends<width>(
  self,
  layer: ProofOnly<List<u8>>,
  size: Size,
  at: Size,
  lefts: [u8],
  rights: [u8],
  found: Row,
) -> u32 {
  require at + 8 <= chunk_size
  proved require size <= chunk_size,
    are_entries(width, lefts, layer, @lefts, size),
    are_entries(width, rights, layer, @rights, size)
  claim every end in 2 * at..min(2 * at + row_size, 2 * size) {
    if @is_wanted(width, layer, end, found[end / 2 * 2 - 2 * at], found[end / 2 * 2 + 1 - 2 * at]) {
      has_bit32(result, end - 2 * at)
    }
  }

  left = exceeding<width>(load_row<width>(lefts, 2 * at), found)
  right = exceeding<width>(load_row<width>(rights, 2 * at), found)
  two_ends = @have_two_ends(at)
  either_side(left, right, two_ends)
}

// Turns a bit for each side of the left and right entries into a bit for each end.
inline fn either_side(left: u32, right: u32, two_ends: u32) -> u32 {
  claim every k in 0..16 {
    has_bit32(result, k)
      == if k % 2 == 0 {
        has_bit32(left, k) or has_bit32(left, k + 1)
      } else {
        (has_bit32(right, k - 1) or has_bit32(right, k)) and has_bit32(two_ends, k)
      }
  } by bits

  ((left | (left >> 1)) & 0x5555) | ((right | (right <<% 1)) & 0xaaaa & two_ends)
}

// Returns two bits for each of eight stretches, which are set unless it's all in one block.
inline fn Blocks.have_two_ends(self, at: Size) -> u32 {
  require at + 8 <= chunk_size
  claim every k in 0..row_size {
    has_bit32(result, k) == (@lefts[at + k / 2] != @rights[at + k / 2])
  }

  var bits = u32(0)
  for k in 0..row_size {
    bits |= if @lefts[at + k / 2] != @rights[at + k / 2] { u32(1) << k } else { 0 }
  }

  bits
}

// Returns a bit for each side of each entry, which is set if it reaches beyond the one in `found`.
inline fn exceeding<width>(entries: Row, found: Row) -> u32 {
  claim every k in 0..row_size {
    has_bit32(result, k) == (lane_value(width, entries[k]) < found[k])
  }

  var bits = u32(0)
  for k in 0..row_size {
    bits |= if from_lane<width>(entries[k]) < found[k] { u32(1) << k } else { 0 }
  }

  bits
}

inline fn with_bits(mask: u64, more: u32, at: Size) -> u64 {
  require at <= 48
  claim every k in 0..64 {
    if has_bit(mask, k) { has_bit(result, k) }
  }

  claim every k in at..at + 16 {
    if has_bit32(more, k - at) { has_bit(result, k) }
  }

  mask | (u64(more) <<% at)
}

inline fn lowest_bits(mask: u64, count: Size) -> u64 {
  require 1 <= count <= 64
  claim every k in 0..64 { has_bit(result, k) == (k < count and has_bit(mask, k)) }

  mask & (u64.max_value() >> (64 - count))
}

inline fn Ends.reserve(edit self, count: Size) {
  @froms.reserve(count)
  @tos.reserve(count)
  @owners.reserve(count)
}

// In `wanted`, each stretch of the chunk at `start` has a bit for its left end, and then one for
// its right.
inline fn Ends.add(
  edit self,
  blocks: Blocks,
  bits: Int,
  wanted: u64,
  stretches: Stretches,
  start: Size,
) {
  proved require 6 <= bits <= 30, @is_even()
  claim @extends(old self)
  claim every end in 0..64 {
    if has_bit(wanted, end) {
      any e in 0..@froms.size { @is_end(e, blocks, bits, end, stretches, start) }
    }
  }

  claim every e in old @froms.size..@froms.size {
    any end in 0..64 {
      has_bit(wanted, end) and @is_end(e, blocks, bits, end, stretches, start)
    }
  }

  var rest = wanted
  while rest != 0 {
    invariant @extends(old self) and every end in 0..64 {
      if has_bit(rest, end) { has_bit(wanted, end) }
    }

    invariant every end in 0..64 {
      if has_bit(wanted, end) and not has_bit(rest, end) {
        any e in 0..@froms.size { @is_end(e, blocks, bits, end, stretches, start) }
      }
    }

    next = masks.first_set_bit(rest)
    rest = masks.clear_first_set_bit(rest)
    (from, to) = blocks.end(bits, next)
    @froms.push(from)
    @tos.push(to)
    @owners.push(
      if stretches.owners.is_empty() {
        u32(start + next / 2)
      } else {
        stretches.owners[start + next / 2]
      }
    )
    prove @is_end(@froms.size - 1, blocks, bits, next, stretches, start)
  }
}

// Where one of the chunk's ends starts and stops.
inline fn Blocks.end(self, bits: Int, end: Size) -> (u32, u32) {
  require end < 2 * chunk_size
  proved require 6 <= bits <= 30
  claim result.0 == @end_from(bits, end) and result.1 == @end_to(bits, end)

  // There's no branch on the side, which can't be predicted.
  (i, side) = (end / 2, u32(end % 2))
  block = @lefts[i] +% side *% (@rights[i] -% @lefts[i])
  (max(@froms[i], block <<% bits), min(@tos[i], (block +% 1) <<% bits))
}

// ## Samples

// Where some stretches are in the pages. `starts` and `lasts` are the first and last byte to load.
type Places { pages: Chunk, starts: Chunk, lasts: Chunk, counts: [i32; chunk_size] }

inline fn Stretches.places<width>(self, start: Size) -> Places {
  claim every i in 0..chunk_size {
    result.is_place(width, i, item_or(@froms, start + i, 0), item_or(@tos, start + i, 1))
  }

  (froms, tos, per_page) =
    (chunk_at(@froms, start, 0), chunk_at(@tos, start, 1), u32(page_size(width)))
  var pages = [u32(0); chunk_size], starts = [u32(0); chunk_size]
  var lasts = [u32(0); chunk_size], counts = [i32(0); chunk_size]
  for i in 0..chunk_size { pages[i] = froms[i] / per_page }
  for i in 0..chunk_size { starts[i] = (froms[i] -% pages[i] *% per_page) *% u32(width) }
  for i in 0..chunk_size { counts[i] = i32.wrap(tos[i] -% froms[i]) }
  for i in 0..chunk_size {
    last_row = max(tos[i] -% froms[i], row_size) -% row_size
    lasts[i] = starts[i] +% last_row *% u32(width) +% u32(bytes_loaded(width) - 1)
  }

  Places { pages, starts, lasts, counts }
}

// Widens the peaks by each stretch's samples, of which there are at most `widest`.
simd fn read_samples<width>(
  source: Source,
  widest: Int,
  stretches: Stretches,
  edit peaks: [i32],
  answer: Answer,
) {
  proved require width == source.width(),
    1 <= widest <= block_size,
    stretches.are_left(source, answer, peaks)
  proved require are_stretches(source, stretches.froms, stretches.tos, widest)
  claim is_answer(peaks, answer)

  var found = [i32.max_value(); 2 * chunk_size]
  for start in 0..stretches.froms.size by chunk_size {
    size = min(chunk_size, stretches.froms.size - start)
    (now, soon) = (stretches.places<width>(start), stretches.places<width>(start + chunk_size))
    for group in 0..size.ceil_div(8) {
      invariant every k in 0..row_size * group { found[k] == now.peak(source, k) }

      store_row(now.read<width>(source, widest, 8 * group, soon), edit found, row_size * group)
    }

    prove every k in 0..2 * size { found[k] == stretches.peak(source, start + k / 2, k % 2) } by {
      place_has_peak(source, now, k, stretches.froms[start + k / 2], stretches.tos[start + k / 2])
    }

    spec before = peaks
    stretches.keep(start, size, found, edit peaks)
    proof samples_are_done(source, answer, stretches, start, found, before, peaks)
  }
}

// Returns the peaks of eight stretches, and fetches the samples of eight that will be read soon.
inline fn Places.read<width>(self, source: Source, widest: Int, at: Size, soon: Places) -> Row {
  require at + 8 <= chunk_size
  proved require width == source.width(),
    every i in 0..chunk_size { @is_readable(width, widest, i) }
  claim every k in 2 * at..2 * at + row_size { result[k - 2 * at] == @peak(source, k) }

  fold_rows<width>(step => {
    i = at + step
    next_page = source.pages[soon.pages[i]].value
    next_page.prefetch(soon.starts[i])
    next_page.prefetch((soon.starts[i] +% soon.lasts[i]) / 2)
    next_page.prefetch(soon.lasts[i])
    sample_row<width>(source.pages[@pages[i]].value, @starts[i], @counts[i], widest)
  })
}

// ## Chunks and rows

// Where the numbers run out, the chunk has `filler`.
inline fn chunk_at(numbers: [u32], start: Size, filler: u32) -> Chunk {
  claim is_chunk(result, numbers, start, filler)

  var chunk = [filler; chunk_size]
  if start + chunk_size <= numbers.size {
    for i in 0..chunk_size { chunk[i] = numbers[start + i] }
  } else if start < numbers.size {
    chunk[..numbers.size - start].copy_from(numbers[start..])
  }

  chunk
}

// Fetches the peaks that the owners of a chunk's stretches have so far.
inline fn Stretches.recall(self, start: Size, size: Size, peaks: [i32], edit known: ChunkPeaks) {
  require size <= chunk_size
  claim if @owners.is_empty() {
    known == old known
  } else {
    @are_recalled(start, size, peaks, known)
  }

  if @owners.is_empty() { return }
  for i, owner in @owners[start..start + size] {
    known.chunk(i, 2).copy_from(peaks.chunk(owner, 2))
  }
}

// Widens the owners' peaks by those that were found for a chunk's stretches.
inline fn Stretches.keep(self, start: Size, size: Size, found: ChunkPeaks, edit peaks: [i32]) {
  require size <= chunk_size
  claim @are_kept(start, size, found, old peaks, peaks)

  if @owners.is_empty() {
    edit part = peaks[2 * start..][..2 * chunk_size]
    for k in 0..2 * chunk_size { part[k] = found[k] }
    return
  }

  for i, owner in @owners[start..start + size] {
    edit pair = peaks.chunk(owner, 2)
    (pair[0], pair[1]) = (min(pair[0], found[2 * i]), min(pair[1], found[2 * i + 1]))
  }
}

inline fn row_at(peaks: ChunkPeaks, at: Size) -> Row {
  require at + row_size <= peaks.size
  claim every k in 0..row_size { result[k] == peaks[at + k] }

  var row = [i32(0); row_size]
  for k in 0..row_size { row[k] = peaks[at + k] }
  row
}

inline fn store_row(row: Row, edit peaks: ChunkPeaks, at: Size) {
  require at + row_size <= peaks.size
  claim every k in 0..peaks.size {
    peaks[k] == if at <= k < at + row_size { row[k - at] } else { (old peaks)[k] }
  }

  for k in 0..row_size { peaks[at + k] = row[k] }
}
