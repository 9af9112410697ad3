// Why skipping an end loses nothing. Each true peak has either been found, or is in a stretch
// that's still to be read.
//
// Peaks are numbered two to a stretch, so peak `k` is side `k % 2` of stretch `k / 2`. So are ends.
part of measure

// ## What's left to read

spec fn true_peaks(source: Source, froms: [u32], tos: [u32]) -> [Int] {
  opaque

  require froms.size == tos.size
  claim result.size == 2 * froms.size
  claim every k in 0..result.size { result[k] == source.peak(k % 2, froms[k / 2], tos[k / 2]) }

  range_list(0, 2 * froms.size).map(k => source.peak(k % 2, froms[k / 2], tos[k / 2]))
}

spec fn is_answer(peaks: [i32], answer: [Int]) -> Bool {
  answer.size <= peaks.size and every k in 0..answer.size { peaks[k] == answer[k] }
}

spec fn item_or(numbers: [u32], index: Int, filler: Int) -> Int {
  if 0 <= index < numbers.size { numbers[index] } else { filler }
}

spec fn is_chunk(chunk: Chunk, numbers: [u32], start: Int, filler: Int) -> Bool {
  every i in 0..chunk_size { chunk[i] == item_or(numbers, start + i, filler) }
}

spec fn Stretches.owner(self, index: Int) -> Int {
  if @owners.is_empty() { index } else { item_or(@owners, index, 0) }
}

// Which of the answer's peaks a chunk's peak is part of.
spec fn Stretches.slot(self, start: Int, k: Int) -> Int { 2 * @owner(start + k / 2) + k % 2 }

spec fn Stretches.peak(self, source: Source, index: Int, side: Int) -> Int {
  source.peak(side, item_or(@froms, index, 0), item_or(@tos, index, 1))
}

// Whether no stretch has a sample beyond its owner's true peaks.
spec fn Stretches.are_parts(self, source: Source, answer: [Int]) -> Bool {
  @froms.size == @tos.size and every i in 0..@froms.size {
    0 <= @owner(i)
      and 2 * @owner(i) + 1 < answer.size
      and answer[2 * @owner(i)] <= @peak(source, i, 0)
      and answer[2 * @owner(i) + 1] <= @peak(source, i, 1)
  }
}

// Whether a true peak is in one of the stretches from `start` on.
spec fn Stretches.hold(self, start: Int, source: Source, k: Int, peak: Int) -> Bool {
  any i in start..@froms.size { @owner(i) == k / 2 and @peak(source, i, k % 2) == peak }
}

// The stretches that were asked for overwrite their peaks, so those have to be unset until then.
spec fn Stretches.are_sound(self, start: Int, source: Source, answer: [Int], peaks: [i32]) -> Bool {
  0 <= start
    and answer.size <= peaks.size
    and @are_parts(source, answer)
    and (every k in 0..answer.size { answer[k] <= peaks[k] })
    and if @owners.is_empty() and start < @froms.size {
      answer.size == 2 * @froms.size
        and every k in 2 * start..answer.size { peaks[k] == i32.max_value() }
    }
}

spec fn Stretches.are_left_from(
  self,
  start: Int,
  source: Source,
  answer: [Int],
  peaks: [i32],
) -> Bool {
  @are_sound(start, source, answer, peaks)
    and every k in 0..answer.size { peaks[k] == answer[k] or @hold(start, source, k, answer[k]) }
}

spec fn Stretches.are_left(self, source: Source, answer: [Int], peaks: [i32]) -> Bool {
  opaque

  @are_left_from(0, source, answer, peaks)
}

// ## Keeping what's found

spec fn Stretches.are_recalled(
  self,
  start: Int,
  size: Int,
  peaks: [i32],
  known: ChunkPeaks,
) -> Bool {
  size <= chunk_size and every k in 0..2 * size {
    0 <= @slot(start, k) < peaks.size and known[k] == peaks[@slot(start, k)]
  }
}

spec fn Stretches.are_kept(
  self,
  start: Int,
  size: Int,
  found: ChunkPeaks,
  before: [i32],
  after: [i32],
) -> Bool {
  size <= chunk_size
    and after.size == before.size
    and if @owners.is_empty() {
      every n in 0..after.size {
        after[n]
          == if 2 * start <= n < 2 * (start + chunk_size) {
            found[n - 2 * start]
          } else {
            before[n]
          }
      }
    } else {
      (every k in 0..2 * size {
        0 <= @slot(start, k) < after.size and after[@slot(start, k)] <= found[k]
      })
        and every n in 0..after.size {
          after[n] == before[n]
            or (after[n] < before[n]
              and any k in 0..2 * size { @slot(start, k) == n and after[n] == found[k] })
        }
    }
}

proof fn keeping_is_sound(
  source: Source,
  answer: [Int],
  stretches: Stretches,
  start: Int,
  found: ChunkPeaks,
  before: [i32],
  after: [i32],
) {
  spec size = min(chunk_size, stretches.froms.size - start)

  require start < stretches.froms.size, stretches.are_sound(start, source, answer, before)
  require stretches.are_kept(start, size, found, before, after)
  require every k in 0..2 * size {
    0 <= stretches.slot(start, k) < answer.size and answer[stretches.slot(start, k)] <= found[k]
  }

  claim stretches.are_sound(start + chunk_size, source, answer, after)
  claim every n in 0..answer.size { after[n] <= before[n] }
  claim every k in 0..2 * size { after[stretches.slot(start, k)] <= found[k] }
}

// ## Samples

spec fn Places.is_place(self, width: Int, i: Int, from: Int, to: Int) -> Bool {
  require 2 <= width <= 4, 0 <= i < chunk_size

  if 0 <= from < to <= 1 << 30 {
    @pages[i] == from / page_size(width)
      and @starts[i] == from % page_size(width) * width
      and @counts[i] == to - from
  }
}

spec fn Places.is_readable(self, width: Int, widest: Int, i: Int) -> Bool {
  require 2 <= width <= 4, 0 <= i < chunk_size

  @starts[i] % width == 0 and 1 <= @counts[i] <= widest
}

spec fn Places.peak(self, source: Source, k: Int) -> Int {
  require 0 <= k < 2 * chunk_size

  page = source.pages.get(@pages[k / 2]) else return 0
  first = @starts[k / 2] / source.width()
  summary.peak_in(source.width(), page.value, k % 2, first, first + @counts[k / 2])
}

proof fn place_has_peak(source: Source, places: Places, k: Int, from: Int, to: Int) {
  require 0 <= k < 2 * chunk_size, 0 <= from < to <= source.size, to - from <= block_size
  require places.is_place(source.width(), k / 2, from, to)
  claim places.peak(source, k) == source.peak(k % 2, from, to) by {
    per_page = page_size(source.width())
    page_has_peak(source, k % 2, from / per_page, from % per_page, from % per_page + to - from)
  }
}

proof fn samples_are_done(
  source: Source,
  answer: [Int],
  stretches: Stretches,
  start: Int,
  found: ChunkPeaks,
  before: [i32],
  after: [i32],
) {
  spec size = min(chunk_size, stretches.froms.size - start)

  require start < stretches.froms.size, stretches.are_left_from(start, source, answer, before)
  require stretches.are_kept(start, size, found, before, after)
  require every k in 0..2 * size { found[k] == stretches.peak(source, start + k / 2, k % 2) }

  claim stretches.are_left_from(start + chunk_size, source, answer, after)
  claim if start + chunk_size >= stretches.froms.size { is_answer(after, answer) }

  prove every n in 0..answer.size {
    after[n] == answer[n] or stretches.hold(start + chunk_size, source, n, answer[n])
  } by {
    prove every i in start..start + size {
      if stretches.owner(i) == n / 2 and stretches.peak(source, i, n % 2) == answer[n] {
        after[n] == answer[n]
      }
    } by {
      prove stretches.slot(start, 2 * (i - start) + n % 2) == n
    }
  }
}

// ## Layers

// The longest stretch whose whole blocks are sure to fit in one row of entries, or in two.
spec fn widest_in(layer: Int, has_two_rows: Bool) -> Int {
  require 0 <= layer <= 8

  if has_two_rows { 17 * samples_per_entry(layer) - 1 } else { 9 * samples_per_entry(layer) - 1 }
}

// What `Stretches.blocks` works out, as the vectors do.
spec fn Blocks.are_shifted(self, bits: Int) -> Bool {
  require 6 <= bits <= 30

  every i in 0..chunk_size {
    @lefts[i] == @froms[i] >> bits
      and @rights[i] == (@tos[i] -% 1) >> bits
      and @firsts[i] == (@froms[i] +% (u32(1) <<% bits) -% 1) >> bits
      and @counts[i] == i32.wrap((@tos[i] >> bits) -% @firsts[i])
  }
}

spec fn Blocks.block_of(self, end: Int) -> u32 {
  require 0 <= end < 2 * chunk_size

  if end % 2 == 0 { @lefts[end / 2] } else { @rights[end / 2] }
}

spec fn Blocks.end_from(self, bits: Int, end: Int) -> Int {
  opaque

  require 6 <= bits <= 30, 0 <= end < 2 * chunk_size

  max(@froms[end / 2], @block_of(end) <<% bits)
}

spec fn Blocks.end_to(self, bits: Int, end: Int) -> Int {
  opaque

  require 6 <= bits <= 30, 0 <= end < 2 * chunk_size

  min(@tos[end / 2], (@block_of(end) +% 1) <<% bits)
}

// The same for one stretch, in plain arithmetic, where a block has `size` samples.
spec fn Blocks.is_placed(self, bits: Int, size: Int, i: Int) -> Bool {
  opaque

  require 6 <= bits <= 30, 0 <= i < chunk_size

  (from, to, left, right) = (Int(@froms[i]), Int(@tos[i]), Int(@lefts[i]), Int(@rights[i]))
  left * size <= from < (left + 1) * size
    and right * size < to <= (right + 1) * size
    and @firsts[i] == (if from == left * size { left } else { left + 1 })
    and @firsts[i] + @counts[i] == (if to == (right + 1) * size { right + 1 } else { right })
    and left <= right
    and @end_from(bits, 2 * i) == from
    and @end_to(bits, 2 * i) == min(to, (left + 1) * size)
    and @end_from(bits, 2 * i + 1) == max(from, right * size)
    and @end_to(bits, 2 * i + 1) == to
}

proof fn block_is_placed(blocks: Blocks, layer: Int, has_two_rows: Bool, i: Int) {
  require 0 <= layer <= 8, 0 <= i < chunk_size

  spec bits = 6 + 3 * layer

  require blocks.are_shifted(bits), blocks.froms[i] < blocks.tos[i] <= 1 << 30
  require blocks.tos[i] - blocks.froms[i] <= widest_in(layer, has_two_rows)

  claim blocks.is_placed(bits, samples_per_entry(layer), i)
    and -1 <= blocks.counts[i] <= if has_two_rows { 16 } else { 8 }
}

spec fn Blocks.are_chunk(
  self,
  source: Source,
  layer: Int,
  stretches: Stretches,
  start: Int,
) -> Bool {
  0 <= layer <= 8
    and is_chunk(@froms, stretches.froms, start, 0)
    and is_chunk(@tos, stretches.tos, start, 1)
    and every i in 0..chunk_size {
      @froms[i] < @tos[i] <= source.size and @is_placed(6 + 3 * layer, samples_per_entry(layer), i)
    }
}

proof fn blocks_are_placed(
  source: Source,
  layer: Int,
  has_two_rows: Bool,
  stretches: Stretches,
  start: Int,
  blocks: Blocks,
) {
  require 0 <= layer <= 8,
    0 <= start,
    are_stretches(source, stretches.froms, stretches.tos, widest_in(layer, has_two_rows))
  require is_chunk(blocks.froms, stretches.froms, start, 0),
    is_chunk(blocks.tos, stretches.tos, start, 1)
  require blocks.are_shifted(6 + 3 * layer)
  claim blocks.are_chunk(source, layer, stretches, start)
  claim every count in blocks.counts {
    -1 <= count <= if has_two_rows { 16 } else { 8 }
  }

  prove every i in 0..chunk_size {
    blocks.froms[i] < blocks.tos[i] <= source.size
      and blocks.is_placed(6 + 3 * layer, samples_per_entry(layer), i)
      and -1 <= blocks.counts[i] <= if has_two_rows { 16 } else { 8 }
  } by {
    block_is_placed(blocks, layer, has_two_rows, i)
  }
}

spec fn are_entries(width: Int, entries: [u8], layer: [u8], blocks: Chunk, size: Int) -> Bool {
  size <= chunk_size and every k in 0..2 * size {
    number_at(width, entries, k) == number_at(width, layer, 2 * blocks[k / 2] + k % 2)
  }
}

// Whether `found` is the peak of what was known and of the stretch's whole blocks.
spec fn Blocks.is_found(self, width: Int, layer: [u8], k: Int, known: Int, found: Int) -> Bool {
  opaque

  require 0 <= k < 2 * chunk_size

  inner = joined(width, layer, k % 2, @firsts[k / 2], @firsts[k / 2] + @counts[k / 2])
  min(known, inner) <= found and (@counts[k / 2] <= 0 or found <= inner)
}

spec fn Blocks.is_wanted(self, width: Int, layer: [u8], end: Int, low: Int, high: Int) -> Bool {
  opaque

  require 0 <= end < 2 * chunk_size

  (end % 2 == 0 or @lefts[end / 2] != @rights[end / 2])
    and (number_at(width, layer, 2 * @block_of(end)) < low
      or number_at(width, layer, 2 * @block_of(end) + 1) < high)
}

spec fn Blocks.end_peak(self, source: Source, bits: Int, end: Int, side: Int) -> Int {
  require 6 <= bits <= 30, 0 <= end < 2 * chunk_size

  source.peak(side, @end_from(bits, end), @end_to(bits, end))
}

// An end is a part of its stretch, and its block's entry covers it.
proof fn end_is_part(source: Source, layer: Int, blocks: Blocks, end: Int, side: Int) {
  require 0 <= layer < source.layers.size, 0 <= end < 2 * chunk_size, 0 <= side <= 1

  spec bits = 6 + 3 * layer
  spec size = samples_per_entry(layer)
  spec i = end / 2

  require blocks.froms[i] < blocks.tos[i] <= source.size, blocks.is_placed(bits, size, i)

  claim 0 <= blocks.end_from(bits, end) < blocks.end_to(bits, end) <= source.size
  claim blocks.end_to(bits, end) - blocks.end_from(bits, end) <= size
  claim source.peak(side, blocks.froms[i], blocks.tos[i])
    <= blocks.end_peak(source, bits, end, side)
  claim number_at(source.width(), source.layers[layer], 2 * blocks.block_of(end) + side)
    <= blocks.end_peak(source, bits, end, side)

  unfold blocks.is_placed(bits, size, i)
  (block, from, to) =
    (Int(blocks.block_of(end)), blocks.end_from(bits, end), blocks.end_to(bits, end))
  layer_has_peak(source, layer, side, block)
  peak_of_part(source, side, blocks.froms[i], blocks.tos[i], from, to)
  peak_of_part(source, side, block * size, min((block + 1) * size, source.size), from, to)
}

// A stretch's peak is in its whole blocks, or in one of its ends.
proof fn stretch_has_three_parts(source: Source, layer: Int, blocks: Blocks, i: Int, side: Int) {
  require 0 <= layer < source.layers.size, 0 <= i < chunk_size, 0 <= side <= 1

  spec bits = 6 + 3 * layer
  spec size = samples_per_entry(layer)

  require blocks.froms[i] < blocks.tos[i] <= source.size, blocks.is_placed(bits, size, i)

  spec peak = source.peak(side, blocks.froms[i], blocks.tos[i])
  spec inner = joined(
    source.width(),
    source.layers[layer],
    side,
    blocks.firsts[i],
    blocks.firsts[i] + blocks.counts[i],
  )
  claim peak <= inner
  claim (blocks.counts[i] > 0 and peak == inner)
    or peak == blocks.end_peak(source, bits, 2 * i, side)
    or (blocks.lefts[i] != blocks.rights[i]
      and peak == blocks.end_peak(source, bits, 2 * i + 1, side))

  unfold blocks.is_placed(bits, size, i)
  (from, to, first) = (Int(blocks.froms[i]), Int(blocks.tos[i]), Int(blocks.firsts[i]))
  (last, left_to, right_from) =
    (first + blocks.counts[i], (blocks.lefts[i] + 1) * size, blocks.rights[i] * size)
  if first < last {
    layer_has_joined_peak(source, layer, side, first, last)
    peak_of_part(source, side, from, to, first * size, last * size)
  }

  if blocks.lefts[i] != blocks.rights[i] {
    peak_splits(source, side, from, left_to, to)
    peak_splits(source, side, left_to, right_from, to)
    if left_to < right_from {
      peak_of_part(source, side, first * size, last * size, left_to, right_from)
    }
  }
}

// ## Ends

spec fn Ends.is_even(self) -> Bool { @tos.size == @froms.size and @owners.size == @froms.size }

spec fn Ends.extends(self, earlier: Ends) -> Bool {
  @is_even()
    and earlier.is_even()
    and earlier.froms.size <= @froms.size
    and every e in 0..earlier.froms.size {
      @froms[e] == earlier.froms[e]
        and @tos[e] == earlier.tos[e]
        and @owners[e] == earlier.owners[e]
    }
}

spec fn Ends.is_end(
  self,
  e: Int,
  blocks: Blocks,
  bits: Int,
  end: Int,
  stretches: Stretches,
  start: Int,
) -> Bool {
  require 6 <= bits <= 30, 0 <= end < 2 * chunk_size

  item_or(@froms, e, 0) == blocks.end_from(bits, end)
    and item_or(@tos, e, 1) == blocks.end_to(bits, end)
    and item_or(@owners, e, 0) == stretches.owner(start + end / 2)
}

// What holds once a layer has been read for the stretches before `start`.
spec fn is_partway(
  source: Source,
  answer: [Int],
  layer: Int,
  stretches: Stretches,
  start: Int,
  ends: Ends,
  peaks: [i32],
) -> Bool {
  opaque

  require 0 <= layer <= 8
  claim if result { start >= 0 and ends.is_even() }

  stretches.are_sound(start, source, answer, peaks)
    and ends.is_even()
    and ends.stretches().are_parts(source, answer)
    and are_stretches(source, ends.froms, ends.tos, samples_per_entry(layer))
    and every k in 0..answer.size {
      peaks[k] == answer[k]
        or stretches.hold(start, source, k, answer[k])
        or ends.stretches().hold(0, source, k, answer[k])
    }
}

proof fn chunk_is_done(
  source: Source,
  answer: [Int],
  layer: Int,
  stretches: Stretches,
  start: Int,
  blocks: Blocks,
  known: ChunkPeaks,
  found: ChunkPeaks,
  wanted: u64,
  earlier: Ends,
  ends: Ends,
  before: [i32],
  after: [i32],
) {
  require 0 <= layer < source.layers.size, start < stretches.froms.size

  spec size = min(chunk_size, stretches.froms.size - start)
  spec bits = 6 + 3 * layer

  require is_partway(source, answer, layer, stretches, start, earlier, before)
  require blocks.are_chunk(source, layer, stretches, start)
  require if stretches.owners.is_empty() {
    every peak in known { peak == i32.max_value() }
  } else {
    stretches.are_recalled(start, size, before, known)
  }

  require every k in 0..2 * size {
    blocks.is_found(source.width(), source.layers[layer], k, known[k], found[k])
  }

  require every end in 0..2 * size {
    if blocks.is_wanted(
      source.width(),
      source.layers[layer],
      end,
      found[end / 2 * 2],
      found[end / 2 * 2 + 1],
    ) {
      has_bit(wanted, end)
    }
  }

  require every end in 2 * size..64 { not has_bit(wanted, end) }
  require stretches.are_kept(start, size, found, before, after), ends.extends(earlier)
  require every end in 0..64 {
    if has_bit(wanted, end) {
      any e in 0..ends.froms.size { ends.is_end(e, blocks, bits, end, stretches, start) }
    }
  }

  require every e in earlier.froms.size..ends.froms.size {
    any end in 0..64 {
      has_bit(wanted, end) and ends.is_end(e, blocks, bits, end, stretches, start)
    }
  }

  claim is_partway(source, answer, layer, stretches, start + chunk_size, ends, after)

  (width, entries, left) = (source.width(), source.layers[layer], ends.stretches())

  // Nothing that was found is beyond a true peak.
  prove every k in 0..2 * size {
    0 <= stretches.slot(start, k) < answer.size and answer[stretches.slot(start, k)] <= found[k]
  } by {
    stretch_has_three_parts(source, layer, blocks, k / 2, k % 2)
  }

  keeping_is_sound(source, answer, stretches, start, found, before, after)

  // Nor is any new end.
  prove every e in 0..ends.froms.size {
    ends.is_part(e, source, answer, samples_per_entry(layer))
  } by {
    if e >= earlier.froms.size {
      prove every end in 0..2 * size {
        if ends.is_end(e, blocks, bits, end, stretches, start) {
          ends.is_part(e, source, answer, samples_per_entry(layer))
        }
      } by {
        end_is_part(source, layer, blocks, end, 0)
        end_is_part(source, layer, blocks, end, 1)
      }
    }
  }

  prove left.are_parts(source, answer)
  prove are_stretches(source, ends.froms, ends.tos, samples_per_entry(layer))

  // A true peak in this chunk has been found, or is in an end that's wanted.
  prove every n in 0..answer.size {
    after[n] == answer[n]
      or stretches.hold(start + chunk_size, source, n, answer[n])
      or left.hold(0, source, n, answer[n])
  } by {
    prove if earlier.stretches().hold(0, source, n, answer[n]) {
      left.hold(0, source, n, answer[n])
    }

    prove every j in start..start + size {
      if stretches.owner(j) == n / 2 and stretches.peak(source, j, n % 2) == answer[n] {
        after[n] == answer[n] or left.hold(0, source, n, answer[n])
      }
    } by {
      (i, side) = (j - start, n % 2)
      prove stretches.slot(start, 2 * i + side) == n and after[n] <= found[2 * i + side]
      peak_is_found_or_wanted(
        source,
        layer,
        blocks,
        i,
        side,
        known[2 * i + side],
        found[2 * i],
        found[2 * i + 1],
      )
      prove if has_bit(wanted, 2 * i) and blocks.end_peak(source, bits, 2 * i, side) == answer[n] {
        left.hold(0, source, n, answer[n])
      }

      prove if has_bit(wanted, 2 * i + 1)
          and blocks.end_peak(source, bits, 2 * i + 1, side) == answer[n] {
        left.hold(0, source, n, answer[n])
      }
    }
  }
}

spec fn Ends.is_part(self, e: Int, source: Source, answer: [Int], widest: Int) -> Bool {
  require @is_even(), 0 <= e < @froms.size

  @froms[e] < @tos[e] <= source.size
    and @tos[e] - @froms[e] <= widest
    and 2 * @owners[e] + 1 < answer.size
    and answer[2 * @owners[e]] <= source.peak(0, @froms[e], @tos[e])
    and answer[2 * @owners[e] + 1] <= source.peak(1, @froms[e], @tos[e])
}

proof fn peak_is_found_or_wanted(
  source: Source,
  layer: Int,
  blocks: Blocks,
  i: Int,
  side: Int,
  known: Int,
  low: Int,
  high: Int,
) {
  require 0 <= layer < source.layers.size, 0 <= i < chunk_size, 0 <= side <= 1

  spec bits = 6 + 3 * layer
  spec found = if side == 0 { low } else { high }

  require blocks.froms[i] < blocks.tos[i] <= source.size,
    blocks.is_placed(bits, samples_per_entry(layer), i)
  require blocks.is_found(source.width(), source.layers[layer], 2 * i + side, known, found)

  spec peak = source.peak(side, blocks.froms[i], blocks.tos[i])
  claim found <= peak
    or (blocks.is_wanted(source.width(), source.layers[layer], 2 * i, low, high)
      and blocks.end_peak(source, bits, 2 * i, side) == peak)
    or (blocks.is_wanted(source.width(), source.layers[layer], 2 * i + 1, low, high)
      and blocks.end_peak(source, bits, 2 * i + 1, side) == peak)

  stretch_has_three_parts(source, layer, blocks, i, side)
  end_is_part(source, layer, blocks, 2 * i, side)
  end_is_part(source, layer, blocks, 2 * i + 1, side)
}
