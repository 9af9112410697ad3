// Summaries of samples, at several scales, and the vector code that makes and reads them.
//
// The first layer has an entry for every 64 samples, and each other layer has one for every 8
// entries of the layer below. An entry is its block's lowest sample and then its highest, in the
// source's own format. The highest has its bits flipped, which reverses its order, so that taking
// the minimum of two entries joins both of their parts.
import ./pcm {
  Row, from_lane, highest, lane_value, load_row, number_at, row_bytes, row_size, same_numbers,
  store_row,
}

pub const block_size = 64
pub const fan_out = 8

// An entry in this layer, counting from 0, covers 2 to this power samples.
pub fn block_bits(layer: Size) -> Size { 6 + 3 * layer }

// ## What summaries mean

// A sample as one side of an entry keeps it. Side 0 is for the lowest, and side 1 for the highest.
pub spec fn on_side(side: Int, sample: Int) -> Int {
  if side == 0 { sample } else { -1 - sample }
}

// One side of the entry for some of the samples in `bytes`.
pub spec fn peak_in(width: Int, bytes: [u8], side: Int, from: Int, to: Int) -> Int {
  opaque

  decreases to - from
  claim -1 - highest(width) <= result <= highest(width)

  if to <= from { return highest(width) }
  min(peak_in(width, bytes, side, from, to - 1), on_side(side, number_at(width, bytes, to - 1)))
}

pub proof fn peak_in_is_least(width: Int, bytes: [u8], side: Int, from: Int, to: Int) {
  require from < to
  decreases to - from

  spec peak = peak_in(width, bytes, side, from, to)
  claim every i in from..to { peak <= on_side(side, number_at(width, bytes, i)) }
  claim any i in from..to { peak == on_side(side, number_at(width, bytes, i)) }

  if from < to - 1 { peak_in_is_least(width, bytes, side, from, to - 1) }
}

// One side of the entry that joins some of a layer's entries.
pub spec fn joined(width: Int, layer: [u8], side: Int, from: Int, to: Int) -> Int {
  opaque

  decreases to - from
  claim -1 - highest(width) <= result <= highest(width)

  if to <= from { return highest(width) }
  min(joined(width, layer, side, from, to - 1), number_at(width, layer, 2 * (to - 1) + side))
}

pub proof fn joined_splits(width: Int, layer: [u8], side: Int, from: Int, middle: Int, to: Int) {
  require from <= middle
  decreases to - middle
  claim joined(width, layer, side, from, to) == min(
    joined(width, layer, side, from, min(middle, to)),
    joined(width, layer, side, middle, to),
  )

  if middle < to { joined_splits(width, layer, side, from, middle, to - 1) }
}

// One side of the entry that joins a row's eight entries. A lane that's empty may be out of range.
pub spec fn row_peak(width: Int, row: Row, side: Int) -> Int {
  lane_value(width, least_lane(row, if side == 0 { 0 } else { 1 }))
}

spec fn least_lane(row: Row, k: Int) -> Int {
  require 0 <= k <= 1

  min(
    min(min(row[k], row[k + 2]), min(row[k + 4], row[k + 6])),
    min(min(row[k + 8], row[k + 10]), min(row[k + 12], row[k + 14])),
  )
}

// Whether a number is one side of the entry that joins these. If there are none, it may be higher.
pub spec fn is_joined(number: Int, width: Int, layer: [u8], side: Int, from: Int, to: Int) -> Bool {
  min(number, highest(width)) == joined(width, layer, side, from, to)
    and (to <= from or number <= highest(width))
}

// ## Making them

// Appends the first layer's entries for `count` samples, and a few more that mean nothing.
pub simd fn summarize_samples<width>(samples: [u8], count: Size, edit layer: List<u8>) {
  proved require layer.size % width == 0

  spec start = old layer.size / width
  claim layer.size == width * (start + row_size * count.ceil_div(8 * block_size))
  claim every n in 0..start { number_at(width, layer, n) == number_at(width, old layer, n) }
  claim every n in start..start + 2 * count.ceil_div(block_size) {
    number_at(width, layer, n) == first_layer_number(width, samples, count, n - start)
  }

  (done, groups) = (layer.size / width, count.ceil_div(8 * block_size))
  layer.grow_by(groups * width * row_size + 4, 0)
  for group in 0..groups {
    invariant every n in 0..done { number_at(width, layer, n) == number_at(width, old layer, n) }
    invariant every n in done..done + min(row_size * group, 2 * count.ceil_div(block_size)) {
      number_at(width, layer, n) == first_layer_number(width, samples, count, n - done)
    }

    store_row<width>(
      edit layer,
      done + row_size * group,
      sample_group<width>(samples, count, group),
    )
  }

  layer.truncate(width * (done + row_size * groups))
}

// The `n`th number in the first layer of `count` samples.
pub spec fn first_layer_number(width: Int, samples: [u8], count: Int, n: Int) -> Int {
  peak_in(width, samples, n % 2, n / 2 * block_size, min((n / 2 + 1) * block_size, count))
}

// Returns the entries for a group of eight blocks.
inline fn sample_group<width>(samples: [u8], count: Size, group: Size) -> Row {
  claim every k in 0..min(row_size, 2 * count.ceil_div(block_size) - row_size * group) {
    result[k] == first_layer_number(width, samples, count, row_size * group + k)
  }

  if (group + 1) * 8 * block_size <= count {
    return fold_rows<width>(i => {
      sample_row<width>(samples, width * block_size * (8 * group + i), block_size, block_size)
    })
  }

  fold_rows<width>(i => {
    from = min(block_size * (8 * group + i), count - 1)
    sample_row<width>(samples, width * from, i32(min(count - from, block_size)), block_size)
  })
}

// Returns the layer above one that has `count` entries.
pub simd fn summarize_layer<width>(below: [u8], count: Size) -> List<u8> {
  claim result.size == layer_bytes(width, count.ceil_div(fan_out))
  claim every n in 0..2 * count.ceil_div(fan_out) {
    number_at(width, result, n) == upper_layer_number(width, below, count, n)
  }

  var layer = List<u8>()
  layer.reserve_exact(layer_bytes(width, count.ceil_div(fan_out)))
  layer.grow_by(layer_bytes(width, count.ceil_div(fan_out)), 0)
  for group in 0..count.ceil_div(8 * fan_out) {
    invariant every n in 0..min(row_size * group, 2 * count.ceil_div(fan_out)) {
      number_at(width, layer, n) == upper_layer_number(width, below, count, n)
    }

    store_row<width>(edit layer, row_size * group, entry_group<width>(below, count, group))
  }

  layer
}

// The `n`th number in the layer above one that has `count` entries.
pub spec fn upper_layer_number(width: Int, below: [u8], count: Int, n: Int) -> Int {
  joined(width, below, n % 2, n / 2 * fan_out, min((n / 2 + 1) * fan_out, count))
}

inline fn entry_group<width>(below: [u8], count: Size, group: Size) -> Row {
  claim every k in 0..min(row_size, 2 * count.ceil_div(fan_out) - row_size * group) {
    result[k] == upper_layer_number(width, below, count, row_size * group + k)
  }

  fold_rows<width>(i => {
    from = min(fan_out * (8 * group + i), count - 1)
    entry_row<width>(below, from, i32(count - from))
  })
}

// What follows a layer's entries, so that two rows can be loaded from any of them.
pub const padding = 2 * row_bytes

pub fn layer_bytes(width: Int, entries: Size) -> Size { 2 * width * entries.round_up(8) + padding }

// ## Rows

// Returns eight entries that together cover `count` samples, from the byte at `start`. There may be
// at most `widest`, which is at most a block. The loads overlap, so their number needn't vary.
pub inline fn sample_row<width>(page: [u8], start: Size, count: i32, widest: Int) -> Row {
  require count <= block_size
  proved require start % width == 0, 1 <= count <= widest

  spec first = start / width
  claim every side in 0..2 {
    row_peak(width, result, side) == peak_in(width, page, side, first, first + count)
  }

  samples = page[start..start + width * (block_size - row_size) + row_bytes]
  (lows, highs) = lane_extremes<width>(samples, count, widest)
  row = pair_up(lows, highs, count)
  proof same_numbers(width, samples, 0, page, first, block_size)
  proof peak_in_is_least(width, page, 0, first, first + count)
  proof peak_in_is_least(width, page, 1, first, first + count)

  row
}

// Returns the least and the greatest in each lane, of some rows that cover `count` samples.
inline fn lane_extremes<width>(samples: [u8], count: i32, widest: Int) -> (Row, Row) {
  require count <= block_size
  proved require 1 <= count <= widest
  claim every i in 0..count {
    lane_value(width, result.0[lane_of(i, count)])
      <= number_at(width, samples, i)
      <= lane_value(width, result.1[lane_of(i, count)])
  }

  claim every k in 0..min(count, row_size) {
    is_loaded(width, samples, count, result.0[k]) and is_loaded(width, samples, count, result.1[k])
  }

  last = max(Int(count) - row_size, 0)
  var lows = load_row<width>(samples, last), highs = copy lows
  for step in 0..block_size / row_size - 1 {
    invariant every i in 0..count {
      if i >= last or i < step * row_size {
        lane_value(width, lows[lane_of(i, count)])
          <= number_at(width, samples, i)
          <= lane_value(width, highs[lane_of(i, count)])
      }
    }

    if step < 2 or widest > (step + 1) * row_size {
      row = load_row<width>(samples, min(step * row_size, last))
      lows = least(lows, row)
      highs = greatest(highs, row)
    }
  }

  (lows, highs)
}

// The last row ends with the last sample, and the others start at whole rows.
spec fn lane_of(index: Int, count: Int) -> Int {
  require 0 <= index < count
  claim 0 <= result < min(count, row_size)

  last = max(count - row_size, 0)
  if index >= last { index - last } else { index % row_size }
}

spec fn is_loaded(width: Int, samples: [u8], count: Int, lane: Int) -> Bool {
  any i in 0..count { lane_value(width, lane) == number_at(width, samples, i) }
}

// Returns eight entries that together have the least and the greatest of the first `count` lanes.
inline fn pair_up(take lows: Row, take highs: Row, count: i32) -> Row {
  proved require count >= 1
  claim every k in 0..min(count, row_size) {
    least_lane(result, 0) <= lows[k] and least_lane(result, 1) <= -1 - highs[k]
  }

  claim any k in 0..min(count, row_size) { least_lane(result, 0) == lows[k] }
  claim any k in 0..min(count, row_size) { least_lane(result, 1) == -1 - highs[k] }

  for k in 0..row_size {
    lows[k] = if i32(k) < count { lows[k] } else { i32.max_value() }
  }

  for k in 0..row_size {
    highs[k] = if i32(k) < count { ~highs[k] } else { i32.max_value() }
  }

  var a = [i32(0); row_size], b = [i32(0); row_size]
  for k in 0..row_size {
    a[k] = if k % 2 == 0 { lows[k / 4 * 4 + k % 4 / 2] } else { highs[k / 4 * 4 + k % 4 / 2] }
  }

  for k in 0..row_size {
    b[k] = if k % 2 == 0 {
      lows[k / 4 * 4 + k % 4 / 2 + 2]
    } else {
      highs[k / 4 * 4 + k % 4 / 2 + 2]
    }
  }

  least(a, b)
}

// Returns eight entries of a layer, of which all after the first `count` are empty.
pub inline fn entry_row<width>(layer: [u8], from: Size, count: i32) -> Row {
  claim every side in 0..2 {
    is_joined(row_peak(width, result, side), width, layer, side, from, from + min(count, 8))
  }

  var row = load_row<width>(layer, 2 * from)
  for k in 0..row_size {
    row[k] = if i32(k / 2) < count { row[k] } else { i32.max_value() }
  }

  row
}

pub inline fn least(a: Row, b: Row) -> Row {
  claim every k in 0..row_size { result[k] == min(a[k], b[k]) }

  var row = [i32(0); row_size]
  for k in 0..row_size { row[k] = min(a[k], b[k]) }
  row
}

inline fn greatest(a: Row, b: Row) -> Row {
  claim every k in 0..row_size { result[k] == max(a[k], b[k]) }

  var row = [i32(0); row_size]
  for k in 0..row_size { row[k] = max(a[k], b[k]) }
  row
}

// Joins the eight entries of each of eight rows, and returns one entry for each row. That takes far
// fewer shuffles than reducing the rows one by one.
pub inline fn fold_rows<width>(row_of: fn(Size) -> Row) -> Row {
  var rows = [[i32(0); row_size]; 8]
  for i in 0..8 { rows[i] = row_of(i) }
  fold<width>(rows)
}

inline fn fold<width>(take rows: [Row; 8]) -> Row {
  claim every k in 0..row_size { result[k] == row_peak(width, rows[k / 2], k % 2) }

  for i in 0..4 { rows[i] = fold_pair(rows[2 * i], rows[2 * i + 1]) }
  for i in 0..2 { rows[i] = fold_pair(rows[2 * i], rows[2 * i + 1]) }
  var row = fold_pair(rows[0], rows[1])
  for k in 0..row_size { row[k] = from_lane<width>(row[k]) }
  row
}

// Joins each entry with its neighbor. The first half of the result is from `a`.
inline fn fold_pair(a: Row, b: Row) -> Row {
  var evens = [i32(0); row_size], odds = [i32(0); row_size]
  for k in 0..row_size {
    evens[k] = if k < 8 { a[k % 8 / 2 * 4 + k % 2] } else { b[k % 8 / 2 * 4 + k % 2] }
  }

  for k in 0..row_size {
    odds[k] = if k < 8 { a[k % 8 / 2 * 4 + k % 2 + 2] } else { b[k % 8 / 2 * 4 + k % 2 + 2] }
  }

  least(evens, odds)
}
