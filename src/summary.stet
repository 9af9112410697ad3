// Summaries of samples, at several scales, and the vector code that makes and reads them.
//
// The first layer has an entry for every 64 samples, and each other layer has one for every 8
// entries of the layer below. An entry is its block's lowest sample and then its highest, in the
// source's own format. The highest has its bits flipped, which reverses its order, so that taking
// the minimum of two entries joins both of their parts.
import ./pcm { Row, from_lane, load_row, row_bytes, row_size, store }

pub const block_size = 64
pub const fan_out = 8

// An entry in this layer, counting from 0, covers 2 to this power samples.
pub fn block_bits(layer: Size) -> Size { 6 + 3 * layer }

// Appends the first layer's entries for `count` samples, and a few more that mean nothing.
pub simd fn summarize_samples<width>(samples: [u8], count: Size, edit layer: List<u8>) {
  whole_groups = count / (8 * block_size)
  append_groups<width>(edit layer, whole_groups, block => {
    sample_row<width>(samples, width * block_size * block, block_size, block_size)
  })

  rest = whole_groups * 8 * block_size
  append_groups<width>(edit layer, Int(rest < count), block => {
    from = min(rest + block * block_size, count - 1)
    sample_row<width>(samples, width * from, i32(min(count - from, block_size)), block_size)
  })
}

// Returns the layer above one that has `count` entries.
pub simd fn summarize_layer<width>(below: [u8], count: Size) -> List<u8> {
  var layer = List<u8>()
  layer.reserve_exact(layer_bytes(width, count.ceil_div(fan_out)))
  append_groups<width>(edit layer, count.ceil_div(8 * fan_out), block => {
    from = min(block * fan_out, count - 1)
    entry_row<width>(below, from, i32(count - from))
  })

  layer.grow_by(padding, 0)
  layer
}

// What follows a layer's entries, so that two rows can be loaded from any of them.
pub const padding = 2 * row_bytes

pub fn layer_bytes(width: Int, entries: Size) -> Size { 2 * width * entries.round_up(8) + padding }

inline fn append_groups<width>(edit layer: List<u8>, groups: Size, row_of: fn(Size) -> Row) {
  (start, group_bytes) = (layer.size, width * row_size)
  layer.grow_by(groups * group_bytes + 4, 0)
  for group in 0..groups {
    entries = fold_rows<width>(i => row_of(8 * group + i))
    edit part = layer[start + group * group_bytes..][..group_bytes + 4]
    for k in 0..row_size { store<width>(edit part, k, entries[k]) }
  }

  layer.truncate(start + groups * group_bytes)
}

// Returns eight entries that together cover `count` samples, from the byte at `start`. There may be
// at most `widest`, which is at most a block. The loads overlap, so their number needn't vary.
pub inline fn sample_row<width>(page: [u8], start: Size, count: i32, widest: Int) -> Row {
  require count <= block_size

  samples = page[start..start + width * (block_size - row_size) + row_bytes]
  last = max(Int(count) - row_size, 0)
  var lows = load_row<width>(samples, last), highs = copy lows
  for step in 0..block_size / row_size - 1 {
    if step < 2 or widest > (step + 1) * row_size {
      row = load_row<width>(samples, min(step * row_size, last))
      for k in 0..row_size { lows[k] = min(lows[k], row[k]) }
      for k in 0..row_size { highs[k] = max(highs[k], row[k]) }
    }
  }

  for k in 0..row_size {
    lows[k] = if i32(k) < count { lows[k] } else { i32.max_value() }
  }

  for k in 0..row_size {
    highs[k] = if i32(k) < count { ~highs[k] } else { i32.max_value() }
  }

  var a = [i32(0); row_size], b = [i32(0); row_size]
  for k in 0..row_size {
    a[k] = if k % 2 == 0 { lows[k / 4 * 4 + k % 4 / 2] } else { highs[k / 4 * 4 + k % 4 / 2] }
  }

  for k in 0..row_size {
    b[k] = if k % 2 == 0 {
      lows[k / 4 * 4 + k % 4 / 2 + 2]
    } else {
      highs[k / 4 * 4 + k % 4 / 2 + 2]
    }
  }

  least(a, b)
}

// Returns eight entries of a layer, of which all after the first `count` are empty.
pub inline fn entry_row<width>(layer: [u8], from: Size, count: i32) -> Row {
  var row = load_row<width>(layer, 2 * from)
  for k in 0..row_size {
    row[k] = if i32(k / 2) < count { row[k] } else { i32.max_value() }
  }

  row
}

pub inline fn least(a: Row, b: Row) -> Row {
  var row = [i32(0); row_size]
  for k in 0..row_size { row[k] = min(a[k], b[k]) }
  row
}

// Joins the eight entries of each of eight rows, and returns one entry for each row. That takes far
// fewer shuffles than reducing the rows one by one.
pub inline fn fold_rows<width>(row_of: fn(Size) -> Row) -> Row {
  var rows = [[i32(0); row_size]; 8]
  for i in 0..8 { rows[i] = row_of(i) }
  for i in 0..4 { rows[i] = fold_pair(rows[2 * i], rows[2 * i + 1]) }
  for i in 0..2 { rows[i] = fold_pair(rows[2 * i], rows[2 * i + 1]) }
  var row = fold_pair(rows[0], rows[1])
  for k in 0..row_size { row[k] = from_lane<width>(row[k]) }
  row
}

// Joins each entry with its neighbor. The first half of the result is from `a`.
inline fn fold_pair(a: Row, b: Row) -> Row {
  var evens = [i32(0); row_size], odds = [i32(0); row_size]
  for k in 0..row_size {
    evens[k] = if k < 8 { a[k % 8 / 2 * 4 + k % 2] } else { b[k % 8 / 2 * 4 + k % 2] }
  }

  for k in 0..row_size {
    odds[k] = if k < 8 { a[k % 8 / 2 * 4 + k % 2 + 2] } else { b[k % 8 / 2 * 4 + k % 2 + 2] }
  }

  least(evens, odds)
}
