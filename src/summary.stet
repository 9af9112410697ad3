// Summaries of a list of samples, at several scales.
//
// The first layer has the lowest and highest of every 16 samples, the second of every 16 entries in
// the first, and so on. Entries at the end that don't fill a block aren't summarized. A stretch is
// measured by its ragged ends in one layer, and by the whole blocks between them in the next. So
// the answer is exact, and takes at most 30 entries from each layer.
import ./extent { Extent }

const block_size = 16

pub data Layer { lows: List<i32>, highs: List<i32> }

// Whether `extent` has the lowest of `lows[from..to]` and the highest of `highs[from..to]`. The
// samples are the bottom layer, and are their own lows and highs.
pub spec fn is_extent(extent: Extent, lows: [i32], highs: [i32], from: Int, to: Int) -> Bool {
  0 <= from
    and to <= lows.size
    and to <= highs.size
    and (every i in from..to { extent.low <= lows[i] and highs[i] <= extent.high })
    and (any i in from..to { lows[i] == extent.low })
    and (any i in from..to { highs[i] == extent.high })
}

spec fn summarizes(layer: Layer, lows: [i32], highs: [i32]) -> Bool {
  layer.lows.size == lows.size / block_size
    and layer.highs.size == layer.lows.size
    and every i in 0..layer.lows.size {
      is_extent(
        Extent { low: layer.lows[i], high: layer.highs[i] },
        lows,
        highs,
        i * block_size,
        (i + 1) * block_size,
      )
    }
}

pub spec fn is_pyramid(lows: [i32], highs: [i32], above: [Layer]) -> Bool {
  decreases above.size

  next = above.first() else return true
  summarizes(next, lows, highs) and is_pyramid(next.lows, next.highs, above[1..])
}

pub fn layers_above(lows: [i32], highs: [i32]) -> List<Layer> {
  require lows.size == highs.size
  claim is_pyramid(lows, highs, result)
  claim terminates

  if lows.size < block_size { return [] }
  next = summarize(lows, highs)

  // allow(deep-input): each layer is a sixteenth the size of the one below.
  var layers = layers_above(next.lows, next.highs)
  layers.insert(0, next)
  layers
}

fn summarize(lows: [i32], highs: [i32]) -> Layer {
  require lows.size == highs.size
  claim summarizes(result, lows, highs)

  blocks = lows.size / block_size
  var layer = Layer { lows: List.filled(blocks, i32(0)), highs: List.filled(blocks, i32(0)) }
  for i in 0..blocks {
    block = scan(lows, highs, i * block_size, (i + 1) * block_size)
    layer.lows[i] = i32(block.low)
    layer.highs[i] = i32(block.high)
  }

  layer
}

pub fn climb(lows: [i32], highs: [i32], above: [Layer], from: Int, to: Int) -> Extent {
  require 0 <= from < to <= lows.size, lows.size == highs.size
  proved require is_pyramid(lows, highs, above)
  claim is_extent(result, lows, highs, from, to)
  claim terminates

  first_block = from.ceil_div(block_size)
  end_block = to / block_size
  if above.is_empty() or first_block >= end_block { return scan(lows, highs, from, to) }

  // allow(deep-input): there's one call for each layer.
  var extent = climb(above[0].lows, above[0].highs, above[1..], first_block, end_block)
  proof blocks_stand_for_entries(extent, above[0], lows, highs, first_block, end_block)
  (left, right) = (first_block * block_size, end_block * block_size)
  if from < left { extent = extent.union(scan(lows, highs, from, left)) }
  if right < to { extent = extent.union(scan(lows, highs, right, to)) }
  extent
}

fn scan(lows: [i32], highs: [i32], from: Int, to: Int) -> Extent {
  require 0 <= from < to <= lows.size, lows.size == highs.size
  claim is_extent(result, lows, highs, from, to)

  var low = lows[from], high = highs[from]
  for i in from + 1..to {
    low = min(low, lows[i])
    high = max(high, highs[i])
  }

  Extent { low, high }
}

proof fn blocks_stand_for_entries(
  extent: Extent,
  layer: Layer,
  lows: [i32],
  highs: [i32],
  from: Int,
  to: Int,
) {
  require summarizes(layer, lows, highs), is_extent(extent, layer.lows, layer.highs, from, to)
  claim is_extent(extent, lows, highs, from * block_size, to * block_size)

  prove every i in from * block_size..to * block_size {
    extent.low <= lows[i] and highs[i] <= extent.high
  } by {
    prove layer.lows[i / block_size] <= lows[i] and highs[i] <= layer.highs[i / block_size]
  }
}
