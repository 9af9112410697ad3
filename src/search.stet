// Finds a sample that's outside some limits, by going down through the summaries whose blocks are.
import ./clip { Direction }
import ./extent { Extent }
import ./pcm { load }
import ./source { Source, page_size }
import ./summary { block_bits }

// Returns the first index from `from` up to `to` whose sample isn't allowed, or in reverse the
// last.
pub fn find_outside(
  source: Source,
  allowed: Extent,
  direction: Direction,
  from: Int,
  to: Int,
) -> Int? {
  require 0 <= from < to <= source.size

  var top: Size = 0
  while (to - from) >> block_bits(top) > 8 { top += 1 }
  search = Search { source, allowed, direction }
  match source.format {
    :s16 => in_layer<2>(search, top, from, to)
    :s24 => in_layer<3>(search, top, from, to)
    :s32 => in_layer<4>(search, top, from, to)
  }
}

type Search { source: read Source, allowed: Extent, direction: Direction }

// A block at either end may be outside the limits only in the part that isn't searched.
fn in_layer<width>(search: Search, layer: Size, from: Int, to: Int) -> Int? {
  decreases layer

  (entries, bits) = (search.source.layers[layer][..], block_bits(layer))
  (first, last) = (from >> bits, (to - 1) >> bits)
  for step in 0..=last - first {
    block = if search.direction is :forward { first + step } else { last - step }
    (low, high) = (load<width>(entries, 2 * block), ~load<width>(entries, 2 * block + 1))
    if search.allowed.low <= low and high <= search.allowed.high { continue }

    (start, end) = (max(from, block << bits), min(to, (block + 1) << bits))

    // allow(deep-input): there's one call for each layer.
    found = if layer == 0 {
      in_block<width>(search, start, end)
    } else {
      in_layer<width>(search, layer - 1, start, end)
    }

    if found is not none { return found }
  }

  none
}

fn in_block<width>(search: Search, from: Int, to: Int) -> Int? {
  samples = search.source.pages[from / page_size(width)][width * (from % page_size(width))..]
  samples.prefetch(width * (to - from) / 2)
  samples.prefetch(width * (to - from))
  for step in 0..to - from {
    offset = if search.direction is :forward { step } else { to - from - 1 - step }
    if not (search.allowed.low <= load<width>(samples, offset) <= search.allowed.high) {
      return from + offset
    }
  }

  none
}
