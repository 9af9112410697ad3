// Finds a sample that's outside some limits, by going down through the summaries whose blocks are.
import ./clip { Direction }
import ./extent { Extent }
import ./pcm { load }
import ./source {
  Source, layer_has_peak, page_has_sample, page_size, peak_is_least, samples_per_entry,
}
import ./summary { block_bits, block_size }

spec fn are_allowed(source: Source, allowed: Extent, from: Int, to: Int) -> Bool {
  every index in from..to { allowed.low <= source.sample_at(index) <= allowed.high }
}

// Whether a search of a stretch should find this.
pub spec fn is_first_outside(
  found: Int?,
  source: Source,
  allowed: Extent,
  direction: Direction,
  from: Int,
  to: Int,
) -> Bool {
  index = found else return are_allowed(source, allowed, from, to)
  from <= index < to
    and not (allowed.low <= source.sample_at(index) <= allowed.high)
    and match direction {
      :forward => are_allowed(source, allowed, from, index)
      :reversed => are_allowed(source, allowed, index + 1, to)
    }
}

// Returns the first index from `from` up to `to` whose sample isn't allowed, or in reverse the
// last.
pub fn find_outside(
  source: Source,
  allowed: Extent,
  direction: Direction,
  from: Int,
  to: Int,
) -> Int? {
  require 0 <= from < to <= source.size
  claim is_first_outside(result, source, allowed, direction, from, to)

  var top: Size = 0
  while (to - from) >> block_bits(top) > 8 { top += 1 }
  search = Search { source, allowed, direction }
  match source.format {
    :s16 => in_layer<2>(search, top, from, to)
    :s24 => in_layer<3>(search, top, from, to)
    :s32 => in_layer<4>(search, top, from, to)
  }
}

type Search { source: read Source, allowed: Extent, direction: Direction }

// A block at either end may be outside the limits only in the part that isn't searched.
fn in_layer<width>(search: Search, layer: Size, from: Int, to: Int) -> Int? {
  decreases layer
  proved require width == search.source.width(), 0 <= from < to <= search.source.size
  claim is_first_outside(result, search.source, search.allowed, search.direction, from, to)

  (entries, bits) = (search.source.layers[layer][..], block_bits(layer))
  (first, last) = (from >> bits, (to - 1) >> bits)
  spec size = samples_per_entry(layer)
  for step in 0..last - first + 1 {
    invariant match search.direction {
      :forward => are_allowed(search.source, search.allowed, from, min(to, (first + step) * size))
      :reversed =>
        are_allowed(search.source, search.allowed, max(from, (last - step + 1) * size), to)
    }

    block = if search.direction is :forward { first + step } else { last - step }
    prove first * size <= block * size <= last * size
    (low, high) = (load<width>(entries, 2 * block), ~load<width>(entries, 2 * block + 1))
    if search.allowed.low <= low and high <= search.allowed.high {
      proof quiet_block_is_allowed(search.source, search.allowed, layer, block)
      continue
    }

    (start, end) = (max(from, block << bits), min(to, (block + 1) << bits))

    // allow(deep-input): there's one call for each layer.
    found = if layer == 0 {
      in_block<width>(search, start, end)
    } else {
      in_layer<width>(search, layer - 1, start, end)
    }

    if found is not none { return found }
  }

  none
}

fn in_block<width>(search: Search, from: Int, to: Int) -> Int? {
  proved require width == search.source.width(),
    0 <= from < to <= search.source.size,
    to - from <= block_size
  claim is_first_outside(result, search.source, search.allowed, search.direction, from, to)

  (page, first) = (from / page_size(width), from % page_size(width))
  samples = search.source.pages[page][width * first..]
  samples.prefetch(width * (to - from) / 2)
  samples.prefetch(width * (to - from))
  for step in 0..to - from {
    invariant match search.direction {
      :forward => are_allowed(search.source, search.allowed, from, from + step)
      :reversed => are_allowed(search.source, search.allowed, to - step, to)
    }

    offset = if search.direction is :forward { step } else { to - from - 1 - step }
    sample = load<width>(samples, offset)
    proof page_has_sample(search.source, page, first + offset)
    if not (search.allowed.low <= sample <= search.allowed.high) { return from + offset }
  }

  none
}

proof fn quiet_block_is_allowed(source: Source, allowed: Extent, layer: Int, block: Int) {
  require 0 <= layer < source.layers.size

  spec size = samples_per_entry(layer)

  require 0 <= block, block * size < source.size
  require allowed.low <= pcm.number_at(source.width(), source.layers[layer], 2 * block)
  require -1 - pcm.number_at(source.width(), source.layers[layer], 2 * block + 1) <= allowed.high

  claim are_allowed(source, allowed, block * size, min((block + 1) * size, source.size))

  layer_has_peak(source, layer, 0, block)
  layer_has_peak(source, layer, 1, block)
  peak_is_least(source, 0, block * size, min((block + 1) * size, source.size))
  peak_is_least(source, 1, block * size, min((block + 1) * size, source.size))
}
