// A list of extents, with layers above it that join any run of them in a few steps. A source's
// summaries can't do this for edited samples, which may take 43 bits.
part proofs/pyramid

import ./extent { Extent, empty, no_peak }

const fan_out = 8

// Each entry above the first layer joins `fan_out` of the layer below. Any that are left over have
// no entry above them.
pub type Pyramid { layers: List<List<Extent>> }
  claim @layers.size >= 1 and every n in 1..@layers.size { is_above(@layers[n], @layers[n - 1]) }

// One side of the union of some extents.
pub spec fn joined(extents: [Extent], side: Int, first: Int, end: Int) -> Int {
  opaque

  decreases end - first
  claim result <= no_peak and (first < end or result == no_peak)

  if end <= first { return no_peak }
  min(joined(extents, side, first, end - 1), (extents.get(end - 1) else empty).peak(side))
}

pub spec fn is_union(union: Extent, extents: [Extent], first: Int, end: Int) -> Bool {
  union.peak(0) == joined(extents, 0, first, end)
    and union.peak(1) == joined(extents, 1, first, end)
}

spec fn is_above(layer: [Extent], below: [Extent]) -> Bool {
  layer.size == below.size / fan_out
    and every i, entry in layer { is_union(entry, below, i * fan_out, (i + 1) * fan_out) }
}

pub fn Pyramid.new(take base: List<Extent>) -> Pyramid {
  claim result.base() == base

  var layers: List<List<Extent>> = [base]
  while layers[layers.size - 1].size > 2 * fan_out {
    layers.push(layer_above(layers[layers.size - 1]))
  }

  Pyramid { layers }
}

fn layer_above(below: [Extent]) -> List<Extent> {
  claim is_above(result, below)

  List.filled_by(below.size / fan_out, i => union_of(below, i * fan_out, (i + 1) * fan_out))
}

fn union_of(extents: [Extent], first: Int, end: Int) -> Extent {
  proved require 0 <= first <= end <= extents.size
  claim is_union(result, extents, first, end)

  var union = empty
  for i in first..end { union = union.union(extents[i]) }

  union
}

// The extents that it was made from.
pub fn Pyramid.base(self) -> [Extent] { @layers[0] }

// Returns the union of the base's extents from `first` up to `end`.
pub fn Pyramid.join(self, first: Int, end: Int) -> Extent {
  require 0 <= first <= end <= @base().size
  claim is_union(result, @base(), first, end)

  var union = empty, layer = 0, from = first, to = end
  while to - from > 2 * fan_out {
    invariant layer >= @layers.size
      or (0 <= from <= to <= @layers[layer].size and every side in 0..2 {
        joined(@base(), side, first, end)
          == min(union.peak(side), joined(@layers[layer], side, from, to))
      })

    (inner_from, inner_to) = (from.ceil_div(fan_out), to / fan_out)
    proof if layer + 1 < @layers.size {
      climbing_keeps_union(@layers[layer + 1], @layers[layer], 0, from, to)
      climbing_keeps_union(@layers[layer + 1], @layers[layer], 1, from, to)
    }

    union = union
      .union(union_of(@layers[layer], from, inner_from * fan_out))
      .union(union_of(@layers[layer], inner_to * fan_out, to))
    (layer, from, to) = (layer + 1, inner_from, inner_to)
  }

  union.union(union_of(@layers[layer], from, to))
}
