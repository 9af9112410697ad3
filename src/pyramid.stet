// A list of extents, with layers above it that join any run of them in a few steps. A source's
// summaries can't do this for edited samples, which may take 43 bits.
import ./extent { Extent, empty }

const fan_out = 8

// Each entry above the first layer joins `fan_out` of the layer below. Any that are left over have
// no entry above them.
pub type Pyramid { layers: List<List<Extent>> }
  claim @layers.size >= 1

pub fn Pyramid.new(take base: List<Extent>) -> Pyramid {
  var layers: List<List<Extent>> = [base]
  while layers[layers.size - 1].size > 2 * fan_out {
    layers.push(layer_above(layers[layers.size - 1]))
  }

  Pyramid { layers }
}

fn layer_above(below: [Extent]) -> List<Extent> {
  List.filled_by(below.size / fan_out, i => union_of(below, i * fan_out, (i + 1) * fan_out))
}

fn union_of(extents: [Extent], first: Int, end: Int) -> Extent {
  var union = empty
  for i in first..end { union = union.union(extents[i]) }
  union
}

// The extents that it was made from.
pub fn Pyramid.base(self) -> [Extent] { @layers[0] }

// Returns the union of the base's extents from `first` up to `end`.
pub fn Pyramid.join(self, first: Int, end: Int) -> Extent {
  require 0 <= first <= end <= @base().size

  var union = empty, layer = 0, from = first, to = end
  while to - from > 2 * fan_out {
    (inner_from, inner_to) = (from.ceil_div(fan_out), to / fan_out)
    union = union
      .union(union_of(@layers[layer], from, inner_from * fan_out))
      .union(union_of(@layers[layer], inner_to * fan_out, to))
    (layer, from, to) = (layer + 1, inner_from, inner_to)
  }

  union.union(union_of(@layers[layer], from, to))
}
