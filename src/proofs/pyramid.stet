// Why the layers above can stand in for the extents below.
part of pyramid

// A run is its two ragged ends, and the entries above the rest.
proof fn climbing_keeps_union(layer: [Extent], below: [Extent], side: Int, from: Int, to: Int) {
  require is_above(layer, below), 0 <= side <= 1, 0 <= from, from + 2 * fan_out < to <= below.size

  spec (first, end) = (from.ceil_div(fan_out), to / fan_out)
  claim joined(below, side, from, to) == min(
    min(joined(below, side, from, first * fan_out), joined(below, side, end * fan_out, to)),
    joined(layer, side, first, end),
  )

  joined_splits(below, side, from, first * fan_out, to)
  joined_splits(below, side, first * fan_out, end * fan_out, to)
  layers_agree(layer, below, side, first, end)
}

proof fn layers_agree(layer: [Extent], below: [Extent], side: Int, first: Int, end: Int) {
  require is_above(layer, below), 0 <= side <= 1, 0 <= first <= end <= layer.size
  decreases end - first
  claim joined(layer, side, first, end) == joined(below, side, first * fan_out, end * fan_out)

  if first < end {
    layers_agree(layer, below, side, first, end - 1)
    joined_splits(below, side, first * fan_out, (end - 1) * fan_out, end * fan_out)
  }
}

proof fn joined_splits(extents: [Extent], side: Int, first: Int, middle: Int, end: Int) {
  require first <= middle <= end
  decreases end - middle
  claim joined(extents, side, first, end)
    == min(joined(extents, side, first, middle), joined(extents, side, middle, end))

  if middle < end { joined_splits(extents, side, first, middle, end - 1) }
}
