// Stretches of sources that are waiting to be measured, amplified and added to their columns.
// They're gathered first so that each of those jobs is one loop over many pieces.
import hint
import ./extent { Extent }
import ./gain { Scale, amplify_extent }
import ./measure { measure }
import ./source { Source }

// Pieces are written this many at a time, and those that weren't wanted are then written over.
pub const lanes = 8

// The first `size` items of each list are in use, and are all from one source.
pub type Pieces {
  source: Size = 0,
  size: Size = 0,
  froms: List<u32>,
  tos: List<u32>,
  scales: List<Scale>,
  columns: List<u32>,
}

// How positions on a track map to a source, in one pass of a clip. Going forward, the edge at a
// position is at `origin + position` in the source, and in reverse it's at `origin - position`.
pub data Pass { source: Size, origin: Int, is_reversed: Bool, scale: Scale }

pub fn Pieces.new(room: Size) -> Pieces {
  Pieces {
    froms: List.filled(room + lanes, u32(0)),
    tos: List.filled(room + lanes, u32(0)),
    scales: List<Scale>.filled(room + lanes, 0),
    columns: List.filled(room + lanes, u32(0)),
  }
}

pub inline fn Pieces.has_room_for(self, source: Size) -> Bool {
  @size == 0 or (source == @source and @size + lanes <= @froms.size)
}

// Adds the parts of a pass from `from` up to `to` that are under some columns, the first of which
// has `from`. Returns how many of those columns end by `to`. There has to be room.
pub inline fn Pieces.add(
  edit self,
  pass: Pass,
  from: Int,
  to: Int,
  column: Size,
  edges: [Int],
) -> Size {
  require edges.size == lanes + 1

  var starts = [0; lanes], ends = [0; lanes], begun = u32(0), ended = u32(0)
  for k in 0..lanes { starts[k] = max(edges[k], from) }
  for k in 0..lanes { ends[k] = min(edges[k + 1], to) }
  for k in 0..lanes {
    begun |= if edges[k] < to { u32(1) << k } else { 0 }
  }

  for k in 0..lanes {
    ended |= if edges[k + 1] <= to { u32(1) << k } else { 0 }
  }

  // Only the lanes that aren't wanted can wrap.
  edit froms = @froms[@size..@size + lanes]
  edit tos = @tos[@size..@size + lanes]
  if pass.is_reversed {
    for k in 0..lanes { froms[k] = u32.wrap(pass.origin -% ends[k]) }
    for k in 0..lanes { tos[k] = u32.wrap(pass.origin -% starts[k]) }
  } else {
    for k in 0..lanes { froms[k] = u32.wrap(pass.origin +% starts[k]) }
    for k in 0..lanes { tos[k] = u32.wrap(pass.origin +% ends[k]) }
  }

  edit scales = @scales[@size..@size + lanes]
  edit columns = @columns[@size..@size + lanes]
  first = u32(column)
  for k in 0..lanes { scales[k] = pass.scale }
  for k in 0..lanes { columns[k] = first +% u32(k) }
  @source = pass.source
  @size += begun.count_ones()
  ended.count_ones()
}

// Adds one stretch of a source. There has to be room.
pub fn Pieces.add_one(edit self, source: Size, from: Int, to: Int, scale: Scale, column: Size) {
  (@froms[@size], @tos[@size]) = (u32(from), u32(to))
  (@scales[@size], @columns[@size]) = (scale, u32(column))
  @source = source
  @size += 1
}

// Widens each piece's column to cover it, and leaves no pieces.
pub simd fn Pieces.flush(edit self, sources: [Frozen<Source>], edit extents: [Extent]) {
  hint.no_inline()
  if @size == 0 { return }

  peaks = measure(sources[@source].value, @froms[..@size], @tos[..@size])
  (scales, columns) = (@scales[..peaks.size], @columns[..peaks.size])
  amplified =
    List.filled_by(peaks.size, i => amplify_extent(peaks[i].low, peaks[i].high, scales[i]))
  for i, extent in amplified {
    edit column = extents[columns[i]]
    column = column.union(extent)
  }

  @size = 0
}
