// Stretches of a source that are waiting to be measured, amplified and added to their columns.
// They're gathered first, so that many are measured together.
import ./extent { Outline }
import ./gain { Scale, amplify, amplify_extent }
import ./measure { measure }
import ./source { Source }

// Pieces and columns are written this many at a time, so their lists have this much padding.
pub const lanes = 8

// How positions on a track map to a source, in one pass of a clip. Going forward, the edge at a
// position is at `origin + position` in the source, and in reverse it's at `origin - position`.
pub data Pass { source: Size, origin: Int, is_reversed: Bool, scale: Scale }

// Some pieces in a row, which have one gain and are under neighboring columns.
data Run { size: Size, first_column: Size, scale: Scale }

// The first `size` stretches are in use, and are all from one source.
pub type Pieces {
  source: Size = 0,
  size: Size = 0,
  froms: List<u32>,
  tos: List<u32>,
  runs: List<Run> = [],
}

pub fn Pieces.new(room: Size) -> Pieces {
  Pieces { froms: List.filled(room + lanes, u32(0)), tos: List.filled(room + lanes, u32(0)) }
}

pub inline fn Pieces.has_room_for(self, source: Size) -> Bool {
  @size == 0 or (source == @source and @size + lanes <= @froms.size)
}

// Adds the parts of a pass from `from` up to `to` that are under each column, starting with the one
// that has `from`. If it runs out of room, it stops at a column's edge. Returns the column and the
// position that it has reached.
pub inline fn Pieces.add_pass(
  edit self,
  pass: Pass,
  from: Int,
  to: Int,
  edges: [Int],
  first_column: Size,
) -> (Size, Int) {
  var size = @size, column = first_column
  loop {
    some_edges = edges[column..column + lanes + 1]
    var starts = [0; lanes], ends = [0; lanes]
    for k in 0..lanes { starts[k] = max(some_edges[k], from) }
    for k in 0..lanes { ends[k] = min(some_edges[k + 1], to) }

    // Only the lanes that aren't wanted can wrap.
    edit froms = @froms[size..size + lanes]
    edit tos = @tos[size..size + lanes]
    if pass.is_reversed {
      for k in 0..lanes { froms[k] = u32.wrap(pass.origin -% ends[k]) }
      for k in 0..lanes { tos[k] = u32.wrap(pass.origin -% starts[k]) }
    } else {
      for k in 0..lanes { froms[k] = u32.wrap(pass.origin +% starts[k]) }
      for k in 0..lanes { tos[k] = u32.wrap(pass.origin +% ends[k]) }
    }

    if some_edges[lanes] >= to or size + 2 * lanes > @froms.size {
      var begun = u32(0), ended = u32(0)
      for k in 0..lanes {
        begun |= if some_edges[k] < to { u32(1) << k } else { 0 }
      }

      for k in 0..lanes {
        ended |= if some_edges[k + 1] <= to { u32(1) << k } else { 0 }
      }

      size += begun.count_ones()
      @runs.push(Run { size: size - @size, first_column, scale: pass.scale })
      (@source, @size) = (pass.source, size)
      return (column + ended.count_ones(), min(some_edges[lanes], to))
    }

    size += lanes
    column += lanes
  }
}

// Adds one stretch of a source. There has to be room.
pub fn Pieces.add_one(edit self, source: Size, from: Int, to: Int, scale: Scale, column: Size) {
  (@froms[@size], @tos[@size]) = (u32(from), u32(to))
  @runs.push(Run { size: 1, first_column: column, scale })
  @source = source
  @size += 1
}

// Widens each piece's column to cover it, and leaves no pieces.
pub simd fn Pieces.flush(edit self, sources: [Frozen<Source>], edit outline: Outline) {
  if @size == 0 { return }

  var peaks = measure(sources[@source].value, @froms[..@size], @tos[..@size]), done = 0
  peaks.grow_by(2 * lanes, 0)
  for Run { size, first_column, scale } in @runs {
    if size == 1 {
      outline.widen(first_column, amplify_extent(peaks[2 * done], ~peaks[2 * done + 1], scale))
    } else {
      for at in 0..size by lanes {
        edit numbers = outline.numbers[2 * (first_column + at)..][..2 * lanes]
        widen(edit numbers, peaks[2 * (done + at)..][..2 * lanes], size - at, scale)
      }
    }

    done += size
  }

  @size = 0
  @runs.clear()
}

// Widens the first `count` columns by their amplified peaks. A negative gain swaps the extremes.
inline fn widen(edit numbers: [Int], peaks: [i32], count: Int, scale: Scale) {
  require numbers.size == 2 * lanes, peaks.size == 2 * lanes

  var samples = [i32(0); 2 * lanes], edited = [0; 2 * lanes], known = [0; 2 * lanes]
  for k in 0..2 * lanes { samples[k] = peaks[k] ^ -i32(k % 2) }
  if scale < 0 {
    unswapped = copy samples
    for k in 0..2 * lanes { samples[k] = unswapped[k ^ 1] }
  }

  for k in 0..2 * lanes { edited[k] = amplify(samples[k], scale) }
  for k in 0..2 * lanes { known[k] = numbers[k] }
  for k in 0..2 * lanes {
    wider = if k % 2 == 0 { min(known[k], edited[k]) } else { max(known[k], edited[k]) }
    known[k] = if k / 2 < count { wider } else { known[k] }
  }

  for k in 0..2 * lanes { numbers[k] = known[k] }
}
