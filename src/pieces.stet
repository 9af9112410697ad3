// Stretches of a source that are waiting to be measured, amplified and added to their columns.
// They're gathered first, so that many are measured together.
part proofs/pieces

import ./extent { Outline, no_peak }
import ./gain {
  Gain, Scale, amplified, amplify, amplify_extent, scale_of, scaled, scaled_extreme,
  scaling_is_amplifying, scaling_keeps_order,
}
import ./measure { measure }
import ./source { Source, peak_is_least }
import ./summary { on_side }

// Pieces and columns are written this many at a time, so their lists have this much padding.
pub const lanes = 8

// How positions on a track map to a source, in one pass of a clip. Going forward, the edge at a
// position is at `origin + position` in the source, and in reverse it's at `origin - position`.
pub data Pass { source: Size, origin: Int, is_reversed: Bool, scale: Scale }

// Some pieces in a row, which have one gain and are under neighboring columns.
data Run { size: Size, first_column: Size, scale: Scale }

// The first `size` stretches are in use, and are all from one source.
pub type Pieces {
  source: Size = 0,
  size: Size = 0,
  froms: List<u32>,
  tos: List<u32>,
  runs: List<Run> = [],
}
  claim @size == start_of(@runs, @runs.size) and @size <= @froms.size == @tos.size
  claim @size > 0 or @runs.is_empty()

// Whether the pieces are stretches of one of these sources.
pub spec fn Pieces.are_in(self, sources: [Frozen<Source>]) -> Bool {
  opaque

  claim result or @size > 0

  @size == 0
    or (@source < sources.size
      and every i in 0..@size { @froms[i] < @tos[i] <= sources[@source].size })
}

pub spec fn Pieces.accept(self, source: Int) -> Bool { @size == 0 or @source == source }

pub spec fn Pieces.is_empty(self) -> Bool { @size == 0 }

// What the pieces will add to an outline's peak `k`.
pub spec fn Pieces.peak(self, sources: [Frozen<Source>], k: Int) -> Int {
  opaque

  claim result <= no_peak and (@size > 0 or result == no_peak)

  source = sources.get(@source) else return no_peak
  runs_peak(source.value, @runs, @runs.size, @froms, @tos, k)
}

// One side of the extent of a stretch, once it's amplified.
pub spec fn scaled_peak(source: Source, scale: Scale, side: Int, from: Int, to: Int) -> Int {
  opaque

  claim -1 << 43 <= result <= 1 << 43

  on_side(
    side,
    scaled_extreme(side, source.peak(0, from, to), -1 - source.peak(1, from, to), scale),
  )
}

// The same for some positions in a pass, if there are any.
pub spec fn Pass.peak(self, source: Source, side: Int, from: Int, to: Int) -> Int {
  if from >= to { return no_peak }
  scaled_peak(source, @scale, side, @start(from, to), @start(from, to) + to - from)
}

// Where some positions start in the source.
pub spec fn Pass.start(self, from: Int, to: Int) -> Int {
  if @is_reversed { @origin - to } else { @origin + from }
}

// Whether each edge is above those before it. Any that are past `end` may be padding.
pub spec fn are_rising(edges: [Int], end: Int) -> Bool {
  every j in 0..edges.size {
    every i in 0..j { edges[i] < edges[j] or end < edges[i] == edges[j] }
  }
}

pub fn Pieces.new(room: Size) -> Pieces {
  claim result.is_empty()

  Pieces { froms: List.filled(room + lanes, u32(0)), tos: List.filled(room + lanes, u32(0)) }
}

pub inline fn Pieces.has_room_for(self, source: Size) -> Bool {
  claim if result { @accept(source) }

  @size == 0 or (source == @source and @size + lanes <= @froms.size)
}

// Adds the parts of a pass from `from` up to `to` that are under each column, starting with the one
// that has `from`. If it runs out of room, it stops at a column's edge. Returns the column and the
// position that it has reached.
pub inline fn Pieces.add_pass(
  edit self,
  pass: Pass,
  from: Int,
  to: Int,
  edges: [Int],
  first_column: Size,
  sources: ProofOnly<List<Frozen<Source>>>,
) -> (Size, Int) {
  proved require @are_in(sources), @accept(pass.source), pass.source < sources.size
  proved require 0 <= from < to <= 1 << 40,
    0 <= pass.start(from, to),
    pass.start(from, to) + to - from <= sources[pass.source].size
  proved require are_rising(edges, to), first_column + 1 < edges.size, to < edges[edges.size - 1]
  proved require edges[first_column] <= from < edges[first_column + 1]
  claim from < result.1 <= to
    and result.0 + 1 < edges.size
    and edges[result.0] <= result.1 < edges[result.0 + 1]
  claim @are_in(sources)
  claim every k in 0..2 * (edges.size - 1) {
    @peak(sources, k) == min(
      (old self).peak(sources, k),
      pass.peak(
        sources[pass.source].value,
        k % 2,
        max(edges[k / 2], from),
        min(edges[k / 2 + 1], result.1),
      ),
    )
  }

  (count, column, reached) = pass.cut(from, to, edges, first_column, edit @froms, edit @tos, @size)
  @runs.push(Run { size: count, first_column, scale: pass.scale })
  (@source, @size) = (pass.source, @size + count)
  proof pass_is_added(old self, self, sources, pass, from, to, edges, first_column, reached)
  (column, reached)
}

// Writes the pieces from `start` on. Returns how many there are, and the column and position
// reached.
inline fn Pass.cut(
  self,
  from: Int,
  to: Int,
  edges: [Int],
  first_column: Size,
  edit froms: [u32],
  edit tos: [u32],
  start: Size,
) -> (Size, Size, Int) {
  proved require 0 <= from < to <= 1 << 40,
    0 <= @start(from, to),
    @start(from, to) + to - from <= 1 << 30
  proved require are_rising(edges, to), first_column + 1 < edges.size, to < edges[edges.size - 1]
  proved require edges[first_column] <= from < edges[first_column + 1],
    start <= froms.size == tos.size
  claim from < result.2 <= to
    and result.1 + 1 < edges.size
    and edges[result.1] <= result.2 < edges[result.1 + 1]
  claim ends_at(edges, first_column, result.0, to, result.2)
  claim @is_cut(from, to, edges, first_column, result.0, froms, tos, start)
  claim every i in 0..start { froms[i] == (old froms)[i] and tos[i] == (old tos)[i] }

  var count: Size = 0
  loop {
    invariant first_column + count < edges.size and edges[first_column + count] < to

    (column, at) = (first_column + count, start + count)
    some_edges = edges[column..column + lanes + 1]
    @cut_row(from, to, some_edges, edit froms[at..at + lanes], edit tos[at..at + lanes])

    if some_edges[lanes] >= to or at + 2 * lanes > froms.size {
      (begun, ended) = count_columns(some_edges, to)
      return (count + begun, column + ended, min(some_edges[lanes], to))
    }

    count += lanes
  }
}

inline fn Pass.cut_row(self, from: Int, to: Int, edges: [Int], edit froms: [u32], edit tos: [u32]) {
  require edges.size == lanes + 1, froms.size == lanes, tos.size == lanes
  proved require 0 <= from < to <= 1 << 40,
    0 <= @start(from, to),
    @start(from, to) + to - from <= 1 << 30
  claim every k in 0..lanes {
    @is_piece(max(edges[k], from), min(edges[k + 1], to), froms[k], tos[k])
  }

  var starts = [0; lanes], ends = [0; lanes]
  for k in 0..lanes { starts[k] = max(edges[k], from) }
  for k in 0..lanes { ends[k] = min(edges[k + 1], to) }

  // Only the lanes that aren't wanted can wrap.
  if @is_reversed {
    for k in 0..lanes { froms[k] = u32.wrap(@origin -% ends[k]) }
    for k in 0..lanes { tos[k] = u32.wrap(@origin -% starts[k]) }
  } else {
    for k in 0..lanes { froms[k] = u32.wrap(@origin +% starts[k]) }
    for k in 0..lanes { tos[k] = u32.wrap(@origin +% ends[k]) }
  }
}

// Returns how many of a row's columns begin before `to`, and how many have ended by then.
inline fn count_columns(edges: [Int], to: Int) -> (Size, Size) {
  require edges.size == lanes + 1
  proved require every k in 0..lanes { edges[k] <= edges[k + 1] }
  claim result.0 <= lanes and every k in 0..lanes { (k < result.0) == (edges[k] < to) }
  claim result.1 <= lanes and every k in 0..lanes { (k < result.1) == (edges[k + 1] <= to) }

  var begun = u32(0), ended = u32(0)
  for k in 0..lanes {
    begun |= if edges[k] < to { u32(1) << k } else { 0 }
  }

  for k in 0..lanes {
    ended |= if edges[k + 1] <= to { u32(1) << k } else { 0 }
  }

  (begun.count_ones(), ended.count_ones())
}

// Adds one stretch of a source. There has to be room.
pub fn Pieces.add_one(
  edit self,
  source: Size,
  from: Int,
  to: Int,
  scale: Scale,
  column: Size,
  sources: ProofOnly<List<Frozen<Source>>>,
) {
  proved require @are_in(sources),
    @accept(source),
    source < sources.size,
    from < to <= sources[source].size
  claim @are_in(sources)
  claim every k in 0..1 << 62 {
    @peak(sources, k) == min(
      (old self).peak(sources, k),
      if k / 2 == column {
        scaled_peak(sources[source].value, scale, k % 2, from, to)
      } else {
        no_peak
      },
    )
  }

  (@froms[@size], @tos[@size]) = (u32(from), u32(to))
  @runs.push(Run { size: 1, first_column: column, scale })
  @source = source
  @size += 1
  proof run_is_added(old self, self, sources)
}

// Widens each piece's column to cover it, and leaves no pieces.
pub simd fn Pieces.flush(edit self, sources: [Frozen<Source>], edit outline: Outline) {
  proved require @are_in(sources)
  claim @is_empty() and @are_in(sources) and outline.numbers.size == old outline.numbers.size
  claim every k in 0..outline.numbers.size {
    outline.peak(k) == min((old outline).peak(k), (old self).peak(sources, k))
  }

  if @size == 0 { return }

  source = sources[@source].value
  var peaks = measure(source, @froms[..@size], @tos[..@size]), done: Size = 0
  peaks.grow_by(2 * lanes, 0)
  for number, run in @runs {
    invariant done == start_of(@runs, number) and outline.numbers.size == old outline.numbers.size

    spec before = outline
    run.widen(peaks, done, edit outline)
    prove every k in 0..outline.numbers.size {
      outline.peak(k)
        == min((old outline).peak(k), runs_peak(source, @runs, number + 1, @froms, @tos, k))
    } by {
      run_is_measured(source, @froms, @tos, @size, peaks, run, done, k)
    }

    done += run.size
  }

  @size = 0
  @runs.clear()
}

// Widens a run's columns by their peaks, which start with those of piece `first`.
inline fn Run.widen(self, peaks: [i32], first: Size, edit outline: Outline) {
  proved require 2 * (first + @size) <= peaks.size,
    @size != 1 or peaks[2 * first] <= -1 - peaks[2 * first + 1]
  claim outline.numbers.size == old outline.numbers.size
  claim every k in 0..outline.numbers.size {
    outline.peak(k) == min((old outline).peak(k), @measured_peak(peaks, first, @size, k))
  }

  if @size == 1 {
    outline.widen(@first_column, amplify_extent(peaks[2 * first], ~peaks[2 * first + 1], @scale))
    return
  }

  for row in 0..@size.ceil_div(lanes) {
    invariant every k in 0..outline.numbers.size {
      outline.peak(k)
        == min((old outline).peak(k), @measured_peak(peaks, first, min(lanes * row, @size), k))
    }

    at = lanes * row
    edit numbers = outline.numbers[2 * (@first_column + at)..][..2 * lanes]
    widen(edit numbers, peaks[2 * (first + at)..][..2 * lanes], @size - at, @scale)
  }
}

// Widens the first `count` columns by their amplified peaks. A negative gain swaps the extremes.
inline fn widen(edit numbers: [Int], peaks: [i32], count: Int, scale: Scale) {
  require numbers.size == 2 * lanes, peaks.size == 2 * lanes
  claim every k in 0..2 * lanes {
    on_side(k % 2, numbers[k])
      == if k / 2 < count {
        min(on_side(k % 2, (old numbers)[k]), amplified_peak(peaks, k / 2, k % 2, scale))
      } else {
        on_side(k % 2, (old numbers)[k])
      }
  }

  edited = amplify_peaks(peaks, scale)
  var known = [0; 2 * lanes]
  for k in 0..2 * lanes { known[k] = numbers[k] }
  for k in 0..2 * lanes {
    wider = if k % 2 == 0 { min(known[k], edited[k]) } else { max(known[k], edited[k]) }
    known[k] = if k / 2 < count { wider } else { known[k] }
  }

  for k in 0..2 * lanes { numbers[k] = known[k] }
}

inline fn amplify_peaks(peaks: [i32], scale: Scale) -> [Int; 2 * lanes] {
  require peaks.size == 2 * lanes
  claim every k in 0..2 * lanes {
    on_side(k % 2, result[k]) == amplified_peak(peaks, k / 2, k % 2, scale)
  }

  var samples = [i32(0); 2 * lanes], edited = [0; 2 * lanes]
  for k in 0..2 * lanes { samples[k] = peaks[k] ^ -i32(k % 2) }
  if scale < 0 {
    unswapped = copy samples
    for k in 0..2 * lanes { samples[k] = unswapped[k ^ 1] }
  }

  for k in 0..2 * lanes { edited[k] = amplify(samples[k], scale) }
  edited
}
