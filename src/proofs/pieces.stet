// What the waiting pieces will add to an outline, and how that changes as more are added.
part of pieces

// A scaled peak is that of the amplified samples.
pub proof fn scaled_peak_is_least(source: Source, gain: Gain, side: Int, from: Int, to: Int) {
  require from < to, 0 <= side <= 1

  spec peak = scaled_peak(source, scale_of(gain), side, from, to)
  claim every i in from..to { peak <= on_side(side, amplified(source.sample_at(i), gain)) }
  claim any i in from..to { peak == on_side(side, amplified(source.sample_at(i), gain)) }

  peak_is_least(source, 0, from, to)
  peak_is_least(source, 1, from, to)
  (low, high) = (source.peak(0, from, to), -1 - source.peak(1, from, to))
  scaling_is_amplifying(i32(low), gain)
  prove every i in from..to { peak <= on_side(side, amplified(source.sample_at(i), gain)) } by {
    scaling_keeps_order(low, source.sample_at(i), scale_of(gain))
    scaling_keeps_order(source.sample_at(i), high, scale_of(gain))
  }
}

// ## Runs

// The number of pieces in the first `count` runs.
spec fn start_of(runs: [Run], count: Int) -> Int {
  require count <= runs.size
  decreases count
  claim result >= 0

  if count <= 0 { 0 } else { start_of(runs, count - 1) + runs[count - 1].size }
}

// What the first `count` runs add to an outline's peak `k`.
spec fn runs_peak(
  source: Source,
  runs: [Run],
  count: Int,
  froms: [u32],
  tos: [u32],
  k: Int,
) -> Int {
  opaque

  require count <= runs.size
  decreases count
  claim result <= no_peak and (count > 0 or result == no_peak)

  if count <= 0 { return no_peak }
  min(
    runs_peak(source, runs, count - 1, froms, tos, k),
    runs[count - 1].peak(source, start_of(runs, count - 1), froms, tos, k),
  )
}

spec fn Run.peak(self, source: Source, first: Int, froms: [u32], tos: [u32], k: Int) -> Int {
  if not (@first_column <= k / 2 < @first_column + @size) { return no_peak }
  piece = first + k / 2 - @first_column
  scaled_peak(source, @scale, k % 2, froms.get(piece) else 0, tos.get(piece) else 0)
}

proof fn earlier_runs_stay(
  source: Source,
  runs: [Run],
  more_runs: [Run],
  count: Int,
  froms: [u32],
  tos: [u32],
  new_froms: [u32],
  new_tos: [u32],
  k: Int,
) {
  require count <= runs.size, runs.is_prefix_of(more_runs)
  require start_of(runs, count) <= froms.size,
    froms.size == tos.size == new_froms.size == new_tos.size
  require every i in 0..start_of(runs, count) { new_froms[i] == froms[i] and new_tos[i] == tos[i] }
  decreases count
  claim runs_peak(source, more_runs, count, new_froms, new_tos, k)
    == runs_peak(source, runs, count, froms, tos, k)

  if count > 0 {
    earlier_runs_stay(source, runs, more_runs, count - 1, froms, tos, new_froms, new_tos, k)
  }
}

// Whether these are the earlier pieces and one more run, from the same source.
spec fn Pieces.extend(self, earlier: Pieces, sources: [Frozen<Source>]) -> Bool {
  earlier.are_in(sources)
    and earlier.accept(@source)
    and @source < sources.size
    and @runs.size == earlier.runs.size + 1
    and earlier.runs.is_prefix_of(@runs)
    and @froms.size == earlier.froms.size
    and @size == earlier.size + @runs[@runs.size - 1].size
    and every i in 0..earlier.size { @froms[i] == earlier.froms[i] and @tos[i] == earlier.tos[i] }
}

proof fn run_is_added(before: Pieces, after: Pieces, sources: [Frozen<Source>]) {
  require after.extend(before, sources)

  spec source = sources[after.source].value
  spec run = after.runs[before.runs.size]

  require every i in before.size..after.size { after.froms[i] < after.tos[i] <= source.size }

  claim after.are_in(sources)
  claim every k in 0..1 << 62 {
    after.peak(sources, k)
      == min(before.peak(sources, k), run.peak(source, before.size, after.froms, after.tos, k))
  } by {
    earlier_runs_stay(
      source, before.runs, after.runs, before.runs.size, before.froms, before.tos, after.froms,
      after.tos, k,
    )
  }
}

// ## Cutting a pass

spec fn Pass.is_piece(self, from: Int, to: Int, piece_from: Int, piece_to: Int) -> Bool {
  if from < to {
    piece_from == @start(from, to) and piece_to == piece_from + to - from
  }
}

// Whether the `count` pieces from `start` on are the parts of a pass under each column.
spec fn Pass.is_cut(
  self,
  from: Int,
  to: Int,
  edges: [Int],
  first_column: Int,
  count: Int,
  froms: [u32],
  tos: [u32],
  start: Int,
) -> Bool {
  0 <= first_column
    and 0 <= start
    and first_column + count < edges.size
    and start + count <= froms.size == tos.size
    and every i in start..start + count {
      @is_piece(
        max(edges[first_column + i - start], from),
        min(edges[first_column + i - start + 1], to),
        froms[i],
        tos[i],
      )
    }
}

// Whether `count` columns all begin before `to`, and the last one's part ends at `reached`.
spec fn ends_at(edges: [Int], first_column: Int, count: Int, to: Int, reached: Int) -> Bool {
  0 <= first_column
    and 1 <= count
    and first_column + count < edges.size
    and edges[first_column + count - 1] < to
    and reached == min(edges[first_column + count], to)
}

proof fn pass_is_added(
  before: Pieces,
  after: Pieces,
  sources: [Frozen<Source>],
  pass: Pass,
  from: Int,
  to: Int,
  edges: [Int],
  first_column: Int,
  reached: Int,
) {
  require after.extend(before, sources), after.source == pass.source, edges.size <= 1 << 56

  spec source = sources[pass.source].value
  spec run = after.runs[before.runs.size]

  require run.first_column == first_column, run.scale == pass.scale
  require from < to, pass.start(from, to) + to - from <= source.size, are_rising(edges, to)
  require ends_at(edges, first_column, run.size, to, reached),
    edges[first_column] <= from < edges[first_column + 1]
  require pass.is_cut(from, to, edges, first_column, run.size, after.froms, after.tos, before.size)

  claim after.are_in(sources)
  claim every k in 0..2 * (edges.size - 1) {
    after.peak(sources, k) == min(
      before.peak(sources, k),
      pass.peak(source, k % 2, max(edges[k / 2], from), min(edges[k / 2 + 1], reached)),
    )
  }

  run_is_added(before, after, sources)
}

// ## Flushing

spec fn are_measured(source: Source, froms: [u32], tos: [u32], size: Int, peaks: [i32]) -> Bool {
  size <= froms.size == tos.size
    and 2 * size <= peaks.size
    and (every i in 0..size { froms[i] < tos[i] })
    and every k in 0..2 * size { peaks[k] == source.peak(k % 2, froms[k / 2], tos[k / 2]) }
}

// One side of a piece's measured peaks, once they're amplified.
spec fn amplified_peak(peaks: [i32], piece: Int, side: Int, scale: Scale) -> Int {
  on_side(
    side,
    scaled_extreme(
      side,
      peaks.get(2 * piece) else 0,
      -1 - Int(peaks.get(2 * piece + 1) else 0),
      scale,
    ),
  )
}

// What the first `count` of a run's pieces add to an outline's peak `k`, going by their measured
// peaks.
spec fn Run.measured_peak(self, peaks: [i32], first: Int, count: Int, k: Int) -> Int {
  if not (@first_column <= k / 2 < @first_column + count) { return no_peak }
  amplified_peak(peaks, first + k / 2 - @first_column, k % 2, @scale)
}

proof fn run_is_measured(
  source: Source,
  froms: [u32],
  tos: [u32],
  size: Int,
  peaks: [i32],
  run: Run,
  first: Int,
  k: Int,
) {
  require are_measured(source, froms, tos, size, peaks), 0 <= first, first + run.size <= size
  claim run.measured_peak(peaks, first, run.size, k) == run.peak(source, first, froms, tos, k)
}
