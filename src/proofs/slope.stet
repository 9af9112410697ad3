// Why a stretch of a slope can be measured from its blocks.
part of slope

proof fn blocks_have_peak(summary: SlopeSummary, mix: Mix, side: Int, first: Int, end: Int) {
  spec (slope, blocks) = (summary.slope, summary.blocks.base())

  require summary.is_of(mix), 0 <= side <= 1, 0 <= first <= end <= blocks.size
  decreases end - first

  claim joined(blocks, side, first, end)
    == mix.peak(side, slope.block_start(first), slope.block_start(end))

  if first < end {
    blocks_have_peak(summary, mix, side, first, end - 1)
    peak_splits(
      mix,
      side,
      slope.block_start(first),
      slope.block_start(end - 1),
      slope.block_start(end),
    )
  }
}

// A stretch is its whole blocks and two ends, and neither end goes beyond the block that it's in.
proof fn stretch_has_three_parts(
  summary: SlopeSummary,
  mix: Mix,
  side: Int,
  from: Int,
  first: Int,
  end: Int,
  to: Int,
) {
  spec (slope, blocks) = (summary.slope, summary.blocks.base())

  require summary.is_of(mix), 0 <= side <= 1, 0 <= first < end <= blocks.size

  spec (start, stop) = (slope.block_start(first), slope.block_start(end))

  require slope.from <= from <= start < from + block_size,
    stop <= to < stop + block_size,
    to <= slope.to

  spec (left, right) = (mix.peak(side, from, start), mix.peak(side, stop, to))
  claim mix.peak(side, from, to) == min(min(left, right), mix.peak(side, start, stop))
  claim if from < start { first > 0 and blocks[first - 1].peak(side) <= left }
  claim if stop < to { end < blocks.size and blocks[end].peak(side) <= right }

  peak_splits(mix, side, from, start, to)
  if from < start {
    peak_splits(mix, side, slope.block_start(first - 1), from, start)
  }

  if stop < to { peak_splits(mix, side, stop, to, slope.block_start(end + 1)) }
}
