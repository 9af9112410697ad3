// The stretches of a track where some clip is fading, and the summaries that measure them.
//
// These *slopes* are cut from each clip's fade-out, with the next clip's sound where that crosses
// it, and from whatever is left of its fade-in once the clip before has ended. So slopes, bodies
// and gaps cover a track, and none overlap.
part proofs/slope

import cores
import ./clip { Clip, Position }
import ./extent { Extent }
import ./fade { Fade }
import ./mix { Mix, peak_is_least, peak_splits }
import ./pyramid { Pyramid, joined }
import ./render

// A summary has an extent for each block of this many positions. Those take a byte a position, and
// larger blocks would leave more samples to render at each column's edge.
const block_size = 16

// The other cores take work in the order that it comes. So a track only gives them a few short jobs
// at a time, or another client's track would wait for all of it. A job's work is counted in
// positions.
const max_slope_size = 1 << 16
const job_work = 1 << 18
const work_per_slope = 32
const jobs_at_once = 8

// `clip` is the first that's playing from `from` up to `to`.
pub data Slope { clip: Size, from: Position, to: Position }

fn slopes_of(mix: Mix) -> List<Slope> {
  var slopes = List<Slope>(), earlier_end = 0
  for clip, Clip { edits, .. } in mix.clips {
    add_slopes(edit slopes, clip, max(edits.span.from, earlier_end), edits.body_from())
    add_slopes(edit slopes, clip, edits.body_to(), edits.span.to)
    earlier_end = edits.span.to
  }

  slopes
}

inline fn add_slopes(edit slopes: List<Slope>, clip: Size, from: Int, to: Int) {
  for start in from..to by max_slope_size {
    slopes.push(Slope { clip, from: start, to: min(start + max_slope_size, to) })
  }
}

// Blocks start where their slope does, and the last may be short.
pub type SlopeSummary { pub readonly slope: Slope, blocks: Pyramid }

fn Slope.block_start(self, block: Size) -> Int { min(@from + block * block_size, @to) }

// Whether each block has just the lowest and the highest edited sample in it.
pub spec fn SlopeSummary.is_of(self, mix: Mix) -> Bool {
  opaque

  claim if result { mix.leads(@slope.clip, @slope.from, @slope.to) }

  mix.leads(@slope.clip, @slope.from, @slope.to)
    and @blocks.base().size == (@slope.to - @slope.from).ceil_div(block_size)
    and every block, extent in @blocks.base() {
      mix.has_peaks(extent, @slope.block_start(block), @slope.block_start(block + 1))
    }
}

pub spec fn are_summaries(summaries: [Frozen<SlopeSummary>], mix: Mix) -> Bool {
  every summary in summaries { summary.is_of(mix) }
}

fn SlopeSummary.new(mix: Mix, slope: Slope) -> SlopeSummary {
  require mix.leads(slope.clip, slope.from, slope.to)
  claim result.is_of(mix)

  blocks = List.filled_by((slope.to - slope.from).ceil_div(block_size), block => {
    render.measure(mix, slope.clip, slope.block_start(block), slope.block_start(block + 1))
  })

  SlopeSummary { slope, blocks: Pyramid(blocks) }
}

// The most memory that `summarize_all` takes. A position's share of a summary is 8/7 of a byte,
// which the allocator rounds up, and each slope has about 200 bytes of its own.
pub fn bytes_for_fades(mix: Mix) -> Size {
  mix.clips.sum(clip => bytes_for_fade(clip.edits.fade_in) + bytes_for_fade(clip.edits.fade_out))
}

fn bytes_for_fade(fade: Fade) -> Size {
  if fade.length == 0 { 0 } else { 300 + Int(fade.length) * 3 / 2 }
}

// Returns a summary of each slope, in order. This renders every faded sample, so it's done on other
// cores, while this one serves other clients.
pub fn summarize_all(mix: Mix) -> List<Frozen<SlopeSummary>> {
  claim are_summaries(result, mix)

  var summaries = List<Frozen<SlopeSummary>>()
  jobs = jobs_of(slopes_of(mix))
  for first in 0..jobs.size by jobs_at_once {
    parts = cores.map(jobs[first..].first_items(jobs_at_once), job => summarize(mix, job))
    for part in parts { summaries.extend(part) }
  }

  summaries
}

fn jobs_of(slopes: [Slope]) -> List<List<Slope>> {
  var jobs = List<List<Slope>>(), work = job_work
  for slope in slopes {
    if work >= job_work {
      jobs.push([])
      work = 0
    }

    jobs[jobs.size - 1].push(slope)
    work += slope.to - slope.from + work_per_slope
  }

  jobs
}

// They're frozen one by one, so that they're never copied again.
fn summarize(mix: Mix, slopes: [Slope]) -> List<Frozen<SlopeSummary>> {
  claim are_summaries(result, mix)

  slopes.map(slope => Frozen.of(SlopeSummary(mix, slope)))
}

// Measures a stretch of the slope by its whole blocks, and renders its two ragged ends. But an end
// is skipped if its whole block is within what's been found.
pub fn SlopeSummary.extent(self, mix: Mix, from: Int, to: Int) -> Extent {
  require @slope.from <= from < to <= @slope.to
  proved require @is_of(mix)

  // **A slope is measured exactly,** wherever the stretch starts and ends.
  claim mix.has_peaks(result, from, to)

  blocks = @blocks.base()
  first = (from - @slope.from).ceil_div(block_size)
  end = if to == @slope.to { blocks.size } else { (to - @slope.from) / block_size }
  if first >= end { return render.measure(mix, @slope.clip, from, to) }

  (start, stop) = (@slope.block_start(first), @slope.block_start(end))
  var extent = @blocks.join(first, end)
  proof blocks_have_peak(self, mix, 0, first, end)
  proof blocks_have_peak(self, mix, 1, first, end)
  proof stretch_has_three_parts(self, mix, 0, from, first, end, to)
  proof stretch_has_three_parts(self, mix, 1, from, first, end, to)
  if from < start and not extent.covers(blocks[first - 1]) {
    extent = extent.union(render.measure(mix, @slope.clip, from, start))
  }

  if stop < to and not extent.covers(blocks[end]) {
    extent = extent.union(render.measure(mix, @slope.clip, stop, to))
  }

  extent
}

// Returns the first position in a stretch of the slope whose sample isn't allowed. It takes longer
// strides while they're clear, and shorter ones once they aren't.
pub fn SlopeSummary.first_outside(self, mix: Mix, allowed: Extent, from: Int, to: Int) -> Int? {
  require @slope.from <= from < to <= @slope.to
  proved require @is_of(mix)
  claim mix.is_first_outside(result, allowed, from, to)

  proof peak_is_least(mix, 0, from, to)
  proof peak_is_least(mix, 1, from, to)
  if allowed.covers(@extent(mix, from, to)) { return none }
  var position = from, stride = 1
  while position < to {
    invariant from <= position <= to and stride >= 1 and mix.stays_within(allowed, from, position)

    end = min(position + stride, to)
    proof peak_is_least(mix, 0, position, end)
    proof peak_is_least(mix, 1, position, end)
    if allowed.covers(@extent(mix, position, end)) {
      (position, stride) = (end, 2 * stride)
    } else if end - position == 1 {
      return position
    } else {
      stride = (end - position) / 2
    }
  }

  none
}
