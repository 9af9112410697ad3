// The stretches of a track where some clip is fading, and the summaries that measure them.
//
// Each clip has two *slopes*, either of which may be empty. The second is its fade-out, with the
// next clip's sound where that crosses it. The first is whatever is left of its fade-in, once the
// clip before has ended. So slopes, bodies and gaps cover a track, and none overlap.
import cores
import ./extent { Extent }
import ./mix { Mix }
import ./pyramid { Pyramid }
import ./render

// A summary has an extent for each block of this many positions. Those take a byte a position, and
// larger blocks would leave more samples to render at each column's edge.
const block_size = 16

// A core summarizes about this many positions at a time.
const job_size = 1 << 16

// `clip` is the first that's playing from `from` up to `to`.
pub data Slope { clip: Size, from: Int, to: Int }

// Clip `i` has the slopes `2 * i` and `2 * i + 1`.
pub fn slope_of(mix: Mix, number: Size) -> Slope {
  require number < 2 * mix.clips.size

  clip = number / 2
  edits = mix.clips[clip].edits
  if number % 2 == 1 {
    return Slope { clip, from: edits.body_to(), to: edits.span.to }
  }

  earlier_end = if clip > 0 { mix.clips[clip - 1].edits.span.to } else { 0 }
  Slope { clip, from: max(edits.span.from, earlier_end), to: edits.body_from() }
}

// Blocks start where their slope does, and the last may be short.
pub type Summary { pub readonly slope: Slope, blocks: Pyramid }

fn Slope.block_start(self, block: Int) -> Int { min(@from + block * block_size, @to) }

fn Summary.new(mix: Mix, slope: Slope) -> Summary {
  blocks = List.filled_by((slope.to - slope.from).ceil_div(block_size), block => {
    render.measure(mix, slope.clip, slope.block_start(block), slope.block_start(block + 1))
  })

  Summary { slope, blocks: Pyramid(blocks) }
}

// Returns a summary of each slope that isn't empty, or an empty list if there are no fades. This
// renders every faded sample, so it's done on other cores, and this one serves other clients.
pub fn summarize_all(mix: Mix) -> List<Frozen<Summary>?> {
  if mix.clips.all(clip => clip.edits.faded_size() == 0) { return [] }
  var summaries = List<Frozen<Summary>?>()
  for part in cores.map(jobs_of(mix), job => summarize_some(mix, job)) { summaries.extend(part) }
  summaries
}

// The slopes from `first` up to `end`.
data Job { first: Size, end: Size }

fn jobs_of(mix: Mix) -> List<Job> {
  var jobs = List<Job>(), first: Size = 0, size = 0
  for number in 0..2 * mix.clips.size {
    slope = slope_of(mix, number)
    size += slope.to - slope.from
    if size >= job_size or number + 1 == 2 * mix.clips.size {
      jobs.push(Job { first, end: number + 1 })
      (first, size) = (number + 1, 0)
    }
  }

  jobs
}

// They're frozen one by one, so that they're never copied again.
fn summarize_some(mix: Mix, job: Job) -> List<Frozen<Summary>?> {
  List.filled_by(job.end - job.first, i => {
    slope = slope_of(mix, job.first + i)
    if slope.from < slope.to { Frozen.of(Summary(mix, slope)) } else { none }
  })
}

// Measures a stretch of the slope by its whole blocks, and renders its two ragged ends. But an end
// is skipped if its whole block is within what's been found.
pub fn Summary.extent(self, mix: Mix, from: Int, to: Int) -> Extent {
  require @slope.from <= from < to <= @slope.to

  blocks = @blocks.base()
  first = (from - @slope.from).ceil_div(block_size)
  end = if to == @slope.to { blocks.size } else { (to - @slope.from) / block_size }
  if first >= end { return render.measure(mix, @slope.clip, from, to) }

  (start, stop) = (@slope.block_start(first), @slope.block_start(end))
  var extent = @blocks.join(first, end)
  if from < start and not extent.covers(blocks[first - 1]) {
    extent = extent.union(render.measure(mix, @slope.clip, from, start))
  }

  if stop < to and not extent.covers(blocks[end]) {
    extent = extent.union(render.measure(mix, @slope.clip, stop, to))
  }

  extent
}

// Returns the first position in a stretch of the slope whose sample isn't allowed. It takes longer
// strides while they're clear, and shorter ones once they aren't.
pub fn Summary.first_outside(self, mix: Mix, allowed: Extent, from: Int, to: Int) -> Int? {
  require @slope.from <= from < to <= @slope.to

  if allowed.covers(@extent(mix, from, to)) { return none }
  var position = from, stride = 1
  while position < to {
    end = min(position + stride, to)
    if allowed.covers(@extent(mix, position, end)) {
      (position, stride) = (end, 2 * stride)
    } else if end - position == 1 {
      return position
    } else {
      stride = (end - position) / 2
    }
  }

  none
}
