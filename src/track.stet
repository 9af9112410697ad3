// A mix of clips, with what it takes to draw and search them quickly.
part proofs/track

import ./clip { Clip, Edits, max_position }
import ./extent { Extent, Outline, no_peak, silence }
import ./gain { amplified, amplify, scale_of, scaling_is_amplifying, unamplified_limits }
import ./mix { Mix, are_inside, peak_is_least, peak_splits, two_clips_are_enough }
import ./pieces { Pass, Pieces, are_rising, lanes, scaled_peak, scaled_peak_is_least }
import ./search { find_outside, is_first_outside }
import ./slope { SlopeSummary, are_summaries, summarize_all }
import ./source { Source }
import ./summary { on_side }

pub type Track {
  pub readonly mix: Mix,
  clip_ends: List<Int>,  // A search of these reads far less memory than one of the clips.
  // Any stretch of a clip's body that's as long as a pass has this.
  pub readonly whole_passes: List<Extent>,
  summaries: List<Frozen<SlopeSummary>>,
}
  claim @clip_ends.size == @mix.clips.size
    and every i, clip in @mix.clips { @clip_ends[i] == clip.edits.span.to }
  claim are_whole_passes(@whole_passes, @mix.sources, @mix.clips)
  claim are_summaries(@summaries, @mix)

spec fn are_whole_passes(extents: [Extent], sources: [Frozen<Source>], clips: [Clip]) -> Bool {
  extents.size == clips.size and every i, clip in clips {
    extents[i].peak(0) == kept_peak(sources, clip, 0)
      and extents[i].peak(1) == kept_peak(sources, clip, 1)
  }
}

// One side of the extent of all that a clip keeps, once it's amplified.
spec fn kept_peak(sources: [Frozen<Source>], clip: Clip, side: Int) -> Int {
  source = sources.get(clip.source) else return 0
  scaled_peak(
    source.value,
    scale_of(clip.edits.gain),
    side,
    clip.edits.kept.from,
    clip.edits.kept.to,
  )
}

pub fn Track.new(take mix: Mix) -> Track {
  claim result.mix == mix

  Track {
    clip_ends: mix.clips.map(clip => Int(clip.edits.span.to)),
    whole_passes: measure_passes(mix.sources, mix.clips),
    summaries: summarize_all(mix),
    mix,
  }
}

fn measure_passes(sources: [Frozen<Source>], clips: [Clip]) -> List<Extent> {
  proved require are_inside(clips, sources)
  claim are_whole_passes(result, sources, clips)

  var outline = Outline.empty(clips.size + lanes), pieces = Pieces(min(clips.size, 512))
  for i, Clip { source, edits } in clips {
    invariant every k in 0..2 * clips.size {
      min(outline.peak(k), pieces.peak(sources, k))
        == if k / 2 < i { kept_peak(sources, clips[k / 2], k % 2) } else { no_peak }
    }

    if not pieces.has_room_for(source) { pieces.flush(sources, edit outline) }
    (kept, scale) = (edits.kept, scale_of(edits.gain))
    pieces.add_one(source, kept.from, kept.to, scale, i, proof_only(sources))
  }

  pieces.flush(sources, edit outline)
  prove every i in 0..clips.size {
    outline.peak(2 * i) == kept_peak(sources, clips[i], 0)
      and outline.peak(2 * i + 1) == kept_peak(sources, clips[i], 1)
  }

  outline.numbers.truncate(2 * clips.size)
  outline.list()
}

// The edited sample at a position. Every claim about an outline or an overload is in terms of this.
pub spec fn Track.sample_at(self, position: Int) -> Int { @mix.sample_at(position) }

// Whether `extent` has exactly the lowest and the highest edited sample in a stretch.
pub spec fn Track.has_extent(self, extent: Extent, from: Int, to: Int) -> Bool {
  opaque

  (every position in from..to { extent.low <= @sample_at(position) <= extent.high })
    and (any position in from..to { @sample_at(position) == extent.low })
    and (any position in from..to { @sample_at(position) == extent.high })
}

// The lowest edited sample in a stretch, for side 0, or the highest, for side 1.
pub spec fn Track.extreme(self, side: Int, from: Int, to: Int) -> Int {
  on_side(side, @mix.peak(side, from, to))
}

// Whether two tracks have the same clips, and differ at most in samples that those trim out.
pub spec fn Track.keeps_same_sound(self, other: Track) -> Bool {
  @mix.clips == other.mix.clips and every clip in @mix.clips {
    every index in clip.edits.kept.from..clip.edits.kept.to {
      @mix.sources[clip.source].sample_at(index) == other.mix.sources[clip.source].sample_at(index)
    }
  }
}

pub fn Track.extent(self, from: Int, to: Int) -> Extent {
  require 0 <= from < to <= max_position
  claim @has_extent(result, from, to)

  if to - from > 1 { return @outline([from, to]).at(0) }
  sample = @sample(from)
  Extent { low: sample, high: sample }
}

fn Track.sample(self, position: Int) -> Int {
  claim result == @sample_at(position)

  index = @next_clip(position)
  proof two_clips_are_enough(@mix, index, position)
  Clip { source, edits } = @mix.clips.get(index) else return 0
  if position < edits.span.from { return 0 }
  if edits.is_fading(position) {
    return @summary_at(@next_slope(position), position).extent(@mix, position, position + 1).low
  }

  sample = @mix.sources[source].sample(edits.index_at(edits.offset_at(position)))
  proof scaling_is_amplifying(sample, edits.gain)
  amplify(sample, scale_of(edits.gain))
}

// The index of the first clip that ends after a position.
fn Track.next_clip(self, position: Int) -> Size {
  claim @mix.is_next_clip(result, position)

  @clip_ends.partition_point(to => to <= position)
}

// The number of the first slope that ends after a position.
fn Track.next_slope(self, position: Int) -> Size {
  @summaries.partition_point(summary => summary.slope.to <= position)
}

// The summary of a slope, which has to have this position.
fn Track.summary_at(self, number: Size, position: Int) -> read SlopeSummary {
  require @summaries[number].slope.from <= position < @summaries[number].slope.to

  @summaries[number].value
}

// The number of clips in a stretch, give or take one.
pub fn Track.most_clips_in(self, from: Int, to: Int) -> Int {
  @next_clip(to - 1) + 1 - @next_clip(from)
}

pub fn Track.first_outside(self, allowed: Extent, from: Int, to: Int) -> Int? {
  require from < to
  claim @mix.is_first_outside(result, allowed, from, to)

  var position = from, index = @next_clip(from), slope = @next_slope(from)
  while position < to and index < @mix.clips.size and @mix.clips[index].edits.span.from < to {
    invariant from <= position
      and @mix.is_next_clip(index, position)
      and @mix.stays_within(allowed, from, min(position, to))

    edits = @mix.clips[index].edits
    proof gap_is_silent(self, index, position, edits.span.from)
    if position < edits.span.from and not allowed.covers(silence) { return position }
    start = max(position, edits.span.from)
    var end = min(to, edits.body_to())
    if edits.is_fading(start) {
      summary = @summary_at(slope, start)
      end = min(to, summary.slope.to)
      slope += 1
      found = summary.first_outside(@mix, allowed, start, end)
      if found is not none { return found }
    } else if not allowed.covers(@whole_passes[index]) {
      found = @first_in_clip(index, allowed, start, end)
      if found is not none { return found }
    } else {
      prove every at in start..end { allowed.low <= @sample_at(at) <= allowed.high } by {
        whole_pass_covers(self, index, at)
      }
    }

    position = end
    index += Int(end == edits.span.to)
  }

  if position < to and not allowed.covers(silence) { position } else { none }
}

// After one pass's length there's nothing new, so this looks at two parts of passes at most.
fn Track.first_in_clip(self, index: Size, allowed: Extent, from: Int, to: Int) -> Int? {
  proved require index < @mix.clips.size,
    @mix.clips[index].edits.body_from() <= from < to <= @mix.clips[index].edits.body_to()
  claim @mix.is_first_outside(result, allowed, from, to)

  Clip { source, edits } = @mix.clips[index]
  limits = unamplified_limits(allowed, edits.gain)
  end = min(to, from + edits.pass_size())
  var position = from
  while position < end {
    offset = edits.offset_at(position)
    size = min(edits.pass_size() - offset, end - position)
    (first, last) = (edits.index_at(offset), edits.index_at(offset + size - 1))
    found = find_outside(
      @mix.sources[source].value,
      limits,
      edits.direction,
      min(first, last),
      max(first, last) + 1,
    )
    proof pass_is_searched(self, index, allowed, limits, position, size, found)
    if found is some(at) { return position + (at - first).abs() }
    position += size
  }

  proof if end < to { one_pass_is_enough(self, index, allowed, from, to) }
  none
}

// Measures the column between each edge and the next.
pub simd fn Track.outline(self, take edges: List<Int>) -> Outline {
  require edges.size >= 2
  proved require are_edges(edges)

  // **Each column has exactly the lowest and the highest edited sample between its edges.**
  claim result.numbers.size == 2 * (edges.size - 1)
  claim every column in 0..edges.size - 1 {
    @has_extent(result.at(column), edges[column], edges[column + 1])
  }

  (size, end) = (edges.size - 1, edges[edges.size - 1])
  edges.grow_by(lanes, Int.max_value())
  var outline = Outline.empty(size + lanes), pieces = Pieces(min(size + size / 8, 1536))

  // Each time around, `column` has `position`, and `index` and `slope` are the first clip and slope
  // that end after it.
  var position = edges[0], column: Size = 0
  var index = @next_clip(position), slope = @next_slope(position)
  while position < end {
    // The outline and the waiting pieces together have just the samples before `position`.
    invariant @is_drawn(edges, size, position, outline, pieces)

    @mix.clips.prefetch(index + 8)
    @whole_passes.prefetch(index + 16)
    gap_end = if index < @mix.clips.size {
      min(@mix.clips[index].edits.span.from, end)
    } else {
      end
    }

    if position < gap_end {
      spec before = outline
      column = add_silence(edges, size, column, position, gap_end, edit outline)
      proof gap_is_drawn(self, edges, size, index, position, gap_end, before, outline, pieces)
      position = gap_end
      continue
    }

    Clip { source, edits } = @mix.clips[index]
    column_end = min(edges[column + 1], edits.body_to())
    if edits.is_fading(position) {
      summary = @summary_at(slope, position)
      slope_end = min(edges[column + 1], summary.slope.to)
      extent = summary.extent(@mix, position, slope_end)
      spec before = outline
      outline.widen(column, extent)
      proof slope_is_drawn(
        self, edges, size, column, position, slope_end, extent, before, outline, pieces,
      )
      column += Int(slope_end == edges[column + 1])
      slope += Int(slope_end == summary.slope.to)
      position = slope_end
    } else if column_end - position >= edits.pass_size() {
      spec before = outline
      outline.widen(column, @whole_passes[index])
      proof whole_pass_is_drawn(
        self, edges, size, index, column, position, column_end, before, outline, pieces,
      )
      column += Int(column_end == edges[column + 1])
      position = column_end
    } else {
      if not pieces.has_room_for(source) { pieces.flush(@mix.sources, edit outline) }

      (pass, pass_end) = pass_at(@mix.clips[index], position)
      spec (from, waiting) = (position, pieces)
      (column, position) =
        pieces.add_pass(pass, position, min(pass_end, end), edges, column, proof_only(@mix.sources))
      proof pass_is_drawn(
        self, edges, size, index, pass, from, position, pass_end, outline, waiting, pieces,
      )
    }

    index += Int(position == edits.span.to)
  }

  pieces.flush(@mix.sources, edit outline)
  proof all_is_drawn(self, edges, size, outline, pieces)
  outline.numbers.truncate(2 * size)
  outline
}

// Whether these are positions on a track, each above those before it.
pub spec fn are_edges(edges: [Int]) -> Bool {
  every j in 0..edges.size {
    0 <= edges[j] <= max_position and every i in 0..j { edges[i] < edges[j] }
  }
}

// Adds silence to the columns from `first`, which has `from`, and returns the one that has `to`.
inline fn add_silence(
  edges: [Int],
  size: Size,
  first: Size,
  from: Int,
  to: Int,
  edit outline: Outline,
) -> Size {
  proved require are_padded(edges, size),
    is_under(edges, size, first, from),
    from < to <= edges[size]
  claim is_under(edges, size, result, to) and outline.numbers.size == old outline.numbers.size
  claim every k in 0..min(2 * size, outline.numbers.size) {
    outline.peak(k)
      == if max(edges[k / 2], from) < min(edges[k / 2 + 1], to) {
        min((old outline).peak(k), silence.peak(k % 2))
      } else {
        (old outline).peak(k)
      }
  }

  var column = first
  while edges[column] < to {
    outline.widen(column, silence)
    column += 1
  }

  column - Int(edges[column] > to)
}

// Returns the pass of a clip that's playing at a position in its body, and where it or the body
// ends.
inline fn pass_at(clip: Clip, position: Int) -> (Pass, Int) {
  require clip.edits.body_from() <= position < clip.edits.body_to()
  claim position < result.1 and is_pass_of(clip, result.0, position, result.1)

  Clip { source, edits } = clip
  start = position - edits.offset_at(position)
  is_reversed = edits.direction is :reversed
  origin = if is_reversed { edits.kept.to + start } else { edits.kept.from - start }
  pass = Pass { source, origin, is_reversed, scale: scale_of(edits.gain) }
  (pass, min(start + edits.pass_size(), edits.body_to()))
}
