// A list of clips, with silence between them.
part proofs/track

import ./clip { Clip, Edits, max_position }
import ./extent { Extent, Outline, no_peak, silence }
import ./gain { amplified, amplify, scale_of, scaling_is_amplifying, unamplified_limits }
import ./pieces { Pass, Pieces, are_rising, lanes, scaled_peak, scaled_peak_is_least }
import ./refusal { Refusal }
import ./search { find_outside, is_first_outside }
import ./source { Source }
import ./summary { on_side }

pub type Track {
  pub readonly sources: List<Frozen<Source>>,
  pub readonly clips: List<Clip>,
  clip_ends: List<Int>,  // A search of these reads far less memory than one of the clips.
  // Any stretch of a clip that's as long as a pass has this.
  pub readonly whole_passes: List<Extent>,
}
  claim every j in 0..@clips.size {
    every i in 0..j { @clips[i].edits.span.to <= @clips[j].edits.span.from }
  }
  claim every clip in @clips {
    clip.source < @sources.size and clip.edits.kept.to <= @sources[clip.source].size
  }
  claim @clip_ends.size == @clips.size
    and every i, clip in @clips { @clip_ends[i] == clip.edits.span.to }
  claim are_whole_passes(@whole_passes, @sources, @clips)

spec fn are_whole_passes(extents: [Extent], sources: [Frozen<Source>], clips: [Clip]) -> Bool {
  extents.size == clips.size and every i, clip in clips {
    extents[i].peak(0) == kept_peak(sources, clip, 0)
      and extents[i].peak(1) == kept_peak(sources, clip, 1)
  }
}

// One side of the extent of all that a clip keeps, once it's amplified.
spec fn kept_peak(sources: [Frozen<Source>], clip: Clip, side: Int) -> Int {
  source = sources.get(clip.source) else return 0
  scaled_peak(
    source.value,
    scale_of(clip.edits.gain),
    side,
    clip.edits.kept.from,
    clip.edits.kept.to,
  )
}

spec fn are_inside(clips: [Clip], sources: [Frozen<Source>]) -> Bool {
  every clip in clips {
    clip.source < sources.size and clip.edits.kept.to <= sources[clip.source].size
  }
}

// Whether no position is in two of these clips.
spec fn are_apart(clips: [Clip]) -> Bool {
  every j in 0..clips.size {
    every i in 0..j { not overlap(clips[i], clips[j]) }
  }
}

spec fn overlap(a: Clip, b: Clip) -> Bool {
  a.edits.span.from < b.edits.span.to and b.edits.span.from < a.edits.span.to
}

// The clips may come in any order.
pub fn Track.new(take sources: List<Frozen<Source>>, take clips: List<Clip>) -> Track
    fails Refusal {
  require every clip in clips { clip.source < sources.size }

  // **A track is what was supplied.** Each clip keeps its edits and its source.
  claim if succeeds {
    is_permutation(result.clips, old clips) and result.sources == old sources
  }

  // **Just the valid tracks are accepted.**
  claim if not are_inside(old clips, old sources) {
    fails :outside_source
  } else if not are_apart(old clips) {
    fails :clips_overlap
  } else {
    succeeds
  }

  if clips.any(clip => clip.edits.kept.to > sources[clip.source].size) { fail :outside_source }
  var sorted = clips
  sorted.sort_by(clip => clip.edits.span.from)
  for i in 1..sorted.size {
    if sorted[i].edits.span.from < sorted[i - 1].edits.span.to { fail :clips_overlap }
  }

  whole_passes = measure_passes(sources, sorted)
  Track {
    sources,
    clip_ends: sorted.map(clip => Int(clip.edits.span.to)),
    clips: sorted,
    whole_passes,
  }
}

fn measure_passes(sources: [Frozen<Source>], clips: [Clip]) -> List<Extent> {
  proved require are_inside(clips, sources)
  claim are_whole_passes(result, sources, clips)

  var outline = Outline.empty(clips.size + lanes), pieces = Pieces(min(clips.size, 512))
  for i, Clip { source, edits } in clips {
    invariant every k in 0..2 * clips.size {
      min(outline.peak(k), pieces.peak(sources, k))
        == if k / 2 < i { kept_peak(sources, clips[k / 2], k % 2) } else { no_peak }
    }

    if not pieces.has_room_for(source) { pieces.flush(sources, edit outline) }
    (kept, scale) = (edits.kept, scale_of(edits.gain))
    pieces.add_one(source, kept.from, kept.to, scale, i, proof_only(sources))
  }

  pieces.flush(sources, edit outline)
  prove every i in 0..clips.size {
    outline.peak(2 * i) == kept_peak(sources, clips[i], 0)
      and outline.peak(2 * i + 1) == kept_peak(sources, clips[i], 1)
  }

  outline.numbers.truncate(2 * clips.size)
  outline.list()
}

// The edited sample at a position. Every claim about an outline or an overload is in terms of this.
pub spec fn Track.sample_at(self, position: Int) -> Int {
  opaque

  index =
    @clips.find_where(clip => clip.edits.span.from <= position < clip.edits.span.to) else return 0
  source = @sources.get(@clips[index].source) else return 0
  @clips[index].edits.sample_at(source.value, position)
}

// Whether `extent` has exactly the lowest and the highest edited sample in a stretch.
pub spec fn Track.has_extent(self, extent: Extent, from: Int, to: Int) -> Bool {
  opaque

  (every position in from..to { extent.low <= @sample_at(position) <= extent.high })
    and (any position in from..to { @sample_at(position) == extent.low })
    and (any position in from..to { @sample_at(position) == extent.high })
}

// The lowest edited sample in a stretch, for side 0, or the highest, for side 1.
pub spec fn Track.extreme(self, side: Int, from: Int, to: Int) -> Int {
  on_side(side, @peak(side, from, to))
}

// Whether two tracks have the same clips, and differ at most in samples that those trim out.
pub spec fn Track.keeps_same_sound(self, other: Track) -> Bool {
  @clips == other.clips and every clip in @clips {
    every index in clip.edits.kept.from..clip.edits.kept.to {
      @sources[clip.source].sample_at(index) == other.sources[clip.source].sample_at(index)
    }
  }
}

pub fn Track.extent(self, from: Int, to: Int) -> Extent {
  require 0 <= from < to <= max_position
  claim @has_extent(result, from, to)

  if to - from > 1 { return @outline([from, to]).at(0) }
  sample = @sample(from)
  Extent { low: sample, high: sample }
}

fn Track.sample(self, position: Int) -> Int {
  claim result == @sample_at(position)

  index = @next_clip(position)
  Clip { source, edits } = @clips.get(index) else return 0
  if position < edits.span.from { return 0 }
  sample = @sources[source].sample(edits.index_at(edits.offset_at(position)))
  proof scaling_is_amplifying(sample, edits.gain)
  amplify(sample, scale_of(edits.gain))
}

// The index of the first clip that ends after a position.
fn Track.next_clip(self, position: Int) -> Size {
  claim @is_next_clip(result, position)

  @clip_ends.partition_point(to => to <= position)
}

// The number of clips in a stretch, or one more.
pub fn Track.most_clips_in(self, from: Int, to: Int) -> Int {
  @next_clip(to - 1) + 1 - @next_clip(from)
}

pub spec fn Track.stays_within(self, allowed: Extent, from: Int, to: Int) -> Bool {
  every position in from..to { allowed.low <= @sample_at(position) <= allowed.high }
}

// Whether this is the first position in a stretch whose edited sample isn't allowed, if there's
// one.
pub spec fn Track.is_first_outside(self, found: Int?, allowed: Extent, from: Int, to: Int) -> Bool {
  position = found else return @stays_within(allowed, from, to)
  from <= position < to
    and not (allowed.low <= @sample_at(position) <= allowed.high)
    and @stays_within(allowed, from, position)
}

pub fn Track.first_outside(self, allowed: Extent, from: Int, to: Int) -> Int? {
  require from < to
  claim @is_first_outside(result, allowed, from, to)

  var position = from, index = @next_clip(from)
  while index < @clips.size and @clips[index].edits.span.from < to {
    invariant from <= position
      and @is_next_clip(index, position)
      and @stays_within(allowed, from, min(position, to))

    span = @clips[index].edits.span
    proof gap_is_silent(self, index, position, span.from)
    if position < span.from and not allowed.covers(silence) { return position }
    (start, end) = (max(position, span.from), min(to, span.to))
    if not allowed.covers(@whole_passes[index]) {
      found = @first_in_clip(index, allowed, start, end)
      if found is not none { return found }
    } else {
      prove every at in start..end { allowed.low <= @sample_at(at) <= allowed.high } by {
        whole_pass_covers(self, index, at)
      }
    }

    position = span.to
    index += 1
  }

  if position < to and not allowed.covers(silence) { position } else { none }
}

// After one pass's length there's nothing new, so this looks at two parts of passes at most.
fn Track.first_in_clip(self, index: Size, allowed: Extent, from: Int, to: Int) -> Int? {
  proved require index < @clips.size,
    @clips[index].edits.span.from <= from < to <= @clips[index].edits.span.to
  claim @is_first_outside(result, allowed, from, to)

  Clip { source, edits } = @clips[index]
  limits = unamplified_limits(allowed, edits.gain)
  end = min(to, from + edits.pass_size())
  var position = from
  while position < end {
    offset = edits.offset_at(position)
    size = min(edits.pass_size() - offset, end - position)
    (first, last) = (edits.index_at(offset), edits.index_at(offset + size - 1))
    found = find_outside(
      @sources[source].value,
      limits,
      edits.direction,
      min(first, last),
      max(first, last) + 1,
    )
    proof pass_is_searched(self, index, allowed, limits, position, size, found)
    if found is some(at) { return position + (at - first).abs() }
    position += size
  }

  proof if end < to { one_pass_is_enough(self, index, allowed, from, to) }
  none
}

// Measures the column between each edge and the next.
pub simd fn Track.outline(self, take edges: List<Int>) -> Outline {
  require edges.size >= 2
  proved require are_edges(edges)

  // **Each column has exactly the lowest and the highest edited sample between its edges.**
  claim result.numbers.size == 2 * (edges.size - 1)
  claim every column in 0..edges.size - 1 {
    @has_extent(result.at(column), edges[column], edges[column + 1])
  }

  (size, end) = (edges.size - 1, edges[edges.size - 1])
  edges.grow_by(lanes, Int.max_value())
  var outline = Outline.empty(size + lanes), pieces = Pieces(min(size + size / 8, 1536))

  // Each time around, `column` has `position`, and `index` is the first clip that ends after it.
  var position = edges[0], column: Size = 0
  var index = @next_clip(position)
  while position < end {
    // The outline and the waiting pieces together have just the samples before `position`.
    invariant @is_drawn(edges, size, position, outline, pieces)

    @clips.prefetch(index + 8)
    @whole_passes.prefetch(index + 16)
    gap_end = if index < @clips.size { min(@clips[index].edits.span.from, end) } else { end }
    if position < gap_end {
      spec before = outline
      column = add_silence(edges, size, column, position, gap_end, edit outline)
      proof gap_is_drawn(self, edges, size, index, position, gap_end, before, outline, pieces)
      position = gap_end
      continue
    }

    Clip { source, edits } = @clips[index]
    column_end = min(edges[column + 1], edits.span.to)
    if column_end - position >= edits.pass_size() {
      spec before = outline
      outline.widen(column, @whole_passes[index])
      proof whole_pass_is_drawn(
        self, edges, size, index, column, position, column_end, before, outline, pieces,
      )
      column += Int(column_end == edges[column + 1])
      position = column_end
    } else {
      if not pieces.has_room_for(source) { pieces.flush(@sources, edit outline) }

      (pass, pass_end) = pass_at(@clips[index], position)
      spec (from, waiting) = (position, pieces)
      (column, position) =
        pieces.add_pass(pass, position, min(pass_end, end), edges, column, proof_only(@sources))
      proof pass_is_drawn(
        self, edges, size, index, pass, from, position, pass_end, outline, waiting, pieces,
      )
    }

    index += Int(position == edits.span.to)
  }

  pieces.flush(@sources, edit outline)
  proof all_is_drawn(self, edges, size, outline, pieces)
  outline.numbers.truncate(2 * size)
  outline
}

// Whether these are positions on a track, each above those before it.
pub spec fn are_edges(edges: [Int]) -> Bool {
  every j in 0..edges.size {
    0 <= edges[j] <= max_position and every i in 0..j { edges[i] < edges[j] }
  }
}

// Adds silence to the columns from `first`, which has `from`, and returns the one that has `to`.
inline fn add_silence(
  edges: [Int],
  size: Size,
  first: Size,
  from: Int,
  to: Int,
  edit outline: Outline,
) -> Size {
  proved require are_padded(edges, size),
    is_under(edges, size, first, from),
    from < to <= edges[size]
  claim is_under(edges, size, result, to) and outline.numbers.size == old outline.numbers.size
  claim every k in 0..min(2 * size, outline.numbers.size) {
    outline.peak(k)
      == if max(edges[k / 2], from) < min(edges[k / 2 + 1], to) {
        min((old outline).peak(k), silence.peak(k % 2))
      } else {
        (old outline).peak(k)
      }
  }

  var column = first
  while edges[column] < to {
    outline.widen(column, silence)
    column += 1
  }

  column - Int(edges[column] > to)
}

// Returns the pass of a clip that's playing at a position, and where it ends.
inline fn pass_at(clip: Clip, position: Int) -> (Pass, Int) {
  require clip.edits.span.from <= position < clip.edits.span.to
  claim position < result.1 and is_pass_of(clip, result.0, position, result.1)

  Clip { source, edits } = clip
  start = position - edits.offset_at(position)
  is_reversed = edits.direction is :reversed
  origin = if is_reversed { edits.kept.to + start } else { edits.kept.from - start }
  pass = Pass { source, origin, is_reversed, scale: scale_of(edits.gain) }
  (pass, min(start + edits.pass_size(), edits.span.to))
}
