// A list of clips, with silence between them.
import ./clip { Clip, Edits }
import ./extent { Extent, Outline, silence }
import ./gain { amplify_extent, scale_of, unamplified_limits }
import ./pieces { Pass, Pieces, lanes }
import ./refusal { Refusal }
import ./search { find_outside }
import ./source { Source }

pub type Track {
  pub readonly sources: List<Frozen<Source>>,
  pub readonly clips: List<Clip>,
  clip_ends: List<Int>,  // A search of these reads far less memory than one of the clips.
  // Any stretch of a clip that's as long as a pass has this.
  pub readonly whole_passes: List<Extent>,
}
  claim every j in 0..@clips.size {
    every i in 0..j { @clips[i].edits.span.to <= @clips[j].edits.span.from }
  }
  claim every clip in @clips {
    clip.source < @sources.size and clip.edits.kept.to <= @sources[clip.source].size
  }
  claim @clip_ends.size == @clips.size
    and every i, clip in @clips { @clip_ends[i] == clip.edits.span.to }
  tested claim @whole_passes.size == @clips.size and every i, clip in @clips {
    clip.source < @sources.size
      and clip.edits.is_pass_extent(@sources[clip.source].value, @whole_passes[i])
  }

// The clips may come in any order.
pub fn Track.new(take sources: List<Frozen<Source>>, take clips: List<Clip>) -> Track
    fails Refusal {
  require every clip in clips { clip.source < sources.size }
  claim if succeeds { is_permutation(result.clips, old clips) }

  if clips.any(clip => clip.edits.kept.to > sources[clip.source].size) { fail :outside_source }
  var sorted = clips
  sorted.sort_by(clip => clip.edits.span.from)
  for i in 1..sorted.size {
    if sorted[i].edits.span.from < sorted[i - 1].edits.span.to { fail :clips_overlap }
  }

  whole_passes = measure_passes(sources, sorted)
  Track {
    sources,
    clip_ends: sorted.map(clip => Int(clip.edits.span.to)),
    clips: sorted,
    whole_passes,
  }
}

fn measure_passes(sources: [Frozen<Source>], clips: [Clip]) -> List<Extent> {
  var outline = Outline.empty(clips.size + lanes), pieces = Pieces(min(clips.size, 512))
  for i, Clip { source, edits } in clips {
    if not pieces.has_room_for(source) { pieces.flush(sources, edit outline) }
    pieces.add_one(source, edits.kept.from, edits.kept.to, scale_of(edits.gain), i)
  }

  pieces.flush(sources, edit outline)
  outline.numbers.truncate(2 * clips.size)
  outline.list()
}

// The edited sample at a position. Every claim about an outline or an overload is in terms of this.
pub spec fn Track.sample_at(self, position: Int) -> Int {
  index =
    @clips.find_where(clip => clip.edits.span.from <= position < clip.edits.span.to) else return 0
  source = @sources.get(@clips[index].source) else return 0
  @clips[index].edits.sample_at(source.value, position)
}

// Whether `extent` has exactly the lowest and the highest edited sample in a stretch.
pub spec fn Track.has_extent(self, extent: Extent, from: Int, to: Int) -> Bool {
  (every position in from..to { extent.low <= @sample_at(position) <= extent.high })
    and (any position in from..to { @sample_at(position) == extent.low })
    and (any position in from..to { @sample_at(position) == extent.high })
}

pub fn Track.extent(self, from: Int, to: Int) -> Extent {
  require from < to
  tested claim @has_extent(result, from, to)

  if to - from > 1 { return @outline([from, to]).at(0) }
  Clip { source, edits } = @clips.get(@next_clip(from)) else return silence
  if from < edits.span.from { return silence }
  sample = @sources[source].sample(edits.index_at(edits.offset_at(from)))
  amplify_extent(sample, sample, scale_of(edits.gain))
}

// The index of the first clip that ends after a position.
fn Track.next_clip(self, position: Int) -> Size { @clip_ends.partition_point(to => to <= position) }

// Returns the first position in a stretch whose edited sample isn't allowed.
pub fn Track.first_outside(self, allowed: Extent, from: Int, to: Int) -> Int? {
  var position = from
  for index in @next_clip(from)..@clips.size {
    Clip { source, edits } = @clips[index]
    if edits.span.from >= to { break }
    if position < edits.span.from and not allowed.covers(silence) { return position }
    if not allowed.covers(@whole_passes[index]) {
      (start, end) = (max(position, edits.span.from), min(to, edits.span.to))
      found = first_in_clip(@sources[source].value, edits, allowed, start, end)
      if found is not none { return found }
    }

    position = edits.span.to
  }

  if position < to and not allowed.covers(silence) { position } else { none }
}

// After one pass's length there's nothing new, so this looks at two parts of passes at most.
fn first_in_clip(source: Source, edits: Edits, allowed: Extent, from: Int, to: Int) -> Int? {
  limits = unamplified_limits(allowed, edits.gain)
  end = min(to, from + edits.pass_size())
  var position = from
  while position < end {
    offset = edits.offset_at(position)
    size = min(edits.pass_size() - offset, end - position)
    (first, last) = (edits.index_at(offset), edits.index_at(offset + size - 1))
    found = find_outside(source, limits, edits.direction, min(first, last), max(first, last) + 1)
    if found is some(index) { return position + (index - first).abs() }
    position += size
  }

  none
}

// Measures the column between each edge and the next. The edges have to rise.
pub simd fn Track.outline(self, take edges: List<Int>) -> Outline {
  require edges.size >= 2

  (size, end) = (edges.size - 1, edges[edges.size - 1])
  edges.grow_by(lanes, Int.max_value())
  var outline = Outline.empty(size + lanes), pieces = Pieces(min(size + size / 8, 1536))

  // Each time around, `column` has `position`, and `index` is the first clip that ends after it.
  var position = edges[0], column: Size = 0
  var index = @next_clip(position)
  while position < end {
    @clips.prefetch(index + 8)
    @whole_passes.prefetch(index + 16)
    gap_end = if index < @clips.size { min(@clips[index].edits.span.from, end) } else { end }
    if position < gap_end {
      while edges[column] < gap_end {
        outline.widen(column, silence)
        column += 1
      }

      column -= Int(edges[column] > gap_end)
      position = gap_end
      continue
    }

    Clip { source, edits } = @clips[index]
    column_end = min(edges[column + 1], edits.span.to)
    if column_end - position >= edits.pass_size() {
      outline.widen(column, @whole_passes[index])
      column += Int(column_end == edges[column + 1])
      position = column_end
    } else {
      pass_start = position - edits.offset_at(position)
      pass_end = min(min(pass_start + edits.pass_size(), edits.span.to), end)
      is_reversed = edits.direction is :reversed
      origin = if is_reversed { edits.kept.to + pass_start } else { edits.kept.from - pass_start }
      pass = Pass { source, origin, is_reversed, scale: scale_of(edits.gain) }
      if not pieces.has_room_for(source) { pieces.flush(@sources, edit outline) }
      (column, position) = pieces.add_pass(pass, position, pass_end, edges, column)
    }

    index += Int(position == edits.span.to)
  }

  pieces.flush(@sources, edit outline)
  outline.numbers.truncate(2 * size)
  outline
}
