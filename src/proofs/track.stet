// Why a walk along a track's clips draws and searches just its edited samples.
part of track

// ## A track's peaks

pub proof fn extent_has_extremes(track: Track, extent: Extent, from: Int, to: Int) {
  require track.has_extent(extent, from, to)
  claim extent.low == track.extreme(0, from, to) and extent.high == track.extreme(1, from, to)

  peak_is_least(track.mix, 0, from, to)
}

pub proof fn extremes_are_samples(track: Track, from: Int, to: Int) {
  require from < to

  spec (low, high) = (track.extreme(0, from, to), track.extreme(1, from, to))
  claim every position in from..to { low <= track.sample_at(position) <= high }
  claim any position in from..to { track.sample_at(position) == low }
  claim any position in from..to { track.sample_at(position) == high }

  peak_is_least(track.mix, 0, from, to)
}

pub proof fn same_sound_has_same_extremes(a: Track, b: Track, side: Int, from: Int, to: Int) {
  require a.keeps_same_sound(b)
  decreases to - from
  claim a.extreme(side, from, to) == b.extreme(side, from, to)

  if from < to { same_sound_has_same_extremes(a, b, side, from, to - 1) }
}

// ## Clips and gaps

proof fn gap_is_silent(track: Track, index: Int, from: Int, to: Int) {
  require track.mix.is_next_clip(index, from)
  require index == track.mix.clips.size or to <= track.mix.clips[index].edits.span.from
  claim every position in from..to { track.sample_at(position) == 0 }

  claim if from < to { track.sample_at(from) == 0 }
}

// The sample that plays this far into a pass.
proof fn sample_in_pass(track: Track, index: Int, position: Int, offset: Int) {
  require 0 <= index < track.mix.clips.size

  spec edits = track.mix.clips[index].edits

  require edits.body_from() <= position < edits.body_to(),
    offset == (position - edits.span.from) % edits.pass_size()

  claim 0 <= offset < edits.pass_size()
  claim track.sample_at(position) == amplified(
    track.mix.sources[track.mix.clips[index].source].sample_at(edits.index_at(offset)),
    edits.gain,
  )

  two_clips_are_enough(track.mix, index, position)
}

proof fn offsets_count_up(played: Int, more: Int, size: Int) {
  require 0 <= played, 0 <= more < size
  claim (played + more) % size
    == if played % size + more < size { played % size + more } else { played % size + more - size }
}

// Whether a pass is the one of a clip that plays from `from` up to `to`.
spec fn is_pass_of(clip: Clip, pass: Pass, from: Int, to: Int) -> Bool {
  edits = clip.edits
  offset = (from - edits.span.from) % edits.pass_size()
  edits.body_from() <= from
    and to <= edits.body_to()
    and 0 <= offset
    and offset + to - from <= edits.pass_size()
    and pass.source == clip.source
    and pass.scale == scale_of(edits.gain)
    and pass.is_reversed == (edits.direction is :reversed)
    and pass.origin
      == if pass.is_reversed {
        edits.kept.to + from - offset
      } else {
        edits.kept.from - from + offset
      }
}

proof fn pass_has_peak(
  track: Track,
  index: Int,
  pass: Pass,
  pass_from: Int,
  pass_to: Int,
  side: Int,
  from: Int,
  to: Int,
) {
  require 0 <= index < track.mix.clips.size,
    0 <= side <= 1,
    is_pass_of(track.mix.clips[index], pass, pass_from, pass_to)
  require pass_from <= from < to <= pass_to

  spec source = track.mix.sources[pass.source].value
  claim track.mix.peak(side, from, to) == pass.peak(source, side, from, to)

  edits = track.mix.clips[index].edits
  (start, played) = (pass.start(from, to), pass_from - edits.span.from)
  prove every position in from..to {
    track.sample_at(position)
      == amplified(source.sample_at(pass.start(position, position + 1)), edits.gain)
  } by {
    offsets_count_up(played, position - pass_from, edits.pass_size())
    sample_in_pass(track, index, position, (position - edits.span.from) % edits.pass_size())
  }

  peak_is_least(track.mix, side, from, to)
  scaled_peak_is_least(source, edits.gain, side, start, start + to - from)
  prove every i in start..start + to - from {
    track.mix.peak(side, from, to) <= on_side(side, amplified(source.sample_at(i), edits.gain))
  } by {
    position = if pass.is_reversed { pass.origin - 1 - i } else { i - pass.origin }
    prove track.sample_at(position) == amplified(source.sample_at(i), edits.gain)
  }
}

// Any stretch of a clip that's as long as a pass plays all that the clip keeps.
proof fn long_stretch_has_peak(track: Track, index: Int, side: Int, from: Int, to: Int) {
  require 0 <= index < track.mix.clips.size, 0 <= side <= 1

  spec edits = track.mix.clips[index].edits

  require edits.body_from() <= from, from + edits.pass_size() <= to <= edits.body_to()

  claim track.mix.peak(side, from, to) == track.whole_passes[index].peak(side)

  (source, size) = (track.mix.sources[track.mix.clips[index].source].value, edits.pass_size())
  peak_is_least(track.mix, side, from, to)
  scaled_peak_is_least(source, edits.gain, side, edits.kept.from, edits.kept.to)

  prove every i in edits.kept.from..edits.kept.to {
    track.mix.peak(side, from, to) <= on_side(side, amplified(source.sample_at(i), edits.gain))
  } by {
    offset = if edits.direction is :forward { i - edits.kept.from } else { edits.kept.to - 1 - i }
    first = (from - edits.span.from) % size
    more = if offset >= first { offset - first } else { offset + size - first }
    sample_in_pass(track, index, from + more, offset)
  }

  prove every position in from..to {
    track.whole_passes[index].peak(side) <= on_side(side, track.sample_at(position))
  } by {
    whole_pass_covers(track, index, position)
  }
}

proof fn whole_pass_covers(track: Track, index: Int, position: Int) {
  require 0 <= index < track.mix.clips.size

  spec edits = track.mix.clips[index].edits

  require edits.body_from() <= position < edits.body_to()

  claim track.whole_passes[index].low <= track.sample_at(position) <= track.whole_passes[index].high

  source = track.mix.sources[track.mix.clips[index].source].value
  sample_in_pass(track, index, position, (position - edits.span.from) % edits.pass_size())
  scaled_peak_is_least(source, edits.gain, 0, edits.kept.from, edits.kept.to)
  scaled_peak_is_least(source, edits.gain, 1, edits.kept.from, edits.kept.to)
}

// ## Searching

// A search of the source, with the limits before amplifying, is a search of `size` edited samples.
proof fn pass_is_searched(
  track: Track,
  index: Int,
  allowed: Extent,
  limits: Extent,
  from: Int,
  size: Int,
  found: Int?,
) {
  require 0 <= index < track.mix.clips.size

  spec edits = track.mix.clips[index].edits
  spec source = track.mix.sources[track.mix.clips[index].source].value
  spec offset = (from - edits.span.from) % edits.pass_size()

  require edits.body_from() <= from < from + size <= edits.body_to(),
    0 <= offset,
    offset + size <= edits.pass_size()

  spec (first, last) = (edits.index_at(offset), edits.index_at(offset + size - 1))

  require limits == unamplified_limits(allowed, edits.gain)
  require is_first_outside(
    found,
    source,
    limits,
    edits.direction,
    min(first, last),
    max(first, last) + 1,
  )

  claim track.mix.is_first_outside(
    found.map(at => from + (at - first).abs()),
    allowed,
    from,
    from + size,
  )

  prove every position in from..from + size {
    (allowed.low <= track.sample_at(position) <= allowed.high)
      == (limits.low <= source.sample_at(edits.index_at(offset + position - from)) <= limits.high)
  } by {
    sample_in_pass(track, index, position, offset + position - from)
  }
}

proof fn one_pass_is_enough(track: Track, index: Int, allowed: Extent, from: Int, to: Int) {
  require 0 <= index < track.mix.clips.size

  spec edits = track.mix.clips[index].edits
  spec end = from + edits.pass_size()

  require edits.body_from() <= from,
    end <= to <= edits.body_to(),
    track.mix.stays_within(allowed, from, end)

  claim track.mix.stays_within(allowed, from, to)

  long_stretch_has_peak(track, index, 0, from, end)
  long_stretch_has_peak(track, index, 1, from, end)
  peak_is_least(track.mix, 0, from, end)
  peak_is_least(track.mix, 1, from, end)
  prove every position in from..to { allowed.low <= track.sample_at(position) <= allowed.high } by {
    whole_pass_covers(track, index, position)
  }
}

// ## Drawing

// Whether these are the edges of `size` columns, and then padding.
spec fn are_padded(edges: [Int], size: Int) -> Bool {
  1 <= size
    and edges.size == size + 1 + lanes
    and 0 <= edges[0]
    and edges[size] <= max_position
    and are_rising(edges, max_position)
    and edges[size + 1] == Int.max_value()
}

spec fn is_under(edges: [Int], size: Int, column: Int, position: Int) -> Bool {
  0 <= column <= size
    and size + 1 < edges.size
    and edges[column] <= position < edges[column + 1]
    and edges[0] <= position <= edges[size]
}

// Whether the outline and the waiting pieces have just the samples before `position`.
spec fn Track.is_drawn(
  self,
  edges: [Int],
  size: Int,
  position: Int,
  outline: Outline,
  pieces: Pieces,
) -> Bool {
  opaque

  claim if result {
    0 <= size < edges.size and outline.numbers.size >= 2 * size and pieces.are_in(@mix.sources)
  }

  0 <= size < edges.size
    and outline.numbers.size >= 2 * size
    and pieces.are_in(@mix.sources)
    and every k in 0..2 * size {
      min(outline.peak(k), pieces.peak(@mix.sources, k))
        == @mix.peak(k % 2, edges[k / 2], min(edges[k / 2 + 1], position))
    }
}

// Adding the samples from `from` up to `to` carries a drawing on.
proof fn more_is_drawn(
  track: Track,
  edges: [Int],
  size: Int,
  from: Int,
  to: Int,
  before: Outline,
  waiting: Pieces,
  outline: Outline,
  pieces: Pieces,
) {
  require track.is_drawn(edges, size, from, before, waiting), from <= to
  require outline.numbers.size == before.numbers.size, pieces.are_in(track.mix.sources)
  require every k in 0..2 * size {
    min(outline.peak(k), pieces.peak(track.mix.sources, k)) == min(
      min(before.peak(k), waiting.peak(track.mix.sources, k)),
      track.mix.peak(k % 2, max(edges[k / 2], from), min(edges[k / 2 + 1], to)),
    )
  }

  claim track.is_drawn(edges, size, to, outline, pieces)

  prove every k in 0..2 * size {
    min(outline.peak(k), pieces.peak(track.mix.sources, k))
      == track.mix.peak(k % 2, edges[k / 2], min(edges[k / 2 + 1], to))
  } by {
    if edges[k / 2] <= from <= edges[k / 2 + 1] {
      peak_splits(track.mix, k % 2, edges[k / 2], from, min(edges[k / 2 + 1], to))
    }
  }
}

proof fn gap_is_drawn(
  track: Track,
  edges: [Int],
  size: Int,
  index: Int,
  from: Int,
  to: Int,
  before: Outline,
  outline: Outline,
  pieces: Pieces,
) {
  require track.is_drawn(edges, size, from, before, pieces),
    track.mix.is_next_clip(index, from),
    from < to
  require index == track.mix.clips.size or to <= track.mix.clips[index].edits.span.from
  require outline.numbers.size == before.numbers.size
  require every k in 0..2 * size {
    outline.peak(k)
      == if max(edges[k / 2], from) < min(edges[k / 2 + 1], to) {
        min(before.peak(k), silence.peak(k % 2))
      } else {
        before.peak(k)
      }
  }

  claim track.is_drawn(edges, size, to, outline, pieces)

  gap_is_silent(track, index, from, to)

  more_is_drawn(track, edges, size, from, to, before, pieces, outline, pieces)
}

proof fn slope_is_drawn(
  track: Track,
  edges: [Int],
  size: Int,
  column: Int,
  from: Int,
  to: Int,
  extent: Extent,
  before: Outline,
  outline: Outline,
  pieces: Pieces,
) {
  require are_padded(edges, size),
    is_under(edges, size, column, from),
    from < to <= edges[column + 1]
  require track.is_drawn(edges, size, from, before, pieces), track.mix.has_peaks(extent, from, to)
  require outline.numbers.size == before.numbers.size
  require every k in 0..outline.numbers.size {
    outline.peak(k)
      == if k / 2 == column { min(before.peak(k), extent.peak(k % 2)) } else { before.peak(k) }
  }

  claim track.is_drawn(edges, size, to, outline, pieces)

  more_is_drawn(track, edges, size, from, to, before, pieces, outline, pieces)
}

proof fn whole_pass_is_drawn(
  track: Track,
  edges: [Int],
  size: Int,
  index: Int,
  column: Int,
  from: Int,
  to: Int,
  before: Outline,
  outline: Outline,
  pieces: Pieces,
) {
  require are_padded(edges, size), is_under(edges, size, column, from), to <= edges[column + 1]
  require track.is_drawn(edges, size, from, before, pieces), 0 <= index < track.mix.clips.size

  spec edits = track.mix.clips[index].edits

  require edits.body_from() <= from, from + edits.pass_size() <= to <= edits.body_to()
  require outline.numbers.size == before.numbers.size
  require every k in 0..outline.numbers.size {
    outline.peak(k)
      == if k / 2 == column {
        min(before.peak(k), track.whole_passes[index].peak(k % 2))
      } else {
        before.peak(k)
      }
  }

  claim track.is_drawn(edges, size, to, outline, pieces)

  long_stretch_has_peak(track, index, 0, from, to)
  long_stretch_has_peak(track, index, 1, from, to)
  more_is_drawn(track, edges, size, from, to, before, pieces, outline, pieces)
}

proof fn pass_is_drawn(
  track: Track,
  edges: [Int],
  size: Int,
  index: Int,
  pass: Pass,
  from: Int,
  to: Int,
  pass_end: Int,
  outline: Outline,
  waiting: Pieces,
  pieces: Pieces,
) {
  require track.is_drawn(edges, size, from, outline, waiting), 0 <= index < track.mix.clips.size
  require is_pass_of(track.mix.clips[index], pass, from, pass_end),
    from < to <= pass_end,
    pieces.are_in(track.mix.sources)

  spec source = track.mix.sources[pass.source].value

  require every k in 0..2 * (edges.size - 1) {
    pieces.peak(track.mix.sources, k) == min(
      waiting.peak(track.mix.sources, k),
      pass.peak(source, k % 2, max(edges[k / 2], from), min(edges[k / 2 + 1], to)),
    )
  }

  claim track.is_drawn(edges, size, to, outline, pieces)

  prove every k in 0..2 * size {
    track.mix.peak(k % 2, max(edges[k / 2], from), min(edges[k / 2 + 1], to))
      == pass.peak(source, k % 2, max(edges[k / 2], from), min(edges[k / 2 + 1], to))
  } by {
    if max(edges[k / 2], from) < min(edges[k / 2 + 1], to) {
      pass_has_peak(
        track,
        index,
        pass,
        from,
        pass_end,
        k % 2,
        max(edges[k / 2], from),
        min(edges[k / 2 + 1], to),
      )
    }
  }

  more_is_drawn(track, edges, size, from, to, outline, waiting, outline, pieces)
}

proof fn all_is_drawn(track: Track, edges: [Int], size: Int, outline: Outline, pieces: Pieces) {
  require are_padded(edges, size),
    track.is_drawn(edges, size, edges[size], outline, pieces),
    pieces.is_empty()
  claim every c in 0..size { track.has_extent(outline.at(c), edges[c], edges[c + 1]) } by {
    peak_is_least(track.mix, 0, edges[c], edges[c + 1])
    peak_is_least(track.mix, 1, edges[c], edges[c + 1])
  }
}
