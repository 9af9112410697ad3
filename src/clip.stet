// A part of a source, which is trimmed, and may be repeated, reversed and amplified.
import ./extent { Extent }
import ./gain { Gain, amplified, amplify_extent }
import ./refusal { Refusal }
import ./source { Source }

pub const max_position = 1 << 40  // That's over two months at 192 kHz.

// A place on a track, counted in samples.
pub type Position = Int where 0 <= it <= max_position

// The samples of a track from `from` up to `to`, which isn't included.
pub data Span { from: Position, to: Position } where from < to

pub type Direction = forward | reversed

// A clip keeps the part `kept` of its source, and plays it over and over until `span` is filled.
pub data Edits { span: Span, kept: Span, direction: Direction, gain: Gain }

pub type Clip {
  pub readonly source: Frozen<Source>,
  pub readonly edits: Edits,
  whole_pass: Extent,  // Any stretch that's as long as a pass has this extent.
}
  claim @edits.kept.to <= @source.size()
  claim is_pass_extent(@whole_pass, @source.value, @edits, 0, @edits.pass_size())

pub fn Clip.new(take source: Frozen<Source>, edits: Edits) -> Clip fails Refusal {
  claim succeeds == (edits.kept.to <= (old source).size())
  claim if succeeds { result.edits == edits and result.source == old source }

  if edits.kept.to > source.size() { fail :outside_source }
  whole_pass = pass_extent(source.value, edits, 0, edits.pass_size())
  Clip { source, edits, whole_pass }
}

fn Edits.pass_size(self) -> Int { @kept.to - @kept.from }

// The edited sample at a position on the track.
pub spec fn Clip.sample_at(self, position: Int) -> Int {
  pass_sample(@source.value, @edits, (position - @edits.span.from) % @edits.pass_size())
}

// **What's trimmed out is never heard.** A clip plays only samples from the part that it keeps.
pub proof fn only_kept_sound_is_played(clip: Clip, position: Int) {
  require clip.edits.span.from <= position
  claim any index in clip.edits.kept.from..clip.edits.kept.to {
    clip.sample_at(position) == amplified(clip.source.sample_at(index), clip.edits.gain)
  }
}

spec fn pass_sample(source: Source, edits: Edits, offset: Int) -> Int {
  index = match edits.direction {
    :forward => edits.kept.from + offset
    :reversed => edits.kept.to - 1 - offset
  }

  amplified(source.sample_at(index), edits.gain)
}

pub spec fn Clip.has_extent(self, extent: Extent, from: Int, to: Int) -> Bool {
  (every position in from..to { extent.low <= @sample_at(position) <= extent.high })
    and (any position in from..to { @sample_at(position) == extent.low })
    and (any position in from..to { @sample_at(position) == extent.high })
}

spec fn is_pass_extent(extent: Extent, source: Source, edits: Edits, from: Int, to: Int) -> Bool {
  (every offset in from..to {
    extent.low <= pass_sample(source, edits, offset) <= extent.high
  })
    and (any offset in from..to { pass_sample(source, edits, offset) == extent.low })
    and (any offset in from..to { pass_sample(source, edits, offset) == extent.high })
}

// Measures the clip between two positions on the track.
pub fn Clip.extent(self, from: Int, to: Int) -> Extent {
  require @edits.span.from <= from < to <= @edits.span.to
  claim @has_extent(result, from, to)

  size = @edits.pass_size()
  start = (from - @edits.span.from) % size
  end = start + (to - from)
  extent = if to - from >= size {
    @whole_pass
  } else if end <= size {
    pass_extent(@source.value, @edits, start, end)
  } else {
    // The stretch has the end of one pass and the start of the next.
    tail = pass_extent(@source.value, @edits, start, size)
    tail.union(pass_extent(@source.value, @edits, 0, end - size))
  }

  prove every offset in 0..size {
    @sample_at(next_playing(@edits, from, offset)) == pass_sample(@source.value, @edits, offset)
  }

  extent
}

// The first position at or after `from` that plays this offset of a pass.
spec fn next_playing(edits: Edits, from: Int, offset: Int) -> Int {
  require edits.span.from <= from, 0 <= offset < edits.pass_size()
  claim (result - edits.span.from) % edits.pass_size() == offset

  start = (from - edits.span.from) % edits.pass_size()
  from + offset - start + if offset < start { edits.pass_size() } else { 0 }
}

// Measures between two offsets in one pass through the part that's kept.
fn pass_extent(source: Source, edits: Edits, from: Int, to: Int) -> Extent {
  require 0 <= from < to <= edits.pass_size(), edits.kept.to <= source.size()
  claim is_pass_extent(result, source, edits, from, to)

  raw = match edits.direction {
    :forward => source.extent(edits.kept.from + from, edits.kept.from + to)
    :reversed => source.extent(edits.kept.to - to, edits.kept.to - from)
  }

  prove every index in edits.kept.from..edits.kept.to {
    pass_sample(
      source,
      edits,
      if edits.direction is :forward { index - edits.kept.from } else { edits.kept.to - 1 - index },
    ) == amplified(source.sample_at(index), edits.gain)
  }

  amplify_extent(raw, edits.gain)
}
