// A part of a source, which is trimmed, and may be repeated, reversed, amplified and faded.
import ./fade { Fade, faded, no_fade }
import ./gain { Gain, amplified }
import ./source { Source }

pub const max_position = 1 << 40  // That's over two months at 192 kHz.

// A place on a track, counted in samples.
pub type Position = Int where 0 <= it <= max_position

// The samples of a track from `from` up to `to`, which isn't included.
pub data Span { from: Position, to: Position } where from < to

pub type Direction = forward | reversed

// A clip keeps the part `kept` of its source, and plays it over and over until `span` is filled.
pub data Edits {
  span: Span,
  kept: Span,
  direction: Direction,
  gain: Gain,
  fade_in: Fade = no_fade,
  fade_out: Fade = no_fade,
} where fades_fit(span, fade_in, fade_out)

pub fn fades_fit(span: Span, fade_in: Fade, fade_out: Fade) -> Bool {
  Int(fade_in.length) + fade_out.length <= span.to - span.from
}

// A clip's body is what lies between its fades. It may be empty.
pub fn Edits.body_from(self) -> Int { @span.from + @fade_in.length }

pub fn Edits.body_to(self) -> Int { @span.to - @fade_out.length }

pub inline fn Edits.is_fading(self, position: Int) -> Bool {
  position < @body_from() or position >= @body_to()
}

pub fn Edits.faded_size(self) -> Size { Int(@fade_in.length) + @fade_out.length }

pub fn Edits.pass_size(self) -> Int { @kept.to - @kept.from }

// How far into its pass a position on the track is. Few clips repeat, so this seldom divides.
pub fn Edits.offset_at(self, position: Int) -> Int {
  require @span.from <= position
  claim result == (position - @span.from) % @pass_size()

  played = position - @span.from
  if played < @pass_size() { played } else { played % @pass_size() }
}

// Where in the source the sample is that plays this far into a pass.
pub fn Edits.index_at(self, offset: Int) -> Int {
  if @direction is :forward { @kept.from + offset } else { @kept.to - 1 - offset }
}

// `source` is a place in the track's list of sources.
pub data Clip { source: Size, edits: Edits }

// What a clip plays at a position on the track.
pub spec fn Edits.sample_at(self, source: Source, position: Int) -> Int {
  offset = (position - @span.from) % @pass_size()
  index = match @direction {
    :forward => @kept.from + offset
    :reversed => @kept.to - 1 - offset
  }

  @faded_at(position, amplified(source.sample_at(index), @gain))
}

// What the fades make of an amplified sample. Each numbers its positions from the clip's edge.
pub spec fn Edits.faded_at(self, position: Int, sample: Int) -> Int {
  opaque

  claim if @body_from() <= position < @body_to() { result == sample }

  // A fade never makes a sample louder, or turns it over.
  claim min(sample, 0) <= result <= max(sample, 0)

  (from_start, from_end) = (position - @span.from + 1, @span.to - position)
  if 1 <= from_start <= @fade_in.length {
    faded(sample, @fade_in.level(from_start))
  } else if 1 <= from_end <= @fade_out.length {
    faded(sample, @fade_out.level(from_end))
  } else {
    sample
  }
}

// **What's trimmed out is never heard.** A clip plays only samples from the part that it keeps.
pub proof fn only_kept_sound_is_played(edits: Edits, source: Source, position: Int) {
  require edits.span.from <= position
  claim any index in edits.kept.from..edits.kept.to {
    edits.sample_at(source, position)
      == edits.faded_at(position, amplified(source.sample_at(index), edits.gain))
  }
}
