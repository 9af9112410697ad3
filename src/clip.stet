// A part of a source, which is trimmed, and may be repeated, reversed and amplified.
import ./gain { Gain, amplified }
import ./source { Source }

pub const max_position = 1 << 40  // That's over two months at 192 kHz.

// A place on a track, counted in samples.
pub type Position = Int where 0 <= it <= max_position

// The samples of a track from `from` up to `to`, which isn't included.
pub data Span { from: Position, to: Position } where from < to

pub type Direction = forward | reversed

// A clip keeps the part `kept` of its source, and plays it over and over until `span` is filled.
pub data Edits { span: Span, kept: Span, direction: Direction, gain: Gain }

pub fn Edits.pass_size(self) -> Int { @kept.to - @kept.from }

// How far into its pass a position on the track is. Few clips repeat, so this seldom divides.
pub fn Edits.offset_at(self, position: Int) -> Int {
  require @span.from <= position
  claim result == (position - @span.from) % @pass_size()

  played = position - @span.from
  if played < @pass_size() { played } else { played % @pass_size() }
}

// Where in the source the sample is that plays this far into a pass.
pub fn Edits.index_at(self, offset: Int) -> Int {
  if @direction is :forward { @kept.from + offset } else { @kept.to - 1 - offset }
}

// `source` is a place in the track's list of sources.
pub data Clip { source: Size, edits: Edits }

// The edited sample at a position on the track.
pub spec fn Edits.sample_at(self, source: Source, position: Int) -> Int {
  offset = (position - @span.from) % @pass_size()
  index = match @direction {
    :forward => @kept.from + offset
    :reversed => @kept.to - 1 - offset
  }

  amplified(source.sample_at(index), @gain)
}

// **What's trimmed out is never heard.** A clip plays only samples from the part that it keeps.
pub proof fn only_kept_sound_is_played(edits: Edits, source: Source, position: Int) {
  require edits.span.from <= position
  claim any index in edits.kept.from..edits.kept.to {
    edits.sample_at(source, position) == amplified(source.sample_at(index), edits.gain)
  }
}
