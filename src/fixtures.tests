// The small clips, tracks and calls that tests are built from.
import ./calls { Calls }
import ./clip { Clip, Direction, Edits, Span }
import ./fade { Fade, no_fade }
import ./gain { Gain }
import ./mix { Mix }
import ./model
import ./picture { Picture }
import ./track { Track }

// A clip of a mix's first source. Unless more is kept, it holds that source's first sample.
pub fn clip_at(
  from: Int,
  to: Int,
  kept: Span = Span { from: 0, to: 1 },
  direction: Direction = :forward,
  gain: Gain = 1,
  fade_in: Fade = no_fade,
  fade_out: Fade = no_fade,
) -> Clip {
  edits = Edits { span: Span { from, to }, kept, direction, gain, fade_in, fade_out }
  Clip { source: 0, edits }
}

// A mix whose only source has these samples.
pub fn mix_of(samples: [i32], clips: [Clip]) -> Mix { Mix([model.source_of(samples)], clips) }

pub fn track_of(samples: [i32], clips: [Clip]) -> Frozen<Track> {
  Frozen.of(Track(mix_of(samples, clips)))
}

pub fn silent_track() -> Frozen<Track> { Frozen.of(Track(Mix([], []))) }

// Starts a draw under the next id.
pub fn start_draw(
  edit calls: Calls,
  track: Frozen<Track>,
  span: Span = Span { from: 0, to: 8 },
  columns: Int = 1,
  name: Str = "drums",
) {
  expect calls.admit(calls.latest_id + 1)
  calls.start(name, track, :rough(Picture { span, columns }))
}
