// A track's clips, in order, with silence between them and sums where they cross. This defines the
// sound that it plays.
part proofs/mix

import ./clip { Clip, Edits }
import ./extent { Extent, no_peak }
import ./refusal { Refusal }
import ./source { Source }
import ./summary { on_side }

const max_faded_size = 1 << 26

pub type Mix { pub readonly sources: List<Frozen<Source>>, pub readonly clips: List<Clip> }
  claim every j in 0..@clips.size {
    every i in 0..j { precedes(@clips[i].edits, @clips[j].edits) }
  }
  claim are_inside(@clips, @sources)

pub spec fn are_inside(clips: [Clip], sources: [Frozen<Source>]) -> Bool {
  every clip in clips {
    clip.source < sources.size and clip.edits.kept.to <= sources[clip.source].size
  }
}

// Whether any two of these clips that overlap make a crossfade.
spec fn may_be_mixed(clips: [Clip]) -> Bool {
  every j in 0..clips.size {
    every i in 0..j { may_meet(clips[i].edits, clips[j].edits) }
  }
}

spec fn may_meet(a: Edits, b: Edits) -> Bool {
  if a.span.from < b.span.to and b.span.from < a.span.to {
    is_crossfade(a, b) or is_crossfade(b, a)
  }
}

// The first both starts and ends before the second does, and every position that they share is in
// its fade-out and in the second's fade-in.
spec fn is_crossfade(first: Edits, second: Edits) -> Bool {
  first.span.from < second.span.from
    and first.span.to < second.span.to
    and every position in second.span.from..first.span.to {
      first.span.to - position <= first.fade_out.length
        and position - second.span.from < second.fade_in.length
    }
}

// Whether one clip ends before another starts, or crossfades into it. If each clip does so with the
// next, it does with all that follow, so only neighbors can overlap.
pub fn precedes(first: Edits, second: Edits) -> Bool {
  first.span.from < second.span.from
    and first.span.to < second.span.to
    and first.body_to() <= second.span.from
    and first.span.to <= second.body_from()
}

// The clips may come in any order.
pub fn Mix.new(take sources: List<Frozen<Source>>, take clips: List<Clip>) -> Mix fails Refusal {
  require every clip in clips { clip.source < sources.size }

  // **A track is what was supplied.** Each clip keeps its edits and its source.
  claim if succeeds {
    is_permutation(result.clips, old clips) and result.sources == old sources
  }

  // **Just the valid tracks are accepted.**
  claim if not are_inside(old clips, old sources) {
    fails :outside_source
  } else if not may_be_mixed(old clips) {
    fails :clips_overlap
  } else if (old clips).sum(clip => Int(clip.edits.fade_in.length) + clip.edits.fade_out.length)
      > 67_108_864 {
    fails :fades_too_long
  } else {
    succeeds
  }

  if clips.any(clip => clip.edits.kept.to > sources[clip.source].size) { fail :outside_source }
  faded_size = clips.sum(clip => clip.edits.faded_size())
  var sorted = clips
  sorted.sort_by(clip => clip.edits.span.from)
  for i in 1..sorted.size {
    if not precedes(sorted[i - 1].edits, sorted[i].edits) { fail :clips_overlap }
  }

  if faded_size > max_faded_size { fail :fades_too_long }
  Mix { sources, clips: sorted }
}

// The edited sample at a position, which is the sum of what the clips play there.
pub spec fn Mix.sample_at(self, position: Int) -> Int {
  opaque

  @clips.sum(clip => @share_of(clip, position))
}

pub spec fn Mix.share_of(self, clip: Clip, position: Int) -> Int {
  claim -1 << 43 <= result <= 1 << 43

  if not (clip.edits.span.from <= position < clip.edits.span.to) { return 0 }
  source = @sources.get(clip.source) else return 0
  clip.edits.sample_at(source.value, position)
}

// Whether a clip is the first that's playing all through a stretch. Only the next can play with it.
pub fn Mix.leads(self, index: Int, from: Int, to: Int) -> Bool {
  0 <= index < @clips.size
    and @clips[index].edits.span.from <= from < to <= @clips[index].edits.span.to
    and (index == 0 or @clips[index - 1].edits.span.to <= from)
}

pub spec fn Mix.stays_within(self, allowed: Extent, from: Int, to: Int) -> Bool {
  every position in from..to { allowed.low <= @sample_at(position) <= allowed.high }
}

// Whether this is the first position in a stretch whose edited sample isn't allowed, if there's
// one.
pub spec fn Mix.is_first_outside(self, found: Int?, allowed: Extent, from: Int, to: Int) -> Bool {
  position = found else return @stays_within(allowed, from, to)
  from <= position < to
    and not (allowed.low <= @sample_at(position) <= allowed.high)
    and @stays_within(allowed, from, position)
}
