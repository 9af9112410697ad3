// A track's clips, in order, with silence between them. This defines the sound that it plays.
part proofs/mix

import ./clip { Clip }
import ./extent { no_peak }
import ./refusal { Refusal }
import ./source { Source }
import ./summary { on_side }

pub type Mix { pub readonly sources: List<Frozen<Source>>, pub readonly clips: List<Clip> }
  claim every j in 0..@clips.size {
    every i in 0..j { @clips[i].edits.span.to <= @clips[j].edits.span.from }
  }
  claim are_inside(@clips, @sources)

pub spec fn are_inside(clips: [Clip], sources: [Frozen<Source>]) -> Bool {
  every clip in clips {
    clip.source < sources.size and clip.edits.kept.to <= sources[clip.source].size
  }
}

// Whether no position is in two of these clips.
spec fn are_apart(clips: [Clip]) -> Bool {
  every j in 0..clips.size {
    every i in 0..j { not overlap(clips[i], clips[j]) }
  }
}

spec fn overlap(a: Clip, b: Clip) -> Bool {
  a.edits.span.from < b.edits.span.to and b.edits.span.from < a.edits.span.to
}

// The clips may come in any order.
pub fn Mix.new(take sources: List<Frozen<Source>>, take clips: List<Clip>) -> Mix fails Refusal {
  require every clip in clips { clip.source < sources.size }

  // **A track is what was supplied.** Each clip keeps its edits and its source.
  claim if succeeds {
    is_permutation(result.clips, old clips) and result.sources == old sources
  }

  // **Just the valid tracks are accepted.**
  claim if not are_inside(old clips, old sources) {
    fails :outside_source
  } else if not are_apart(old clips) {
    fails :clips_overlap
  } else {
    succeeds
  }

  if clips.any(clip => clip.edits.kept.to > sources[clip.source].size) { fail :outside_source }
  var sorted = clips
  sorted.sort_by(clip => clip.edits.span.from)
  for i in 1..sorted.size {
    if sorted[i].edits.span.from < sorted[i - 1].edits.span.to { fail :clips_overlap }
  }

  Mix { sources, clips: sorted }
}

// The edited sample at a position.
pub spec fn Mix.sample_at(self, position: Int) -> Int {
  opaque

  index =
    @clips.find_where(clip => clip.edits.span.from <= position < clip.edits.span.to) else return 0
  source = @sources.get(@clips[index].source) else return 0
  @clips[index].edits.sample_at(source.value, position)
}
