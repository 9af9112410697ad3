// A list of clips, with silence between them.
import ./clip { Clip }
import ./extent { Extent, empty, silence }
import ./refusal { Refusal }

pub type Track { pub readonly clips: List<Clip> }
  claim every j in 0..@clips.size {
    every i in 0..j { @clips[i].edits.span.to <= @clips[j].edits.span.from }
  }

// The clips may come in any order.
pub fn Track.new(take clips: List<Clip>) -> Track fails Refusal {
  claim if succeeds { is_permutation(result.clips, old clips) }

  var sorted = clips
  sorted.sort_by(clip => clip.edits.span.from)
  for i in 1..sorted.size {
    if sorted[i].edits.span.from < sorted[i - 1].edits.span.to { fail :clips_overlap }
  }

  Track { clips: sorted }
}

// The edited sample at a position. Every claim about an outline or an overload is in terms of this.
pub spec fn Track.sample_at(self, position: Int) -> Int {
  index =
    @clips.find_where(clip => clip.edits.span.from <= position < clip.edits.span.to) else return 0
  @clips[index].sample_at(position)
}

// Whether `extent` has exactly the lowest and the highest edited sample in a stretch.
pub spec fn Track.has_extent(self, extent: Extent, from: Int, to: Int) -> Bool {
  (every position in from..to { extent.low <= @sample_at(position) <= extent.high })
    and (any position in from..to { @sample_at(position) == extent.low })
    and (any position in from..to { @sample_at(position) == extent.high })
}

pub fn Track.extent(self, from: Int, to: Int) -> Extent {
  require from < to
  claim @has_extent(result, from, to)

  var extent = empty, done = from
  var index = @clips.partition_point(clip => clip.edits.span.to <= from)
  while done < to {
    invariant if done == from { extent == empty } else { @has_extent(extent, from, done) }
    invariant done == to or @is_next_clip(index, done)

    gap_end = if index < @clips.size { min(@clips[index].edits.span.from, to) } else { to }
    if done < gap_end {
      proof @gap_is_silent(index, done, gap_end)
      extent = extent.union(silence)
      done = gap_end
    } else {
      end = min(@clips[index].edits.span.to, to)
      piece = @clips[index].extent(done, end)
      proof @clip_is_heard(index, piece, done, end)
      extent = extent.union(piece)
      done = end
      index += 1
    }
  }

  extent
}

// Whether the clips before `index` are just those that have ended by `position`.
spec fn Track.is_next_clip(self, index: Int, position: Int) -> Bool {
  every i, clip in @clips { (i < index) == (clip.edits.span.to <= position) }
}

proof fn Track.gap_is_silent(self, index: Int, from: Int, to: Int) {
  require from < to, 0 <= index, @is_next_clip(index, from)
  require index >= @clips.size or to <= @clips[index].edits.span.from
  claim @has_extent(silence, from, to)
}

proof fn Track.clip_is_heard(self, index: Int, extent: Extent, from: Int, to: Int) {
  require 0 <= index < @clips.size, @clips[index].has_extent(extent, from, to)
  require @clips[index].edits.span.from <= from, to <= @clips[index].edits.span.to
  claim @has_extent(extent, from, to)
}
