// Works out edited samples one by one. In a fade that's the only way to find their extremes, since
// each has a level of its own, and the extremes of a sum don't follow from those of its parts.
import ./clip { Clip, Edits }
import ./extent { Extent, empty }
import ./fade
import ./gain { amplify, scale_of, scaling_is_amplifying }
import ./mix { Mix, two_clips_are_enough }
import ./pcm { load }
import ./source { Source, page_size }

pub const max_size = 32

// Returns the extent of a short stretch, in which clip `index` is the first that's playing.
pub fn measure(mix: Mix, index: Size, from: Int, to: Int) -> Extent {
  require to - from <= max_size
  proved require mix.leads(index, from, to)
  claim mix.has_peaks(result, from, to)

  var row = [0; max_size]
  edit samples = row[..to - from]
  add_clip(mix, mix.clips[index], from, edit samples)
  if mix.clips.get(index + 1) is some(next) and next.edits.span.from < to {
    start = max(from, next.edits.span.from)
    add_clip(mix, next, start, edit samples[start - from..])
  }

  prove every i in 0..to - from { samples[i] == mix.sample_at(from + i) } by {
    two_clips_are_enough(mix, index, from + i)
  }

  var extent = empty
  for sample in samples { extent = extent.union(Extent { low: sample, high: sample }) }

  extent
}

// Adds what a clip plays, from the position `from` on.
fn add_clip(mix: Mix, clip: Clip, from: Int, edit samples: [Int]) {
  proved require mix.clips.has(clip),
    clip.edits.span.from <= from,
    from + samples.size <= clip.edits.span.to
  claim every i in 0..samples.size {
    samples[i] == (old samples)[i] + mix.share_of(clip, from + i)
  }

  source = mix.sources[clip.source].value
  match source.format {
    :s16 => add_samples<2>(source, clip.edits, from, edit samples)
    :s24 => add_samples<3>(source, clip.edits, from, edit samples)
    :s32 => add_samples<4>(source, clip.edits, from, edit samples)
  }
}

fn add_samples<width>(source: Source, edits: Edits, from: Int, edit samples: [Int]) {
  proved require width == source.width(), edits.kept.to <= source.size
  proved require edits.span.from <= from, from + samples.size <= edits.span.to
  claim every i in 0..samples.size {
    samples[i] == (old samples)[i] + edits.sample_at(source, from + i)
  }

  scale = scale_of(edits.gain)
  var offset = edits.offset_at(from)
  for i in 0..samples.size {
    invariant offset == (from + i - edits.span.from) % edits.pass_size()
    invariant every j in 0..samples.size {
      samples[j] == (old samples)[j] + if j < i { edits.sample_at(source, from + j) } else { 0 }
    }

    sample = sample_of<width>(source, u32(edits.index_at(offset)))
    proof scaling_is_amplifying(sample, edits.gain)
    samples[i] += apply_fades(edits, from + i, amplify(sample, scale))
    offset = if offset + 1 < edits.pass_size() { offset + 1 } else { 0 }
  }
}

inline fn sample_of<width>(source: Source, index: u32) -> i32 {
  proved require width == source.width(), index < source.size
  claim result == source.sample_at(index)

  (page, place) = (index / u32(page_size(width)), index % u32(page_size(width)))
  load<width>(source.pages[page].value, place)
}

inline fn apply_fades(edits: Edits, position: Int, sample: Int) -> Int {
  proved require edits.span.from <= position < edits.span.to
  claim result == edits.faded_at(position, sample)

  if position < edits.body_from() {
    fade.apply(sample, edits.fade_in.level(position - edits.span.from + 1))
  } else if position >= edits.body_to() {
    fade.apply(sample, edits.fade_out.level(edits.span.to - position))
  } else {
    sample
  }
}
