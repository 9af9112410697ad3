// Works out edited samples one by one. In a fade that's the only way to find their extremes, since
// each has a level of its own, and the extremes of a sum don't follow from those of its parts.
import ./clip { Clip, Edits }
import ./extent { Extent, empty }
import ./fade
import ./gain { amplify, scale_of }
import ./mix { Mix }
import ./pcm { load }
import ./source { Source, page_size }

pub const max_size = 32

// Returns the extent of a short stretch, in which clip `index` is the first that's playing.
pub fn measure(mix: Mix, index: Size, from: Int, to: Int) -> Extent {
  require to - from <= max_size
  proved require mix.leads(index, from, to)

  var row = [0; max_size]
  edit samples = row[..to - from]
  add_clip(mix, mix.clips[index], from, edit samples)
  if mix.clips.get(index + 1) is some(next) and next.edits.span.from < to {
    start = max(from, next.edits.span.from)
    add_clip(mix, next, start, edit samples[start - from..])
  }

  var extent = empty
  for sample in samples { extent = extent.union(Extent { low: sample, high: sample }) }
  extent
}

// Adds what a clip plays, from the position `from` on.
fn add_clip(mix: Mix, clip: Clip, from: Int, edit samples: [Int]) {
  source = mix.sources[clip.source].value
  match source.format {
    :s16 => add_samples<2>(source, clip.edits, from, edit samples)
    :s24 => add_samples<3>(source, clip.edits, from, edit samples)
    :s32 => add_samples<4>(source, clip.edits, from, edit samples)
  }
}

fn add_samples<width>(source: Source, edits: Edits, from: Int, edit samples: [Int]) {
  scale = scale_of(edits.gain)
  var offset = edits.offset_at(from)
  for i in 0..samples.size {
    index = u32(edits.index_at(offset))
    page = source.pages[index / u32(page_size(width))].value
    sample = amplify(load<width>(page, index % u32(page_size(width))), scale)
    samples[i] += fade.apply(sample, level_at(edits, from + i))
    offset = if offset + 1 < edits.pass_size() { offset + 1 } else { 0 }
  }
}

inline fn level_at(edits: Edits, position: Int) -> fade.Level {
  if position < edits.body_from() {
    edits.fade_in.level(position - edits.span.from + 1)
  } else if position >= edits.body_to() {
    edits.fade_out.level(edits.span.to - position)
  } else {
    fade.full_level
  }
}
