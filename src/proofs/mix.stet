// What holds of a mix's edited samples.
part of mix

// One side of the extent of some edited samples.
pub spec fn Mix.peak(self, side: Int, from: Int, to: Int) -> Int {
  opaque

  decreases to - from
  claim result <= no_peak and (from < to or result == no_peak)

  if to <= from { return no_peak }
  min(@peak(side, from, to - 1), on_side(side, @sample_at(to - 1)))
}

pub proof fn peak_is_least(mix: Mix, side: Int, from: Int, to: Int) {
  require from < to
  decreases to - from
  claim every position in from..to {
    mix.peak(side, from, to) <= on_side(side, mix.sample_at(position))
  }

  claim any position in from..to {
    mix.peak(side, from, to) == on_side(side, mix.sample_at(position))
  }

  if from < to - 1 { peak_is_least(mix, side, from, to - 1) } else { sample_fits(mix, from) }
}

proof fn sample_fits(mix: Mix, position: Int) {
  claim -1 << 44 <= mix.sample_at(position) <= 1 << 44

  index = mix.clips.find_where(clip => position < clip.edits.span.to) else mix.clips.size
  two_clips_are_enough(mix, index, position)
}

pub proof fn peak_splits(mix: Mix, side: Int, from: Int, middle: Int, to: Int) {
  require from <= middle <= to
  decreases to - middle
  claim mix.peak(side, from, to) == min(mix.peak(side, from, middle), mix.peak(side, middle, to))

  if middle < to { peak_splits(mix, side, from, middle, to - 1) }
}

// Whether an extent has just the lowest and the highest edited sample in a stretch.
pub spec fn Mix.has_peaks(self, extent: Extent, from: Int, to: Int) -> Bool {
  extent.peak(0) == @peak(0, from, to) and extent.peak(1) == @peak(1, from, to)
}

// Whether a clip is the first that ends after a position, or there's none.
pub spec fn Mix.is_next_clip(self, index: Int, position: Int) -> Bool {
  0 <= index <= @clips.size
    and (index == 0 or @clips[index - 1].edits.span.to <= position)
    and (index == @clips.size or position < @clips[index].edits.span.to)
}

pub spec fn Mix.share_at(self, index: Int, position: Int) -> Int {
  if 0 <= index < @clips.size { @share_of(@clips[index], position) } else { 0 }
}

// No clip plays at a position but the first that ends after it, and the one after that.
pub proof fn two_clips_are_enough(mix: Mix, index: Int, position: Int) {
  require mix.is_next_clip(index, position)
  claim mix.sample_at(position) == mix.share_at(index, position) + mix.share_at(index + 1, position)

  prove every i in 0..mix.clips.size {
    i == index or i == index + 1 or mix.share_at(i, position) == 0
  }

  first_shares_add_up(mix, index, position, mix.clips.size)
}

proof fn first_shares_add_up(mix: Mix, index: Int, position: Int, count: Int) {
  require 0 <= index, 0 <= count <= mix.clips.size
  require every i in 0..count {
    i == index or i == index + 1 or mix.share_at(i, position) == 0
  }

  decreases count
  claim mix.clips[..count].sum(clip => mix.share_of(clip, position))
    == (if index < count { mix.share_at(index, position) } else { 0 })
      + (if index + 1 < count { mix.share_at(index + 1, position) } else { 0 })

  if count > 0 { first_shares_add_up(mix, index, position, count - 1) }
}
