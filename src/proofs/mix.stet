// What holds of a mix's edited samples.
part of mix

// One side of the extent of some edited samples.
pub spec fn Mix.peak(self, side: Int, from: Int, to: Int) -> Int {
  opaque

  decreases to - from
  claim result <= no_peak and (from < to or result == no_peak)

  if to <= from { return no_peak }
  min(@peak(side, from, to - 1), on_side(side, @sample_at(to - 1)))
}

pub proof fn peak_is_least(mix: Mix, side: Int, from: Int, to: Int) {
  require from < to
  decreases to - from
  claim every position in from..to {
    mix.peak(side, from, to) <= on_side(side, mix.sample_at(position))
  }

  claim any position in from..to {
    mix.peak(side, from, to) == on_side(side, mix.sample_at(position))
  }

  if from < to - 1 { peak_is_least(mix, side, from, to - 1) }
}

pub proof fn peak_splits(mix: Mix, side: Int, from: Int, middle: Int, to: Int) {
  require from <= middle <= to
  decreases to - middle
  claim mix.peak(side, from, to) == min(mix.peak(side, from, middle), mix.peak(side, middle, to))

  if middle < to { peak_splits(mix, side, from, middle, to - 1) }
}
