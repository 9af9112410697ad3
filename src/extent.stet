// The lowest and highest sample in some stretch of sound.

pub data Extent { low: Int, high: Int }

pub fn Extent.union(self, other: Extent) -> Extent {
  Extent { low: min(@low, other.low), high: max(@high, other.high) }
}

// The extent of no samples, which a union ignores.
pub const empty = Extent { low: Int.max_value(), high: Int.min_value() }
pub const silence = Extent { low: 0, high: 0 }

pub fn Extent.covers(self, other: Extent) -> Bool { @low <= other.low and other.high <= @high }

// The extents of some columns. They're kept as numbers, each low before its high, since vectors
// can't be stored in records.
pub data Outline { numbers: List<Int> }

// Proofs treat both sides of an extent alike, as the summaries do. Side 0 is its low, and side 1 is
// its high with the bits flipped, so that joining extents takes the minimum of each side.
pub spec fn Extent.peak(self, side: Int) -> Int {
  if side == 0 { @low } else { -1 - @high }
}

// That's side `k % 2` of column `k / 2`.
pub spec fn Outline.peak(self, k: Int) -> Int {
  require 0 <= k < @numbers.size

  if k % 2 == 0 { @numbers[k] } else { -1 - @numbers[k] }
}

// Either side of the extent of no samples.
pub const no_peak = Int.max_value()

pub inline fn Outline.empty(size: Size) -> Outline {
  claim result.numbers.size == 2 * size and every k in 0..2 * size { result.peak(k) == no_peak }

  Outline { numbers: List.filled_by(2 * size, i => Int.max_value() ^ -(i & 1)) }
}

pub fn Outline.size(self) -> Size { @numbers.size / 2 }

pub fn Outline.at(self, column: Int) -> Extent {
  Extent { low: @numbers[2 * column], high: @numbers[2 * column + 1] }
}

pub fn Outline.list(self) -> List<Extent> { List.filled_by(@size(), column => @at(column)) }

pub inline fn Outline.widen(edit self, column: Int, extent: Extent) {
  claim @numbers.size == old @numbers.size and every k in 0..@numbers.size {
    @peak(k)
      == if k / 2 == column {
        min((old self).peak(k), extent.peak(k % 2))
      } else {
        (old self).peak(k)
      }
  }

  edit pair = @numbers[2 * column..2 * column + 2]
  (pair[0], pair[1]) = (min(pair[0], extent.low), max(pair[1], extent.high))
}
