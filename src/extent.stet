// The lowest and highest sample in some stretch of sound.

pub data Extent { low: Int, high: Int }

pub fn Extent.union(self, other: Extent) -> Extent {
  Extent { low: min(@low, other.low), high: max(@high, other.high) }
}

// The extent of no samples, which a union ignores.
pub const empty = Extent { low: Int.max_value(), high: Int.min_value() }
pub const silence = Extent { low: 0, high: 0 }

pub fn Extent.covers(self, other: Extent) -> Bool { @low <= other.low and other.high <= @high }

// The extents of some columns. They're kept as numbers, each low before its high, since vectors
// can't be stored in records.
pub data Outline { numbers: List<Int> }

pub inline fn Outline.empty(size: Size) -> Outline {
  Outline { numbers: List.filled_by(2 * size, i => Int.max_value() ^ -(i & 1)) }
}

pub fn Outline.size(self) -> Size { @numbers.size / 2 }

pub fn Outline.at(self, column: Int) -> Extent {
  Extent { low: @numbers[2 * column], high: @numbers[2 * column + 1] }
}

pub fn Outline.list(self) -> List<Extent> { List.filled_by(@size(), column => @at(column)) }

pub inline fn Outline.widen(edit self, column: Int, extent: Extent) {
  edit pair = @numbers[2 * column..2 * column + 2]
  (pair[0], pair[1]) = (min(pair[0], extent.low), max(pair[1], extent.high))
}
