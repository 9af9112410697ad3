// The lowest and highest sample in some stretch of sound.

pub data Extent { low: Int, high: Int }

pub fn Extent.union(self, other: Extent) -> Extent {
  Extent { low: min(@low, other.low), high: max(@high, other.high) }
}

// The extent of no samples, which a union ignores.
pub const empty = Extent { low: Int.max_value(), high: Int.min_value() }
pub const silence = Extent { low: 0, high: 0 }

pub fn Extent.covers(self, other: Extent) -> Bool { @low <= other.low and other.high <= @high }
