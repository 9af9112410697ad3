// The lowest and highest sample in some stretch of sound.

pub data Extent { low: Int, high: Int }

pub fn Extent.union(self, other: Extent) -> Extent {
  Extent { low: min(@low, other.low), high: max(@high, other.high) }
}
