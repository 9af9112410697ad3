// A recording of one channel, as the workstation supplied it.

pub const max_samples = 1 << 30  // That's over six hours at 48 kHz.

pub type Source { pub readonly samples: List<i32> }

pub fn Source.new(take samples: List<i32>) -> Source { Source { samples } }
