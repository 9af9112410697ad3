// Raw samples, which are signed and little-endian, as in a WAV file.

pub table Format | bytes_per_sample: Int {
  s16            | 2
  s24            | 3
  s32            | 4
}

// The samples that one vector holds.
pub const row_size = 16
pub type Row = [i32; row_size]

// Loading a row may read this many bytes, so a list of samples ends with that much padding.
pub const row_bytes = 64

// The bytes that a row really loads, which are the ones worth fetching early.
pub inline fn bytes_loaded(width: Int) -> Int {
  if width == 2 { 2 * row_size } else { row_bytes }
}

// The highest sample that a format can hold. In all of these, `width` is its `bytes_per_sample`.
pub spec fn highest(width: Int) -> Int {
  if width == 2 { 32_767 } else if width == 3 { 8_388_607 } else { 2_147_483_647 }
}

// What some bytes mean, as a list of samples.
pub spec fn number_at(width: Int, bytes: [u8], index: Int) -> Int {
  opaque

  claim -1 - highest(width) <= result <= highest(width)

  if width == 2 {
    byte_at(bytes, 2 * index) + 256 * signed_byte_at(bytes, 2 * index + 1)
  } else if width == 3 {
    byte_at(bytes, 3 * index)
      + 256 * byte_at(bytes, 3 * index + 1)
      + 65_536 * signed_byte_at(bytes, 3 * index + 2)
  } else {
    byte_at(bytes, 4 * index)
      + 256 * byte_at(bytes, 4 * index + 1)
      + 65_536 * byte_at(bytes, 4 * index + 2)
      + 16_777_216 * signed_byte_at(bytes, 4 * index + 3)
  }
}

spec fn byte_at(bytes: [u8], at: Int) -> Int {
  if 0 <= at < bytes.size { bytes[at] } else { 0 }
}

spec fn signed_byte_at(bytes: [u8], at: Int) -> Int {
  if byte_at(bytes, at) < 128 { byte_at(bytes, at) } else { byte_at(bytes, at) - 256 }
}

pub inline fn load<width>(bytes: [u8], index: Size) -> i32 {
  claim result == number_at(width, bytes, index)

  match width {
    2 => i16.wrap(bytes.load_le16(2 * index))
    3 => i32.wrap(bytes.load_le32(3 * index) <<% 8) >> 8
    else => i32.wrap(bytes.load_le32(4 * index))
  }
}

// This may write over the start of the next sample, so store samples in order.
inline fn store<width>(edit bytes: [u8], index: Size, sample: i32) {
  claim every n in 0..index { number_at(width, bytes, n) == number_at(width, old bytes, n) }
  claim if fits(width, sample) { number_at(width, bytes, index) == sample }

  bytes.store_le32(width * index, u32.wrap(sample))
}

spec fn fits(width: Int, sample: Int) -> Bool { -1 - highest(width) <= sample <= highest(width) }

// Stores a row of samples, and may write over the four bytes after them.
pub inline fn store_row<width>(edit bytes: [u8], index: Size, row: Row) {
  claim every n in 0..index { number_at(width, bytes, n) == number_at(width, old bytes, n) }
  claim every n in index..index + row_size {
    if fits(width, row[n - index]) { number_at(width, bytes, n) == row[n - index] }
  }

  edit part = bytes[width * index..][..width * row_size + 4]
  for k in 0..row_size {
    invariant every j in 0..k {
      if fits(width, row[j]) { number_at(width, part, j) == row[j] }
    }

    store<width>(edit part, k, row[k])
  }
}

// A row's lanes are in the same order as its samples, and `from_lane` gives their values.
pub inline fn load_row<width>(bytes: [u8], index: Size) -> Row {
  claim every k in 0..row_size {
    lane_value(width, result[k]) == number_at(width, bytes, index + k)
  }

  part = bytes[width * index..width * index + row_bytes]
  var row = [i32(0); row_size]
  if width == 2 {
    for k in 0..row_size { row[k] = i16.wrap(part.load_le16(2 * k)) }
  } else if width == 3 {
    // One shuffle puts each sample at the top of its lane, and repeats its lowest byte below.
    var packed = [u8(0); 64], spread = [u8(0); 64]
    for k in 0..64 { packed[k] = part[k] }
    for k in 0..64 { spread[k] = packed[k / 4 * 3 + max(k % 4 - 1, 0)] }
    for k in 0..row_size { row[k] = i32.wrap(spread.load_le32(4 * k)) }
  } else {
    for k in 0..row_size { row[k] = i32.wrap(part.load_le32(4 * k)) }
  }

  row
}

pub spec fn lane_value(width: Int, lane: Int) -> Int {
  if width == 3 { lane.floor_div(256) } else { lane }
}

pub inline fn from_lane<width>(lane: i32) -> i32 {
  claim result == lane_value(width, lane)

  if width == 3 { lane >> 8 } else { lane }
}

pub fn Format.sample_at(self, bytes: [u8], index: Size) -> i32 {
  claim result == number_at(@bytes_per_sample, bytes, index)

  match self {
    :s16 => load<2>(bytes, index)
    :s24 => load<3>(bytes, index)
    :s32 => load<4>(bytes, index)
  }
}

// The same bytes are the same samples, wherever they are.
pub proof fn same_numbers(width: Int, a: [u8], a_from: Int, b: [u8], b_from: Int, count: Int) {
  require 2 <= width <= 4, 0 <= a_from, 0 <= b_from, 0 <= count
  require width * (a_from + count) <= a.size, width * (b_from + count) <= b.size
  require a[width * a_from..width * (a_from + count)] == b[width * b_from..width * (b_from + count)]
  claim every n in a_from..a_from + count {
    number_at(width, a, n) == number_at(width, b, n - a_from + b_from)
  }

  claim every n in b_from..b_from + count {
    number_at(width, b, n) == number_at(width, a, n - b_from + a_from)
  }
}
