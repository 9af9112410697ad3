// Raw samples, which are signed and little-endian, as in a WAV file.

pub table Format | bytes_per_sample: Int {
  s16            | 2
  s24            | 3
  s32            | 4
}

// The samples that one vector holds.
pub const row_size = 16
pub type Row = [i32; row_size]

// Loading a row may read this many bytes, so a list of samples ends with that much padding.
pub const row_bytes = 64

// The bytes that a row really loads, which are the ones worth fetching early.
pub inline fn bytes_loaded(width: Int) -> Int {
  if width == 2 { 2 * row_size } else { row_bytes }
}

// In all of these, `width` is a format's `bytes_per_sample`.
pub inline fn load<width>(bytes: [u8], index: Size) -> i32 {
  match width {
    2 => i16.wrap(bytes.load_le16(2 * index))
    3 => i32.wrap(bytes.load_le32(3 * index) <<% 8) >> 8
    else => i32.wrap(bytes.load_le32(4 * index))
  }
}

// This may write over the start of the next sample, so store samples in order.
pub inline fn store<width>(edit bytes: [u8], index: Size, sample: i32) {
  bytes.store_le32(width * index, u32.wrap(sample))
}

// A row's lanes are in the same order as its samples, and `from_lane` gives their values.
pub inline fn load_row<width>(bytes: [u8], index: Size) -> Row {
  part = bytes[width * index..width * index + row_bytes]
  var row = [i32(0); row_size]
  if width == 2 {
    for k in 0..row_size { row[k] = i16.wrap(part.load_le16(2 * k)) }
  } else if width == 3 {
    // One shuffle puts each sample at the top of its lane, and repeats its lowest byte below.
    var packed = [u8(0); 64], spread = [u8(0); 64]
    for k in 0..64 { packed[k] = part[k] }
    for k in 0..64 { spread[k] = packed[k / 4 * 3 + max(k % 4 - 1, 0)] }
    for k in 0..row_size { row[k] = i32.wrap(spread.load_le32(4 * k)) }
  } else {
    for k in 0..row_size { row[k] = i32.wrap(part.load_le32(4 * k)) }
  }

  row
}

pub inline fn from_lane<width>(lane: i32) -> i32 {
  if width == 3 { lane >> 8 } else { lane }
}

pub fn Format.sample_at(self, bytes: [u8], index: Size) -> i32 {
  match self {
    :s16 => load<2>(bytes, index)
    :s24 => load<3>(bytes, index)
    :s32 => load<4>(bytes, index)
  }
}
