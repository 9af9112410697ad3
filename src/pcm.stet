// Raw samples, which are signed and little-endian, as in a WAV file.

pub table Format | bytes_per_sample: Int {
  s16            | 2
  s24            | 3
  s32            | 4
}

pub fn decode(format: Format, bytes: [u8], edit samples: List<i32>) {
  require bytes.size % format.bytes_per_sample == 0

  match format {
    :s16 => for i in 0..bytes.size / 2 { samples.push(i16.wrap(bytes.load_le16(2 * i))) }
    :s24 => for i in 0..bytes.size / 3 {
      samples.push(i32(i8.wrap(bytes[3 * i + 2])) * 65_536 + i32(bytes.load_le16(3 * i)))
    }
    :s32 => for i in 0..bytes.size / 4 { samples.push(i32.wrap(bytes.load_le32(4 * i))) }
  }
}
