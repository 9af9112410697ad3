// Raw samples, which are signed and little-endian, as in a WAV file.

pub table Format | bytes_per_sample: Int {
  s16            | 2
  s24            | 3
  s32            | 4
}

pub fn decode(format: Format, bytes: [u8]) -> List<i32> {
  require bytes.size % format.bytes_per_sample == 0

  match format {
    :s16 => List.filled_by(bytes.size / 2, i => i32(i16.wrap(bytes.load_le16(2 * i))))
    :s24 => List.filled_by(bytes.size / 3, i => {
      i32(i8.wrap(bytes[3 * i + 2])) * 65_536 + i32(bytes.load_le16(3 * i))
    })
    :s32 => List.filled_by(bytes.size / 4, i => i32.wrap(bytes.load_le32(4 * i)))
  }
}
