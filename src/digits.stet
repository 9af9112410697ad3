// Writes outlines in decimal. Numbers of up to eight characters, which covers 24-bit sound, are
// worked out sixteen at a time in vectors, and each is then stored as one word.
import ./extent { Extent }

const group_size = 8  // The extents in one vector.
const batch_size = 16 * group_size

// The characters of sixteen numbers, padded with spaces. A size counts one space as well.
type Spelled { words: [u64; 16], sizes: [u8; 16] }

// Appends " LOW HIGH" for each extent.
fn plain_write_pairs(edit out: List<u8>, extents: [Extent]) {
  for extent in extents {
    out.push(' ')
    out.extend_number(extent.low, 10)
    out.push(' ')
    out.extend_number(extent.high, 10)
  }
}

pub fn write_pairs(edit out: List<u8>, extents: [Extent]) {
  tested claim same as plain_write_pairs

  for batch in extents.chunks(batch_size) {
    written = if batch.size < group_size { 0 } else { write_short_groups(edit out, batch) }
    plain_write_pairs(edit out, batch[written..])
  }
}

// Writes whole groups until one has a number that's too long, and returns the extents written.
simd fn write_short_groups(edit out: List<u8>, extents: [Extent]) -> Size {
  var at = out.size, done: Size = 0
  out.grow_by(2 * 9 * extents.size + 256, ' ')
  while done + group_size <= extents.size {
    group = extents[done..done + group_size]
    var numbers = [0; 16]
    for k in 0..16 {
      numbers[k] = if k % 2 == 0 { group[k / 2].low } else { group[k / 2].high }
    }

    if not are_short(numbers) { break }

    // Each word is stored over the padding of the one before, and leaves one space between them.
    spelled = spell(numbers)
    edit window = out[at..at + 256]
    var offset = 0
    for k in 0..16 {
      window.store_le64(offset + 1, spelled.words[k])
      offset += Int(spelled.sizes[k] & 15)
    }

    at += offset
    done += group_size
  }

  out.truncate(at)
  done
}

inline fn are_short(numbers: [Int; 16]) -> Bool {
  var long = u32(0)
  for k in 0..16 {
    long |= if -9_999_999 <= numbers[k] <= 99_999_999 { 0 } else { u32(1) << k }
  }

  long == 0
}

// The numbers have to be short, and then nothing here wraps.
inline fn spell(numbers: [Int; 16]) -> Spelled {
  var magnitudes = [u32(0); 16], counts = [u32(0); 16], signs = [u32(0); 16]
  for k in 0..16 {
    magnitudes[k] = u32.wrap(max(i32.wrap(numbers[k]), 0 -% i32.wrap(numbers[k])))
  }

  for k in 0..16 { signs[k] = u32.wrap(numbers[k]) >> 31 }
  for k in 0..16 { counts[k] = digit_count(magnitudes[k]) }

  digits = eight_digits(magnitudes)
  var words = [u64(0); 16], sizes = [u8(0); 16]
  for k in 0..16 {
    word = (digits.load_le64(8 * k) | 0x3030_3030_3030_3030) >> Int((64 -% counts[k] *% 8) & 63)

    // The digits and the minus sign already have the one bit that a space has.
    words[k] = (if numbers[k] < 0 { (word <<% 8) | '-' } else { word }) | 0x2020_2020_2020_2020
  }

  for k in 0..16 { counts[k] = counts[k] +% signs[k] +% 1 }
  for k in 0..16 { sizes[k] = u8.wrap(counts[k]) }
  Spelled { words, sizes }
}

// Returns the value of each number's digits, with leading zeros.
inline fn eight_digits(numbers: [u32; 16]) -> [u8; 128] {
  var halves = [u8(0); 64], fours = [u16(0); 32], hundreds = [u16(0); 32]
  for k in 0..16 {
    halves.store_le32(4 * k, (numbers[k] / 10_000) | ((numbers[k] % 10_000) << 16))
  }

  for k in 0..32 { fours[k] = halves.load_le16(2 * k) }
  for k in 0..32 { hundreds[k] = high_half(fours[k], 5243) >> 3 }  // This divides by 100.

  var firsts = [u16(0); 32], seconds = [u16(0); 32], digits = [u8(0); 128]
  for k in 0..32 { firsts[k] = two_digits(hundreds[k]) }
  for k in 0..32 { seconds[k] = two_digits(fours[k] -% hundreds[k] *% 100) }
  for k in 0..32 {
    digits.store_le32(4 * k, u32(firsts[k]) | (u32(seconds[k]) << 16))
  }

  digits
}

// The tens go in the low byte, which is written first, and the units in the high one.
inline fn two_digits(number: u16) -> u16 {
  tens = high_half(number, 6554)
  (number <<% 8) -% tens *% (10 * 256 - 1)
}

inline fn high_half(a: u16, b: u16) -> u16 { u16((u32(a) * u32(b)) >> 16) }

inline fn digit_count(number: u32) -> u32 {
  var count = u32(1)
  for power in [u32(10), 100, 1000, 10_000, 100_000, 1_000_000, 10_000_000] {
    count += if number >= power { 1 } else { 0 }
  }

  count
}
