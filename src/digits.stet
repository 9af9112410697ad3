// Writes outlines in decimal. Numbers of up to eight characters, which covers 24-bit sound, are
// worked out sixteen at a time in vectors, and each is then stored as one word.

const group_size = 16
const batch_size = 16 * group_size

// The characters of sixteen numbers, padded with spaces. A size counts one space as well.
type Spelled { words: [u64; 16], sizes: [u8; 16] }

// Appends each number, after a space.
fn plain_write_numbers(edit out: List<u8>, numbers: [Int]) {
  for number in numbers {
    out.push(' ')
    out.extend_number(number, 10)
  }
}

pub fn write_numbers(edit out: List<u8>, numbers: [Int]) {
  tested claim same as plain_write_numbers

  var done = 0
  while done < numbers.size {
    batch = numbers[done..].first_items(batch_size)
    short = if batch.size < group_size { 0 } else { write_short_groups(edit out, batch) }

    // One long number is usually a click. If the batch began with one, the sound may all be loud.
    others = if short == 0 { batch } else { batch[short..].first_items(group_size) }
    plain_write_numbers(edit out, others)
    done += short + others.size
  }
}

// Writes whole groups until one has a number that's too long, and returns the numbers written.
simd fn write_short_groups(edit out: List<u8>, numbers: [Int]) -> Size {
  var at = out.size, done: Size = 0
  out.grow_by(9 * numbers.size + 264, ' ')
  while done + group_size <= numbers.size {
    var group = [0; 16]
    for k in 0..16 { group[k] = numbers[done + k] }
    if not are_short(group) { break }

    // Each word is stored over the padding of the one before, and leaves one space between them.
    spelled = spell(group)
    for half in 0..2 {
      // Multiplying adds up the sizes, so that each byte says where its word ends.
      ends = spelled.sizes.load_le64(8 * half) *% 0x0101_0101_0101_0101
      edit window = out[at..at + 264]
      for k in 0..8 {
        window.store_le64(Int(((ends <<% 8) >> (8 * k)) & 255) + 1, spelled.words[8 * half + k])
      }

      at += Int(ends >> 56)
    }

    done += group_size
  }

  out.truncate(at)
  done
}

inline fn are_short(numbers: [Int; 16]) -> Bool {
  var long = u32(0)
  for k in 0..16 {
    long |= if -9_999_999 <= numbers[k] <= 99_999_999 { 0 } else { u32(1) << k }
  }

  long == 0
}

// The numbers have to be short, and then nothing here wraps.
inline fn spell(numbers: [Int; 16]) -> Spelled {
  var magnitudes = [u32(0); 16], counts = [u32(0); 16], signs = [u32(0); 16]
  for k in 0..16 {
    magnitudes[k] = u32.wrap(max(i32.wrap(numbers[k]), 0 -% i32.wrap(numbers[k])))
  }

  for k in 0..16 { signs[k] = u32.wrap(numbers[k]) >> 31 }
  for k in 0..16 { counts[k] = digit_count(magnitudes[k]) }

  digits = eight_digits(magnitudes)
  var words = [u64(0); 16], sizes = [u8(0); 16]
  for k in 0..16 {
    word = (digits.load_le64(8 * k) | 0x3030_3030_3030_3030) >> Int((64 -% counts[k] *% 8) & 63)

    // The digits and the minus sign already have the one bit that a space has.
    words[k] = (if numbers[k] < 0 { (word <<% 8) | '-' } else { word }) | 0x2020_2020_2020_2020
  }

  for k in 0..16 { counts[k] = counts[k] +% signs[k] +% 1 }
  for k in 0..16 { sizes[k] = u8.wrap(counts[k]) }
  Spelled { words, sizes }
}

// Returns the value of each number's digits, with leading zeros.
inline fn eight_digits(numbers: [u32; 16]) -> [u8; 128] {
  var halves = [u8(0); 64], fours = [u16(0); 32], hundreds = [u16(0); 32]
  for k in 0..16 {
    halves.store_le32(4 * k, (numbers[k] / 10_000) | ((numbers[k] % 10_000) << 16))
  }

  for k in 0..32 { fours[k] = halves.load_le16(2 * k) }
  for k in 0..32 { hundreds[k] = high_half(fours[k], 5243) >> 3 }  // This divides by 100.

  var firsts = [u16(0); 32], seconds = [u16(0); 32], digits = [u8(0); 128]
  for k in 0..32 { firsts[k] = two_digits(hundreds[k]) }
  for k in 0..32 { seconds[k] = two_digits(fours[k] -% hundreds[k] *% 100) }
  for k in 0..32 {
    digits.store_le32(4 * k, u32(firsts[k]) | (u32(seconds[k]) << 16))
  }

  digits
}

// The tens go in the low byte, which is written first, and the units in the high one.
inline fn two_digits(number: u16) -> u16 {
  tens = high_half(number, 6554)
  (number <<% 8) -% tens *% (10 * 256 - 1)
}

inline fn high_half(a: u16, b: u16) -> u16 { u16((u32(a) * u32(b)) >> 16) }

inline fn digit_count(number: u32) -> u32 {
  var count = u32(1)
  for power in [u32(10), 100, 1000, 10_000, 100_000, 1_000_000, 10_000_000] {
    count += if number >= power { 1 } else { 0 }
  }

  count
}
