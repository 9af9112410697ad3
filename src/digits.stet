// Writes outlines in decimal. Numbers of up to eight characters, which covers 24-bit sound, are
// worked out sixteen at a time in vectors, and each is then stored as one word.
part proofs/digits

const group_size = 16
const batch_size = 16 * group_size

// The characters of sixteen numbers, padded with spaces. A size counts one space as well.
type Spelled { words: [u64; 16], sizes: [u8; 16] }

// Each number in decimal, after a space.
pub spec fn spaced(numbers: [Int]) -> [u8] {
  numbers.flat_map(number => " " + signed_decimal(number))
}

fn plain_write_numbers(edit out: List<u8>, numbers: [Int]) {
  claim out == old out + spaced(numbers)

  for number in numbers {
    out.push(' ')
    out.extend_number(number, 10)
  }
}

pub fn write_numbers(edit out: List<u8>, numbers: [Int]) {
  claim out == old out + spaced(numbers)

  // With `--optimized`, this tries the processor's own vector instructions.
  tested claim same as plain_write_numbers

  var done = 0
  while done < numbers.size {
    invariant 0 <= done <= numbers.size and out == old out + spaced(numbers[..done])

    batch = numbers[done..].first_items(batch_size)
    short = if batch.size < group_size { 0 } else { write_short_groups(edit out, batch) }

    // One long number is usually a click. If the batch began with one, the sound may all be loud.
    others = if short == 0 { batch } else { batch[short..].first_items(group_size) }
    plain_write_numbers(edit out, others)
    done += short + others.size
  }
}

// Writes whole groups until one has a number that's too long, and returns the numbers written.
simd fn write_short_groups(edit out: List<u8>, numbers: [Int]) -> Size {
  claim result <= numbers.size and out == old out + spaced(numbers[..result])

  var at = out.size, done: Size = 0
  out.grow_by(9 * numbers.size + 264, ' ')
  while done + group_size <= numbers.size {
    var group = [0; 16]
    for k in 0..16 { group[k] = numbers[done + k] }
    if not are_short(group) { break }

    spelled = spell(group)
    for half in 0..2 {
      invariant is_written(out, at, old out + spaced(numbers[..done + 8 * half]))

      size = spelled.write(half, edit out[at..at + 264], proof_only(group))
      prove group[8 * half..8 * half + 8] == numbers[done + 8 * half..done + 8 * half + 8]
      at += size
    }

    done += group_size
  }

  out.truncate(at)
  done
}

// Writes eight of the numbers over some spaces, and returns their size. Each word is stored over
// the padding of the one before, and leaves one space between them.
inline fn Spelled.write(
  self,
  half: Size,
  edit window: [u8],
  numbers: ProofOnly<[Int; 16]>,
) -> Size {
  require half < 2, window.size == 264
  proved require @spells(numbers), is_written(window, 0, [])
  claim is_written(window, result, spaced(numbers[8 * half..8 * half + 8]))

  sizes = @sizes.load_le64(8 * half)
  proof loaded_word_has_bytes(@sizes, 8 * half)
  ends = running_totals(sizes)
  for k in 0..8 {
    invariant is_written(window, start_of(ends, k), spaced(numbers[8 * half..8 * half + k]))

    spec before = window
    start = Int(((ends <<% 8) >> (8 * k)) & 255)
    prove start == start_of(ends, k)
    window.store_le64(start + 1, @words[8 * half + k])
    proof word_is_written(
      before,
      window,
      start,
      spaced(numbers[8 * half..8 * half + k]),
      @words[8 * half + k],
      signed_decimal(numbers[8 * half + k]),
    )
    proof spaced_grows(numbers, 8 * half, 8 * half + k)
  }

  Size(ends >> 56)
}

// Multiplying adds up the sizes, so that each byte says where its word ends.
inline fn running_totals(sizes: u64) -> u64 {
  proved require every k in 0..8 { byte_of(sizes, k) <= 9 }
  claim every k in 0..8 {
    start_of(result, k + 1) == start_of(result, k) + byte_of(sizes, k)
  }

  sizes *% 0x0101_0101_0101_0101
}

inline fn are_short(numbers: [Int; 16]) -> Bool {
  claim result == every k in 0..16 { is_short(numbers[k]) }

  var long = u32(0)
  for k in 0..16 {
    long |= if -9_999_999 <= numbers[k] <= 99_999_999 { 0 } else { u32(1) << k }
  }

  long == 0
}

// The numbers have to be short, and then nothing here wraps.
inline fn spell(numbers: [Int; 16]) -> Spelled {
  proved require every k in 0..16 { is_short(numbers[k]) }
  claim result.spells(numbers)

  var magnitudes = [u32(0); 16], counts = [u32(0); 16], signs = [u32(0); 16]
  for k in 0..16 {
    magnitudes[k] = u32.wrap(max(i32.wrap(numbers[k]), 0 -% i32.wrap(numbers[k])))
  }

  for k in 0..16 { signs[k] = u32.wrap(numbers[k]) >> 31 }
  prove every k in 0..16 {
    magnitudes[k] == numbers[k].abs() and signs[k] == Int(numbers[k] < 0)
  }

  for k in 0..16 { counts[k] = digit_count(magnitudes[k]) }
  prove every k in 0..16 { counts[k] == size_of(numbers[k].abs()) }

  digits = eight_digits(magnitudes)
  var words = [u64(0); 16], sizes = [u8(0); 16]
  for k in 0..16 {
    invariant every j in 0..k { has_text(words[j], signed_decimal(numbers[j])) }

    proof loaded_word_has_bytes(digits, 8 * k)
    prove every j in 0..8 {
      byte_of(digits.load_le64(8 * k), j) == digit_at(numbers[k].abs(), 7 - j)
    }

    words[k] = word_of(digits.load_le64(8 * k), counts[k], numbers[k] < 0)
    proof word_has_text(numbers[k], digits.load_le64(8 * k), words[k])
  }

  for k in 0..16 { counts[k] = counts[k] +% signs[k] +% 1 }
  for k in 0..16 { sizes[k] = u8.wrap(counts[k]) }
  prove every k in 0..16 { sizes[k] == signed_decimal(numbers[k]).size + 1 } by {
    decimal_has_digits(numbers[k].abs())
  }

  Spelled { words, sizes }
}

// Returns the characters of the last `count` digits, padded with spaces.
inline fn word_of(digits: u64, count: u32, is_negative: Bool) -> u64 {
  proved require 1 <= count <= 8, every j in 0..8 { byte_of(digits, j) <= 9 }
  claim is_word_of(result, digits, count, is_negative)

  word = without_first(as_characters(digits), (8 -% count) & 7)
  with_spaces(if is_negative { after_minus(word) } else { word })
}

inline fn as_characters(digits: u64) -> u64 {
  claim every j in 0..8 {
    if byte_of(digits, j) <= 9 { byte_of(result, j) == '0' + byte_of(digits, j) }
  }

  digits | 0x3030_3030_3030_3030
}

inline fn without_first(word: u64, count: u32) -> u64 {
  require count < 8
  claim every j in 0..8 {
    byte_of(result, j) == if j + count < 8 { byte_of(word, j + count) } else { 0 }
  }

  word >> Int(8 * count)
}

inline fn after_minus(word: u64) -> u64 {
  claim every j in 0..8 {
    byte_of(result, j) == if j == 0 { '-' } else { byte_of(word, j - 1) }
  }

  (word <<% 8) | '-'
}

// The digits and the minus sign already have the one bit that a space has.
inline fn with_spaces(word: u64) -> u64 {
  claim every j in 0..8 {
    if byte_of(word, j) == 0 {
      byte_of(result, j) == ' '
    } else if '-' <= byte_of(word, j) <= '9' {
      byte_of(result, j) == byte_of(word, j)
    }
  }

  word | 0x2020_2020_2020_2020
}

// Returns the value of each number's digits, with leading zeros.
inline fn eight_digits(numbers: [u32; 16]) -> [u8; 128] {
  proved require every k in 0..16 { numbers[k] < 100_000_000 }
  claim every i in 0..128 { result[i] == digit_at(numbers[i / 8], 7 - i % 8) }

  four_digits(halves_of(numbers))
}

inline fn halves_of(numbers: [u32; 16]) -> [u16; 32] {
  proved require every k in 0..16 { numbers[k] < 100_000_000 }
  claim every k in 0..32 {
    result[k] == if k % 2 == 0 { numbers[k / 2] / 10_000 } else { numbers[k / 2] % 10_000 }
  }

  var halves = [u8(0); 64], fours = [u16(0); 32]
  for k in 0..16 {
    invariant every j in 0..k {
      halves.load_le16(4 * j) == numbers[j] / 10_000
        and halves.load_le16(4 * j + 2) == numbers[j] % 10_000
    }

    halves.store_le32(4 * k, (numbers[k] / 10_000) | ((numbers[k] % 10_000) << 16))
  }

  for k in 0..32 { fours[k] = halves.load_le16(2 * k) }
  fours
}

inline fn four_digits(fours: [u16; 32]) -> [u8; 128] {
  proved require every k in 0..32 { fours[k] < 10_000 }
  claim every i in 0..128 { result[i] == digit_at(fours[i / 4], 3 - i % 4) }

  var hundreds = [u16(0); 32], firsts = [u16(0); 32], seconds = [u16(0); 32]
  for k in 0..32 { hundreds[k] = high_half(fours[k], 5243) >> 3 }
  prove every k in 0..32 { hundreds[k] == fours[k] / 100 }
  for k in 0..32 { firsts[k] = two_digits(hundreds[k]) }
  for k in 0..32 { seconds[k] = two_digits(fours[k] -% hundreds[k] *% 100) }
  prove every k in 0..32 { are_pairs_of(firsts[k], seconds[k], fours[k]) }
  digits = interleave(firsts, seconds)
  prove every i in 0..128 { digits[i] == digit_at(fours[i / 4], 3 - i % 4) } by {
    pairs_have_digits(firsts[i / 4], seconds[i / 4], fours[i / 4], i % 4)
  }

  digits
}

inline fn interleave(firsts: [u16; 32], seconds: [u16; 32]) -> [u8; 128] {
  claim every i in 0..128 { result[i] == byte_in(firsts[i / 4], seconds[i / 4], i % 4) }

  var bytes = [u8(0); 128]
  for k in 0..32 {
    bytes.store_le32(4 * k, u32(firsts[k]) | (u32(seconds[k]) << 16))
  }

  bytes
}

// The tens go in the low byte, which is written first, and the units in the high one.
inline fn two_digits(number: u16) -> u16 {
  claim if number < 100 { result % 256 == number / 10 and result / 256 == number % 10 }

  tens = high_half(number, 6554)
  (number <<% 8) -% tens *% (10 * 256 - 1)
}

inline fn high_half(a: u16, b: u16) -> u16 { u16((u32(a) * u32(b)) >> 16) }

inline fn digit_count(number: u32) -> u32 {
  claim if number < 100_000_000 { result == size_of(number) }

  var count = u32(1)
  for power in [u32(10), 100, 1000, 10_000, 100_000, 1_000_000, 10_000_000] {
    count += if number >= power { 1 } else { 0 }
  }

  count
}
