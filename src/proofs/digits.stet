// Why the vectors spell each number as printing it would.
part of digits

spec fn is_short(number: Int) -> Bool { -9_999_999 <= number <= 99_999_999 }

// ## Digits

// The units are place 0.
spec fn digit_at(number: Int, place: Int) -> Int {
  opaque

  require number >= 0
  decreases place
  claim 0 <= result <= 9

  if place <= 0 { number % 10 } else { digit_at(number / 10, place - 1) }
}

spec fn size_of(number: Int) -> Int {
  claim 1 <= result <= 8

  1
    + Int(number >= 10)
    + Int(number >= 100)
    + Int(number >= 1000)
    + Int(number >= 10_000)
    + Int(number >= 100_000)
    + Int(number >= 1_000_000)
    + Int(number >= 10_000_000)
}

proof fn decimal_has_digits(number: Int) {
  require 0 <= number < 100_000_000
  decreases number
  claim decimal(number).size == size_of(number)
  claim every j in 0..size_of(number) {
    decimal(number)[j] == '0' + digit_at(number, size_of(number) - 1 - j)
  }

  if number >= 10 { decimal_has_digits(number / 10) }
}

spec fn are_pairs_of(first: Int, second: Int, number: Int) -> Bool {
  first % 256 == number / 100 / 10
    and first / 256 == number / 100 % 10
    and second % 256 == number % 100 / 10
    and second / 256 == number % 100 % 10
}

proof fn pairs_have_digits(first: Int, second: Int, number: Int, j: Int) {
  require 0 <= number < 10_000, 0 <= j < 4, are_pairs_of(first, second, number)
  claim byte_in(first, second, j) == digit_at(number, 3 - j)
}

spec fn byte_in(first: Int, second: Int, j: Int) -> Int {
  if j == 0 {
    first % 256
  } else if j == 1 {
    first / 256
  } else if j == 2 {
    second % 256
  } else {
    second / 256
  }
}

// ## Words

// Whether a word is this text, padded with spaces.
spec fn has_text(word: u64, text: [u8]) -> Bool {
  opaque

  claim if result { text.size <= 8 }

  text.size <= 8 and every j in 0..8 {
    byte_of(word, j) == if j < text.size { text[j] } else { ' ' }
  }
}

spec fn Spelled.spells(self, numbers: [Int; 16]) -> Bool {
  every k in 0..16 {
    has_text(@words[k], signed_decimal(numbers[k]))
      and @sizes[k] == signed_decimal(numbers[k]).size + 1
  }
}

spec fn is_word_of(word: u64, digits: u64, count: Int, is_negative: Bool) -> Bool {
  require 1 <= count <= 8

  sign = if is_negative { 1 } else { 0 }
  every j in 0..8 {
    byte_of(word, j)
      == if j < sign {
        '-'
      } else if j < sign + count {
        '0' + byte_of(digits, 8 - count + j - sign)
      } else {
        ' '
      }
  }
}

proof fn word_has_text(number: Int, digits: u64, word: u64) {
  require is_short(number), every j in 0..8 { byte_of(digits, j) == digit_at(number.abs(), 7 - j) }
  require is_word_of(word, digits, size_of(number.abs()), number < 0)
  claim has_text(word, signed_decimal(number))

  decimal_has_digits(number.abs())
}

// ## Lines

// Where word `k` starts, given where each one ends.
spec fn start_of(ends: u64, k: Int) -> Int {
  require 0 <= k <= 8

  if k == 0 { 0 } else { byte_of(ends, k - 1) }
}

// Whether `out` is this text, which ends at `at`, and then spaces.
spec fn is_written(out: [u8], at: Int, text: [u8]) -> Bool {
  at == text.size <= out.size and out[..at] == text and every i in at..out.size { out[i] == ' ' }
}

proof fn word_is_written(before: [u8], after: [u8], at: Int, earlier: [u8], word: u64, text: [u8]) {
  require is_written(before, at, earlier), has_text(word, text), at + 9 <= after.size == before.size
  require every j in 0..8 { after[at + 1 + j] == byte_of(word, j) }
  require every i in 0..after.size { at < i <= at + 8 or after[i] == before[i] }
  claim is_written(after, at + 1 + text.size, earlier + " " + text)
}

proof fn spaced_grows(numbers: [Int], from: Int, at: Int) {
  require 0 <= from <= at < numbers.size
  claim spaced(numbers[from..at + 1])
    == spaced(numbers[from..at]) + " " + signed_decimal(numbers[at])
}
