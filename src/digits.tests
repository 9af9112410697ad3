import random

fn check_against_printing(numbers: [Int]) {
  var out = concat(["7 rough"])
  write_numbers(edit out, numbers)
  expect out.utf8_lossy() == "7 rough" + numbers.map(number => " {number}").join("")
}

test "a number on each side of every power of ten is written in full, wherever it is in a group" {
  size = Int(10).pow(each(0..13)) + each(-1, 0, 1)
  for place in [0, 1, 15, 16, 31, 33] {
    for number in [size, -size] {
      check_against_printing(List.filled_by(34, i => if i == place { number } else { i - 9 }))
    }
  }
}

test "every four digits are written properly, in either half of a number" {
  check_against_printing(List.filled_by(10_000, i => i * 10_000 + (9999 - i)))
}

test "outlines of any size and level are written as they'd be printed" (seed: u32) {
  var rng = random.new(seed)
  most_bits = 1 + rng.below(28)
  check_against_printing(List.filled_by(rng.below(600), _ => {
    level = 1 << rng.below(most_bits)
    rng.between(-level, level)
  }))
}
