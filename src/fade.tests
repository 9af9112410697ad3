fn levels(length: Length, shape: Shape) -> List<Int> {
  List.filled_by(length, i => Fade { length, shape }.level(i + 1))
}

test "levels are rounded down to six places" {
  expect levels(3, :linear) == [250_000, 500_000, 750_000]
  expect levels(2, :linear) == [333_333, 666_666]
  expect levels(3, :power) == [500_000, 707_106, 866_025]
  expect levels(2, :power) == [577_350, 816_496]
}

test "the longest fade may start at silence, and stops short of the full level" {
  (linear, power) =
    (Fade { length: max_length, shape: :linear }, Fade { length: max_length, shape: :power })
  expect [1, 4, 5, max_length].map(n => linear.level(n)) == [0, 0, 1, 999_999]
  expect [1, max_length].map(n => power.level(n)) == [488, 999_999]
}

test "a faded sample is rounded to the nearest, with halves away from zero" {
  expect [51, -51, 1, -1, 0].map(sample => apply(sample, 500_000)) == [26, -26, 1, -1, 0]
  expect [1, -1].map(sample => apply(sample, 499_999)) == [0, 0]
  expect apply(-2_147_483_648_000, 999_999) == -2_147_481_500_516
}
