// The arithmetic of a picture's columns.
part of picture

// Where a column starts, or would if the picture went on.
spec fn Picture.edge(self, column: Int) -> Int {
  opaque

  @span.from + column * (@span.to - @span.from) / @columns
}

spec fn Picture.are_starts(self, first: Int, step: Int, starts: [Int]) -> Bool {
  0 <= first
    and 1 <= step
    and first + (starts.size - 1) * step <= @columns
    and every i in 0..starts.size { starts[i] == @edge(first + i * step) }
}

proof fn starts_rise(picture: Picture, low: Int, high: Int) {
  require 0 <= low <= high <= picture.columns

  spec (from, to) = (picture.edge(low), picture.edge(high))
  claim picture.span.from <= from <= to <= picture.span.to
  claim low == picture.columns or from < picture.span.to
  claim high < picture.columns or to == picture.span.to
  claim if picture.repeats_samples() { to - from <= high - low } else { low == high or from < to }
}

proof fn starts_are_edges(picture: Picture, first: Int, step: Int, starts: [Int]) {
  require not picture.repeats_samples(), picture.are_starts(first, step, starts)
  claim are_edges(starts)
}

// ## Outlines as numbers

pub proof fn exact_has_numbers(
  picture: Picture,
  track: Track,
  first: Int,
  end: Int,
  outline: Outline,
) {
  require outline.numbers.size == 2 * (end - first)
  require every i in 0..end - first { picture.is_exact(track, first + i, outline.at(i)) }
  claim outline.numbers == picture.exact_numbers(track, first, end)

  prove every k in 0..outline.numbers.size {
    outline.numbers[k] == picture.column_extreme(track, first + k / 2, k % 2)
  } by {
    column = first + k / 2
    extent_has_extremes(
      track,
      outline.at(k / 2),
      picture.column_start(column),
      picture.column_end(column),
    )
  }
}

pub proof fn rough_has_numbers(picture: Picture, track: Track, outline: Outline) {
  require outline.numbers.size == 2 * picture.columns.ceil_div(rough_width)
  require every group in 0..picture.columns.ceil_div(rough_width) {
    picture.is_rough(track, group, outline.at(group))
  }

  claim outline.numbers == picture.rough_numbers(track)

  prove every k in 0..outline.numbers.size {
    outline.numbers[k] == picture.group_extreme(track, k / 2, k % 2)
  } by {
    extent_has_extremes(
      track,
      outline.at(k / 2),
      picture.group_start(k / 2),
      picture.group_end(k / 2),
    )
  }
}

pub proof fn numbers_split(
  picture: Picture,
  track: Track,
  first: Int,
  end: Int,
  from: Int,
  to: Int,
) {
  require first <= from <= to <= end
  claim picture.exact_numbers(track, first, end)[2 * (from - first)..2 * (to - first)]
    == picture.exact_numbers(track, from, to)
}

// ## Carrying remainders

spec fn Picture.is_divided(self, column: Int, start: Int, remainder: Int) -> Bool {
  opaque

  claim if result { start == @edge(column) }

  0 <= column
    and start == @edge(column)
    and remainder == column * (@span.to - @span.from) % @columns
}

spec fn is_carried(
  start: Int,
  remainder: Int,
  stride: Int,
  spare: Int,
  columns: Int,
  next_start: Int,
  next_remainder: Int,
) -> Bool {
  if 0 <= start < 1 << 60
      and 0 <= stride < 1 << 60
      and 0 <= remainder < columns <= max_columns
      and 0 <= spare < columns {
    carry = if remainder + spare >= columns { 1 } else { 0 }
    next_start == start + stride + carry and next_remainder == remainder + spare - carry * columns
  }
}

proof fn dividing_carries(
  picture: Picture,
  column: Int,
  more: Int,
  start: Int,
  remainder: Int,
  next_start: Int,
  next_remainder: Int,
) {
  spec size = picture.span.to - picture.span.from

  require column <= 4 * max_columns, 0 <= more <= 128, picture.is_divided(column, start, remainder)
  require is_carried(
    start,
    remainder,
    more * size / picture.columns,
    more * size % picture.columns,
    picture.columns,
    next_start,
    next_remainder,
  )

  claim picture.is_divided(column + more, next_start, next_remainder)

  quotients_add(column * size, more * size, picture.columns)
}

proof fn quotients_add(a: Int, b: Int, divisor: Int) {
  require 0 <= a, 0 <= b, 0 < divisor
  claim if a % divisor + b % divisor >= divisor {
    (a + b) / divisor == a / divisor + b / divisor + 1
      and (a + b) % divisor == a % divisor + b % divisor - divisor
  } else {
    (a + b) / divisor == a / divisor + b / divisor
      and (a + b) % divisor == a % divisor + b % divisor
  }
}

// ## Groups that share samples

// Whether a group starts at the last sample of the one before, or just after it.
spec fn is_group(starts: [Int], lasts: [Int], g: Int) -> Bool {
  require 0 <= g < starts.size == lasts.size

  0 <= starts[g] <= lasts[g] < clip.max_position
    and (g == 0 or lasts[g - 1] <= starts[g] <= lasts[g - 1] + 1)
}

spec fn are_groups(starts: [Int], lasts: [Int]) -> Bool {
  1 <= starts.size == lasts.size and every g in 0..starts.size { is_group(starts, lasts, g) }
}

spec fn are_parts(edges: [Int], parts: [(Int, Int)], starts: [Int], lasts: [Int]) -> Bool {
  parts.size <= starts.size == lasts.size and every g, part in parts {
    0 <= part.0 <= part.1 < edges.size - 1
      and edges[part.0] == starts[g]
      and edges[part.1 + 1] == lasts[g] + 1
  }
}
