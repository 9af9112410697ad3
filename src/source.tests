import ./model

// In a rising ramp, a stretch's extent gives away both of its ends.
test "stretches that end on each side of a page's edge are measured exactly" {
  size = 34 * page_size + each(0, 5)
  source = model.source_of(List.filled_by(size, i => i32(i)))
  expect source.size() == size

  edges =
    [0, 1, 2, 16, 17, 33, 34].flat_map(page => [-1, 0, 1].map(step => page * page_size + step))
  for from in edges {
    for to in edges + [size] {
      if 0 <= from < to <= size {
        expect source.extent(from, to) == Extent { low: from, high: to - 1 }
      }
    }
  }
}

test "a click in a page between the ends of a stretch is found" {
  (up, down) = (20 * page_size + 77, 2 * page_size)
  source = model.source_of(List.filled_by(34 * page_size, i => i32(Int(i == up) - Int(i == down))))
  expect source.extent(1, source.size()) == Extent { low: -1, high: 1 }
  expect source.extent(down + 1, up) == Extent { low: 0, high: 0 }
}
