with Crew = Board()

// Does what a helper would, and returns the number of blank pages that it made.
fn make_blanks() -> Int {
  var count = 0
  while Crew.next() is some(:make_blank(upload, size)) {
    Crew.add_blank(upload, blank_page(size))
    count += 1
  }

  count
}

test "no blank page is made for one that an upload had to get for itself, or after it has ended" {
  Crew.count_helper()
  Crew.order_blanks(1, 100, 6)
  for _ in 0..4 { expect Crew.take_blank(1).is_empty() }
  expect make_blanks() == 2
  expect Crew.take_blank(1).is_empty()

  Crew.order_blanks(1, 100, 6)
  Crew.cancel_blanks(1)
  expect make_blanks() == 0
}
