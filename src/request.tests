test "a view's tracks are counted before they're parsed, even if its stretch is bad" {
  (text, count, is_valid) = each(
    ("1 view 0 8", 0, true),
    (" 1  view 0 8 t\tu ", 2, true),
    ("1 view 0 8 t t t", 3, true),
    ("1 view 8 8 t", 1, false),
  )
  parsed = parse(text) else panic("it's a request")
  :view(line) = parsed.command else panic("it's a view")
  expect line.track_count() == count
  expect (line.parse() is not none) == is_valid
}
