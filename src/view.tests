fn view(from: Int, to: Int, track: Text = "drums") -> View {
  View { span: Span { from, to }, tracks: Set.of([track]) }
}

// Which of five pages of the drums are dropped, when the view moves from the middle one.
fn dropped_pages(after: View) -> List<Int> {
  [0, 1, 2, 3, 4].filter(page => {
    has_scrolled_past(view(20, 30), after, "drums", Span { from: 10 * page, to: 10 * page + 10 })
  })
}

test "scrolling drops the pages behind, and keeps those ahead" {
  expect dropped_pages(view(20, 30)) == []
  expect dropped_pages(view(29, 39)) == [0, 1]
  expect dropped_pages(view(30, 40)) == [0, 1, 2]
  expect dropped_pages(view(40, 50)) == [0, 1, 2, 3]
  expect dropped_pages(view(11, 21)) == [3, 4]
  expect dropped_pages(view(10, 20)) == [2, 3, 4]
}

test "zooming in leaves both sides behind, and zooming out neither" {
  expect dropped_pages(view(24, 26)) == [0, 1, 3, 4]
  expect dropped_pages(view(19, 31)) == []
}

test "a track is dropped as it leaves the screen, but not before it has come on" {
  expect dropped_pages(view(20, 30, "bass")) == [0, 1, 2, 3, 4]
  expect not has_scrolled_past(view(0, 9), view(0, 9, "bass"), "keys", Span { from: 0, to: 9 })
}
