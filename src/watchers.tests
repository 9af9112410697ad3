test "an edit makes each watcher's latest draw of that track stale, and no other" {
  (ann, bob) = (Watchers.join(), Watchers.join())
  expect Watchers.note_draw(ann.key, "t", 1) is none
  expect Watchers.note_draw(ann.key, "u", 2) is none
  expect Watchers.note_draw(ann.key, "t", 3) == 1
  expect Watchers.note_draw(bob.key, "t", 7) is none
  expect not Watchers.has_stale(ann.key)

  for _ in 0..each(1, 2) { Watchers.note_edit("t") }
  expect Watchers.has_stale(ann.key)
  expect Watchers.stale_ids(ann.key) == [3] and Watchers.stale_ids(bob.key) == [7]
}

test "a newer draw replaces a stale one, and isn't stale itself" {
  seat = Watchers.join()
  _ = Watchers.note_draw(seat.key, "t", 1)
  Watchers.note_edit("t")
  expect Watchers.note_draw(seat.key, "t", 2) == 1
  expect not Watchers.has_stale(seat.key)
}

test "a draw that's forgotten is never stale" {
  seat = Watchers.join()
  _ = Watchers.note_draw(seat.key, "t", 1)
  if each(false, true) { Watchers.note_edit("t") }
  Watchers.forget(seat.key, "t")
  Watchers.note_edit("t")
  expect Watchers.stale_ids(seat.key).is_empty()
}

test "a watcher's draws go with its seat" {
  key = {
    seat = Watchers.join()
    _ = Watchers.note_draw(seat.key, "t", 1)
    copy seat.key
  }

  Watchers.note_edit("t")
  expect not Watchers.has_stale(key)
}
