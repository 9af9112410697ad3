// Hunting for overloads.
import server/scenarios
import ../main { read_to_end, send, send_unread, with_flat_tracks, with_loop }

with scenarios

test "a hunt reports the overloads in the edited sound, and not those that were trimmed out" {
  with_loop(() => {
    expect send("a", "1 hunt loop 0 99 -3 3 1\n")
      == "1 overload 8 9 6 6\n1 overload 9 10 -4 -4\n1 overload 11 12 6 6\n1 done\n"
    expect send("a", "2 hunt loop 0 12 -3 3 3\n")
      == "2 overload 8 11 -4 6\n2 overload 11 12 6 6\n2 done\n"
    expect send("a", "3 hunt loop 0 1099511627776 -4 6 1\n") == "3 done\n"
  })
}

test "silence is an overload if it's outside the limits" {
  with_flat_tracks(() => {
    expect send("a", "1 hunt t 6 14 1 2000 4\n")
      == "1 overload 8 12 0 0\n1 overload 12 14 0 0\n1 done\n"
  })
}

test "hunts wait for draws, go visible first, and outlast scrolling" {
  with_loop(() => {
    hunts = "2 hunt loop 8 9 0 0 1\n3 hunt loop 0 99 -4 6 1\n"
    expect send("a", "1 view 0 12 loop\n{hunts}4 view 20 30 loop\n5 draw loop 0 1 1\n")
      == "1 ok\n4 ok\n5 rough 1 1\n5 exact 0 1 1\n5 done\n3 done\n2 overload 8 9 6 6\n2 done\n"
  })
}

test "a hunt is only visible while what it has left to search is on the screen" {
  with_loop(() => {
    hunts = "2 hunt loop 8 9 0 0 1\n3 hunt loop 0 12 -3 3 1\n"
    expect send("a", "1 view 9 10 loop\n{hunts}").lines() == [
      "1 ok",
      "3 overload 8 9 6 6",
      "3 overload 9 10 -4 -4",
      "2 overload 8 9 6 6",
      "2 done",
      "3 overload 11 12 6 6",
      "3 done",
    ]
  })
}

test "a hunt that would go on for days can be canceled" {
  with_loop(() => {
    socket = send_unread(
      "1 track drone 1\ntake 0 1099511627776 0 1 forward 1\n2 hunt drone 0 1099511627776 0 0 1\n"
    )
    socket.add("3 cancel 2\n")
    expect read_to_end(socket).ends_with(" 30000 30000\n2 canceled\n3 ok\n")
  })
}

test "a hunt that can't be made is refused" {
  arguments = each("loop 5 5 0 0 1", "loop 0 5 1 0 1", "loop 0 5 0 0 0", "loop 0 5 0 0")
  with_loop(() => {
    expect send("a", "1 hunt {arguments}\n2 hunt lead 0 5 0 0 1\n")
      == "1 error bad_arguments\n2 error no_such_track\n"
  })
}
