// Canceling calls.
import server/scenarios
import ../main { read_to_end, send, send_unread, wide_draw, with_loop }

with scenarios

test "a canceled call sends nothing more, and the others carry on" {
  with_loop(() => {
    expect send("a", "1 draw loop 0 1 1\n2 draw loop 8 9 1\n3 cancel 1\n")
      == "1 canceled\n3 ok\n2 rough 6 6\n2 exact 0 6 6\n2 done\n"
  })
}

test "a call that has ended can be canceled, and one that's yet to come can't" {
  with_loop(() => {
    _ = send("a", "1 draw loop 0 1 1\n")
    expect send("a", "2 cancel 1\n3 cancel 3\n4 cancel 5\n5 cancel\n")
      == "2 ok\n3 error bad_arguments\n4 error bad_arguments\n5 error bad_arguments\n"
  })
}

test "a call can be canceled partway through" {
  with_loop(() => {
    socket = send_unread(wide_draw)
    socket.add("2 cancel 1\n")
    received = read_to_end(socket)
    expect 0 < received.count("1 exact ") < 128
    expect received.ends_with("\n1 canceled\n2 ok\n")
  })
}

test "a client that stops reading holds nobody up, and only it can cancel its calls" {
  with_loop(() => {
    slow = send_unread(wide_draw)
    expect send("other", "2 cancel 1\n3 draw loop 0 1 1\n")
      == "2 ok\n3 rough 1 1\n3 exact 0 1 1\n3 done\n"
    received = read_to_end(slow)
    expect received.count("1 exact ") == 128
    expect received.ends_with("\n1 done\n")
  })
}
