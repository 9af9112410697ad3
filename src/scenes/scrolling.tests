// What a view puts first, and what it drops.
import server/scenarios
import ../main { read_to_end, send, send_unread, wide_draw, with_loop, with_server }

with scenarios

test "a visible track is finished before a hidden one is begun" {
  with_loop(() => {
    expect send("a", "1 track bare 0\n2 view 0 12 loop\n") == "1 ok\n2 ok\n"
    expect send("a", "3 draw bare 0 1 1\n4 draw loop 12 13 1\n5 draw loop 0 1 1\n").lines() == [
      "5 rough 1 1", "5 exact 0 1 1", "5 done", "3 rough 0 0", "4 rough 0 0", "3 exact 0 0 0",
      "3 done", "4 exact 0 0 0", "4 done",
    ]
  })
}

test "a draw that comes into view overtakes one that's under way" {
  with_loop(() => {
    socket = send_unread(wide_draw)
    socket.add("2 draw loop 20 30 1\n3 view 20 30 loop\n")
    received = read_to_end(socket)
    expect received.contains("\n3 ok\n2 rough 0 0\n2 exact 0 0 0\n2 done\n1 exact ")
    expect received.count("1 exact ") == 128
  })
}

test "a draw that's scrolled past is dropped, even partway through" {
  with_loop(() => {
    socket = send_unread("1 view 0 12 loop\n2 draw loop 0 12 65536\n3 draw loop 24 36 1\n")
    socket.add("4 view 12 24 loop\n")
    received = read_to_end(socket)
    expect 0 < received.count("2 exact ") < 128
    expect received.ends_with("\n2 dropped\n4 ok\n3 rough 0 0\n3 exact 0 0 0\n3 done\n")
  })
}

test "a view shows all of its tracks, however many it has" {
  with_loop(() => {
    others = List.filled_by(300, n => "other-{n}").join(" ")
    expect send("a", "1 view 0 12 loop\n2 draw loop 0 1 1\n3 view 0 12 {others} loop\n")
      == "1 ok\n3 ok\n2 rough 1 1\n2 exact 0 1 1\n2 done\n"
  })
}

test "a view needs a stretch, and may have no tracks" {
  with_server(() => {
    expect send("a", "1 view 5 5 a\n2 view 5\n3 view 5 6\n")
      == "1 error bad_arguments\n2 error bad_arguments\n3 ok\n"
  })
}
