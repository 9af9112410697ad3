// Supplying tracks.
import server/scenarios
import ../main { send, source_request, with_server }

with scenarios

test "a track's clips are checked, and a refusal leaves the connection usable" {
  (clip, reply) = each(
    ("kick 10 20 0 3 reversed -0.5", "ok"),
    ("kick 10 1099511627776 2 3 forward 1000", "ok"),
    ("snare 10 20 0 3 forward 1", "error no_such_source"),
    ("kick 10 20 0 4 forward 1", "error outside_source"),
    ("kick 9 20 0 3 forward 1", "error clips_overlap"),
    ("kick 10 10 0 3 forward 1", "error bad_clip"),
    ("kick 10 20 3 3 forward 1", "error bad_clip"),
    ("kick 10 20 -1 3 forward 1", "error bad_clip"),
    ("kick 10 1099511627777 0 3 forward 1", "error bad_clip"),
    ("kick 10 20 0 3 sideways 1", "error bad_clip"),
    ("kick 10 20 0 3 forward 1000.5", "error bad_clip"),
    ("kick 10 20 0 3 forward 0.1234567", "error bad_clip"),
    ("kick 10 20 0 3 forward", "error bad_clip"),
  )
  with_server(() => {
    expect send("a", source_request(1, "kick", [1, 2, 3])) == "1 ok\n"
    expect send("a", "2 track drums 2\n{clip}\nkick 0 10 0 3 forward 1\n3 track bare 0\n")
      == "2 {reply}\n3 ok\n"
  })
}

test "a track may use several sources, and its first clip that's wrong decides a refusal" {
  with_server(() => {
    _ = send("a", source_request(1, "kick", [1]) + source_request(2, "hat", [2]))
    (outside, missing) = ("kick 0 1 0 2 forward 1\n", "snare 1 2 0 1 forward 1\n")
    expect send("a", "3 track t 2\n{outside}{missing}4 track t 2\n{missing}{outside}")
      == "3 error outside_source\n4 error no_such_source\n"

    clips = "hat 0 1 0 1 forward 1\r\n kick  1 2 0 1 forward 1\nhat 2 3 0 1 forward 2\n"
    expect send("a", "5 track t 3\n{clips}6 draw t 0 3 3\n")
      == "5 ok\n6 rough 1 4\n6 exact 0 2 2 1 1 4 4\n6 done\n"
  })
}
