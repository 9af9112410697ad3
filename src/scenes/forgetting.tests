// Forgetting sources and tracks.
import runtime
import tasks
import server/scenarios
import ../main { send, source_request, with_flat_tracks, with_loop, with_server }

with scenarios

test "a source can be forgotten once no track uses it, and its name is then free" {
  with_loop(() => {
    expect send("a", "1 forget source take\n") == "1 error source_in_use\n"
    expect send("a", "2 forget track loop\n3 forget source take\n") == "2 ok\n3 ok\n"
    expect send("a", "4 forget track loop\n5 forget source take\n6 forget take\n")
      == "4 error no_such_track\n5 error no_such_source\n6 error bad_arguments\n"
    expect send("a", source_request(7, "take", [1])) == "7 ok\n"
  })
}

test "a draw outlives its track and its source" {
  with_loop(() => {
    expect send("a", "1 draw loop 0 3 1\n2 forget track loop\n3 forget source take\n")
      == "2 ok\n3 ok\n1 rough -2 3\n1 exact 0 -2 3\n1 done\n"
  })
}

test "a source isn't both forgotten and put to use at once" {
  fade = each("", " in 1 linear")
  with_server(() => {
    _ = send("setup", source_request(1, "kick", [1]))
    requests = ["1 forget source kick\n", "1 track drums 1\nkick 0 1 0 1 forward 1{fade}\n"]
    replies = simulate(only: [], () => tasks.map_index(2, i => send("client-{i}", requests[i])))
    expect replies == ["1 ok\n", "1 error no_such_source\n"]
      or replies == ["1 error source_in_use\n", "1 ok\n"]
  })
}

test "a full server refuses sources and tracks, reads past them, and still draws and forgets" {
  with_loop(() => {
    runtime.simulate_memory_shortage(true)
    requests = "1 source a s16 2\na\nb\n2 track loop 2\ntake 0 1 0 1 forward 1\nnonsense\n"
    expect send("a", requests + "3 draw loop 0 3 1\n4 forget track loop\n")
      == "1 error full\n2 error full\n4 ok\n3 rough -2 3\n3 exact 0 -2 3\n3 done\n"
  })
}

test "a source can be forgotten once its last track is replaced with one that doesn't use it" {
  with_flat_tracks(() => {
    expect send("b", "1 forget track u\n") == "1 ok\n"
    expect send("a", "1 forget source flat\n2 track t 0\n3 forget source flat\n4 draw t 0 8 1\n")
      == "1 error source_in_use\n2 ok\n3 ok\n4 rough 0 0\n4 exact 0 0 0\n4 done\n"
  })
}
