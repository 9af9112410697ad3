// Drawing outlines.
import tasks
import server/scenarios
import ../main { send, with_loop }

with scenarios

test "a draw gives the lowest and highest edited sample under each column" {
  with_loop(() => {
    expect send("a", "1 draw loop 0 12 6\n")
      == "1 rough -4 6\n1 exact 0 -2 1 1 3 -2 3 0 0 -4 6 2 6\n1 done\n"
    expect send("a", "2 draw loop 11 13 4\n") == "2 rough 0 6\n2 exact 0 6 6 6 6 0 0 0 0\n2 done\n"
  })
}

test "every rough outline comes before any exact one" {
  with_loop(() => {
    expect send("a", "1 draw loop 0 3 1\n2 draw loop 8 9 1\n")
      == "1 rough -2 3\n2 rough 6 6\n1 exact 0 -2 3\n1 done\n2 exact 0 6 6\n2 done\n"
  })
}

test "half a request doesn't hold up the calls before it" {
  with_loop(() => {
    expect send("a", "1 draw loop 0 1 1\n2 draw lo") == "1 rough 1 1\n1 exact 0 1 1\n1 done\n"
    expect send("a", "op 8 9 1\n") == "2 rough 6 6\n2 exact 0 6 6\n2 done\n"
  })
}

test "a track that's refused leaves the old one as it was" {
  with_loop(() => {
    expect send(
      "a",
      "1 track loop 2\ntake 0 2 0 1 forward 1\ntake 1 3 0 1 forward 1\n2 draw loop 0 3 1\n",
    ) == "1 error clips_overlap\n2 rough -2 3\n2 exact 0 -2 3\n2 done\n"
  })
}

test "a draw keeps the track that it began with" {
  with_loop(() => {
    expect send("a", "1 draw loop 0 1 1\n2 track loop 0\n3 draw loop 0 1 1\n")
      == "2 ok\n1 rough 1 1\n3 rough 0 0\n1 exact 0 1 1\n1 done\n3 exact 0 0 0\n3 done\n"
  })
}

test "a draw that races with edits shows one version of the track" {
  with_loop(() => {
    requests = [
      "1 draw loop 0 1 1\n",
      "1 track loop 0\n",
      "1 track loop 1\ntake 0 1 3 4 forward 1\n",
    ]
    replies = simulate(only: [], () => tasks.map_index(3, i => send("client-{i}", requests[i])))
    expect [0, 1, 3].any(n => replies[0] == "1 rough {n} {n}\n1 exact 0 {n} {n}\n1 done\n")
    expect replies[1..] == ["1 ok\n", "1 ok\n"]
  })
}

test "a draw that can't be made is refused" {
  arguments = each("loop 5 5 1", "loop -1 5 1", "loop 0 5 0", "loop 0 5 65537", "loop 0 5", "")
  with_loop(() => {
    expect send("a", "1 draw {arguments}\n2 draw lead 0 5 1\n")
      == "1 error bad_arguments\n2 error no_such_track\n"
  })
}
