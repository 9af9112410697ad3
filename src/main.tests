// These tests run the real main on a simulated network and clock, so a wait takes no time and a
// race can be repeated.
import net
import runtime
import tasks
import server/scenarios { checkpoint, close, send_sigterm, wait, write_bytes }
import ./source { overlap, page_size }

with scenarios

fn with_server(scenario: fn()) { scenarios.run(main, settings: ["--port", "8090"], scenario) }

// Sends bytes on the named connection, which stays open, and returns what arrives within a second.
fn send(connection: Str, bytes: [u8]) -> Text {
  write_bytes(connection, bytes, 1s).bytes().utf8_lossy()
}

fn source_request(id: Int, name: Str, samples: [i16]) -> List<u8> {
  var bytes = concat(["{id} source {name} s16 {samples.size}\n"])
  for sample in samples { bytes.put_le16(u16.wrap(sample)) }
  bytes
}

// ## Sources

test "a source's name is taken once, and a refusal leaves the connection usable" {
  with_server(() => {
    expect send("a", source_request(1, "kick", [10, 10, -3])) == "1 ok\n"
    expect send("b", source_request(1, "kick", [10]) + source_request(2, "snare", [1]))
      == "1 error source_exists\n2 ok\n"
  })
}

test "of the clients that supply a source at once, just one gets its name" {
  with_server(() => {
    request = source_request(1, "kick", [1, 2, 3])
    replies = simulate(only: [], () => tasks.map_index(3, i => send("client-{i}", request)))
    expect replies.sorted() == ["1 error source_exists\n", "1 error source_exists\n", "1 ok\n"]
  })
}

test "a source that's cut off isn't kept" {
  with_server(() => {
    expect send("a", "1 source kick s16 2\nab") == ""
    close("a")
    expect send("b", source_request(1, "kick", [1])) == "1 ok\n"
  })
}

// Samples on each side of a page's edge, and of the end of its overlap, and the last of all.
fn clicks_in(width: Int, size: Int) -> List<Int> {
  [-1, 0, overlap - 1, overlap].map(step => page_size(width) + step).filter(at => at < size - 1)
    + [size - 1]
}

test "long sources that arrive at once, in pieces, each keep their own samples in order" {
  extra = each(0, 1, overlap, overlap + 2)
  with_server(() => {
    _ = tasks.map_index(2, n => {
      (width, size) = (2 + n, page_size(2 + n) + extra)
      var samples = List.filled(width * size, u8(0))
      for at in clicks_in(width, size) { samples[width * at] = u8(5 + n) }
      expect send("client-{n}", concat([
        "1 source take-{n} s{8 * width} {size}\n",
        samples[..1001],
      ])) == ""
      expect send("client-{n}", concat([
        samples[1001..],
        "2 track t-{n} 1\ntake-{n} 0 {size} 0 {size} forward 1\n",
      ])) == "1 ok\n2 ok\n"
      expect send("client-{n}", "3 hunt t-{n} 0 {size} 0 0 1\n")
        == clicks_in(width, size).map(at => "3 overload {at} {at + 1} {5 + n} {5 + n}\n").join("")
          + "3 done\n"
    })
  })
}

// ## Tracks

test "a track's clips are checked, and a refusal leaves the connection usable" {
  (clip, reply) = each(
    ("kick 10 20 0 3 reversed -0.5", "ok"),
    ("kick 10 1099511627776 2 3 forward 1000", "ok"),
    ("snare 10 20 0 3 forward 1", "error no_such_source"),
    ("kick 10 20 0 4 forward 1", "error outside_source"),
    ("kick 9 20 0 3 forward 1", "error clips_overlap"),
    ("kick 10 10 0 3 forward 1", "error bad_clip"),
    ("kick 10 20 3 3 forward 1", "error bad_clip"),
    ("kick 10 20 -1 3 forward 1", "error bad_clip"),
    ("kick 10 1099511627777 0 3 forward 1", "error bad_clip"),
    ("kick 10 20 0 3 sideways 1", "error bad_clip"),
    ("kick 10 20 0 3 forward 1000.5", "error bad_clip"),
    ("kick 10 20 0 3 forward 0.1234567", "error bad_clip"),
    ("kick 10 20 0 3 forward", "error bad_clip"),
  )
  with_server(() => {
    expect send("a", source_request(1, "kick", [1, 2, 3])) == "1 ok\n"
    expect send("a", "2 track drums 2\n{clip}\nkick 0 10 0 3 forward 1\n3 track bare 0\n")
      == "2 {reply}\n3 ok\n"
  })
}

test "a track may use several sources, and its first clip that's wrong decides a refusal" {
  with_server(() => {
    _ = send("a", source_request(1, "kick", [1]) + source_request(2, "hat", [2]))
    (outside, missing) = ("kick 0 1 0 2 forward 1\n", "snare 1 2 0 1 forward 1\n")
    expect send("a", "3 track t 2\n{outside}{missing}4 track t 2\n{missing}{outside}")
      == "3 error outside_source\n4 error no_such_source\n"

    clips = "hat 0 1 0 1 forward 1\r\n kick  1 2 0 1 forward 1\nhat 2 3 0 1 forward 2\n"
    expect send("a", "5 track t 3\n{clips}6 draw t 0 3 3\n")
      == "5 ok\n6 rough 1 4\n6 exact 0 2 2 1 1 4 4\n6 done\n"
  })
}

// ## Drawing

// Supplies the track `loop`, which plays 1, -2, 3 forward and then backward at twice the level,
// with a silence between. The clicks on each side of those samples are trimmed out.
fn with_loop(scenario: fn()) {
  with_server(() => {
    clips = "take 0 6 1 4 forward 1\ntake 8 12 1 4 reversed 2\n"
    take_request = source_request(1, "take", [30_000, 1, -2, 3, -30_000])
    expect send("setup", concat([take_request, "2 track loop 2\n{clips}"])) == "1 ok\n2 ok\n"
    scenario()
  })
}

test "a draw gives the lowest and highest edited sample under each column" {
  with_loop(() => {
    expect send("a", "1 draw loop 0 12 6\n")
      == "1 rough -4 6\n1 exact 0 -2 1 1 3 -2 3 0 0 -4 6 2 6\n1 done\n"
    expect send("a", "2 draw loop 11 13 4\n") == "2 rough 0 6\n2 exact 0 6 6 6 6 0 0 0 0\n2 done\n"
  })
}

test "every rough outline comes before any exact one" {
  with_loop(() => {
    expect send("a", "1 draw loop 0 3 1\n2 draw loop 8 9 1\n")
      == "1 rough -2 3\n2 rough 6 6\n1 exact 0 -2 3\n1 done\n2 exact 0 6 6\n2 done\n"
  })
}

test "half a request doesn't hold up the calls before it" {
  with_loop(() => {
    expect send("a", "1 draw loop 0 1 1\n2 draw lo") == "1 rough 1 1\n1 exact 0 1 1\n1 done\n"
    expect send("a", "op 8 9 1\n") == "2 rough 6 6\n2 exact 0 6 6\n2 done\n"
  })
}

test "a track that's refused leaves the old one as it was" {
  with_loop(() => {
    expect send(
      "a",
      "1 track loop 2\ntake 0 2 0 1 forward 1\ntake 1 3 0 1 forward 1\n2 draw loop 0 3 1\n",
    ) == "1 error clips_overlap\n2 rough -2 3\n2 exact 0 -2 3\n2 done\n"
  })
}

test "a draw keeps the track that it began with" {
  with_loop(() => {
    expect send("a", "1 draw loop 0 1 1\n2 track loop 0\n3 draw loop 0 1 1\n")
      == "2 ok\n1 rough 1 1\n3 rough 0 0\n1 exact 0 1 1\n1 done\n3 exact 0 0 0\n3 done\n"
  })
}

test "a draw that races with edits shows one version of the track" {
  with_loop(() => {
    requests = [
      "1 draw loop 0 1 1\n",
      "1 track loop 0\n",
      "1 track loop 1\ntake 0 1 3 4 forward 1\n",
    ]
    replies = simulate(only: [], () => tasks.map_index(3, i => send("client-{i}", requests[i])))
    expect [0, 1, 3].any(n => replies[0] == "1 rough {n} {n}\n1 exact 0 {n} {n}\n1 done\n")
    expect replies[1..] == ["1 ok\n", "1 ok\n"]
  })
}

test "a draw that can't be made is refused" {
  arguments = each("loop 5 5 1", "loop -1 5 1", "loop 0 5 0", "loop 0 5 65537", "loop 0 5", "")
  with_loop(() => {
    expect send("a", "1 draw {arguments}\n2 draw lead 0 5 1\n")
      == "1 error bad_arguments\n2 error no_such_track\n"
  })
}

// ## Fades

// Supplies `flat`, which is eight samples of 1000, `take`, whose middle is between two clicks, and
// `big`, which is one sample of two billion.
fn with_fade_sources(scenario: fn()) {
  with_server(() => {
    requests = concat([
      source_request(1, "flat", [1000; 8]),
      source_request(2, "take", [30_000, 100, 200, 300, -30_000]),
      "3 source big s32 1\n",
      u32(2_000_000_000).le_bytes(),
    ])
    expect send("setup", requests) == "1 ok\n2 ok\n3 ok\n"
    scenario()
  })
}

// Replaces the track `t` with these lines, and returns the reply.
fn send_track(id: Int, clips: Str) -> Text {
  send("a", "{id} track t {clips.lines().size}\n{clips}\n")
}

const fading_out = "flat 0 5 0 8 forward 1 out 3 linear"

test "fades and crossfades play the right sample at each position" {
  (clips, samples) = each(
    ("flat 0 8 0 8 forward 1 in 3 linear out 4 linear", "250 500 750 1000 800 600 400 200"),
    ("take 0 6 1 4 reversed 0.505 in 3 linear out 1 linear", "38 51 38 152 101 26"),
    ("flat 0 4 0 8 forward -1 in 3 power out 0 linear", "-500 -707 -866 -1000"),
    ("big 0 2 0 1 forward 1000 in 2 linear", "666666000000 1333332000000"),
    ("big 0 2 0 1 forward 1000 out 2 power", "1632992000000 1154700000000"),
    ("flat 2 7 0 8 forward 1 in 3 linear\n{fading_out}", "1000 1000 1000 1000 1000 1000 1000"),
    ("flat 2 7 0 8 forward -1 in 3 linear\n{fading_out}", "1000 1000 500 0 -500 -1000 -1000"),
    ("flat 3 8 0 8 forward 1 in 4 linear\n{fading_out}", "1000 1000 750 700 650 600 800 1000"),
    ("flat  0 3 0 8 forward 1 in 1 linear  out 1 power\r", "500 1000 707"),
  )
  with_fade_sources(() => {
    expect send_track(1, clips) == "1 ok\n"
    pairs = samples.words().map(sample => "{sample} {sample}")
    expect send("a", "2 draw t 0 {pairs.size} {pairs.size}\n").lines()[1]
      == "2 exact 0 {pairs.join(" ")}"
  })
}

test "a column has the extremes of its faded samples" {
  with_fade_sources(() => {
    expect send_track(1, "flat 0 8 0 8 forward 1 in 3 linear out 4 linear") == "1 ok\n"
    expect send("a", "2 draw t 0 8 2\n") == "2 rough 200 1000\n2 exact 0 250 1000 200 800\n2 done\n"
    expect send_track(3, "flat 2 7 0 8 forward -1 in 3 linear\n{fading_out}") == "3 ok\n"
    expect send("a", "4 draw t 2 5 1\n") == "4 rough -500 500\n4 exact 0 -500 500\n4 done\n"
  })
}

test "a hunt finds what only a crossfade's sum makes, and nothing that's taken away" {
  with_fade_sources(() => {
    _ = send_track(1, "flat 0 5 0 8 forward 30 out 3 power\nflat 2 7 0 8 forward 30 in 3 power")
    expect send("a", "2 hunt t 0 7 -32768 32767 1\n").lines() == [
      "2 overload 2 3 40981 40981",
      "2 overload 3 4 42426 42426",
      "2 overload 4 5 40981 40981",
      "2 done",
    ]

    expect send_track(3, "flat 0 3 0 8 forward 40 in 3 linear") == "3 ok\n"
    expect send("a", "4 hunt t 0 7 -32768 32767 1\n") == "4 done\n"

    // Each of these plays 50,000 at position 1, and one is upside down.
    clips = "flat 0 2 0 8 forward 100 out 1 linear\nflat 1 3 0 8 forward -100 in 1 linear"
    expect send_track(5, clips) == "5 ok\n"
    expect send("a", "6 hunt t 1 2 0 0 1\n") == "6 done\n"
  })
}

test "trimmed sound doesn't appear in a crossfade" {
  with_fade_sources(() => {
    clips = "take 0 100 1 4 forward 1 out 100 linear\ntake 1 101 1 4 reversed 1 in 100 linear"
    expect send_track(1, clips) == "1 ok\n"
    expect send("a", "2 hunt t 0 101 0 300 1\n") == "2 done\n"
  })
}

test "a track with a bad fade or overlap is refused, and draws as it did before" {
  (clips, why) = each(
    ("{fading_out}\nflat 2 7 0 8 forward 1 in 2 linear", "clips_overlap"),
    ("flat 0 3 0 8 forward 1 out 3 linear\nflat 0 7 0 8 forward 1 in 3 linear", "clips_overlap"),
    ("flat 0 5 0 8 forward 1 in 3 linear out 3 linear", "bad_clip"),
    ("flat 0 5 0 8 forward 1 out 1 linear in 1 linear", "bad_clip"),
    ("flat 0 5 0 8 forward 1 in 1 linear in 1 linear", "bad_clip"),
    ("flat 0 5 0 8 forward 1 in 1 linear out 1 linear out", "bad_clip"),
    ("flat 0 5 0 8 forward 1 in 2", "bad_clip"),
    ("flat 0 5 0 8 forward 1 in -1 linear", "bad_clip"),
    ("flat 0 5 0 8 forward 1 in 2 cosine", "bad_clip"),
    ("flat 0 5 0 8 forward 1 in 0 cosine", "bad_clip"),
    ("flat 0 5 0 8 forward 1 in 4294967297 linear", "bad_clip"),
    ("flat 0 5000000 0 8 forward 1 in 4194305 linear", "bad_clip"),
  )
  with_fade_sources(() => {
    expect send_track(1, "flat 0 1 0 8 forward 1 in 1 linear") == "1 ok\n"
    expect send_track(2, clips) == "2 error {why}\n"
    expect send("a", "3 draw t 0 1 1\n") == "3 rough 500 500\n3 exact 0 500 500\n3 done\n"
  })
}

test "fades are too long only if nothing else is wrong with the clips" {
  most = List.filled_by(16, n => "flat {n << 22} {(n + 1) << 22} 0 8 forward 1 in 4194304 linear\n")
  (last, why) = each(
    ("flat 67108864 67108865 0 8 forward 1 in 1 linear", "fades_too_long"),
    ("flat 67108863 67108865 0 8 forward 1 in 1 linear", "clips_overlap"),
    ("flat 67108864 67108865 0 9 forward 1 in 1 linear", "outside_source"),
    ("snare 67108864 67108865 0 8 forward 1 in 1 linear", "no_such_source"),
    ("flat 67108864 67108865 0 8 forward 1 in 2 linear", "bad_clip"),
  )
  with_fade_sources(() => {
    expect send_track(1, most.join("") + last) == "1 error {why}\n"
  })
}

test "a draw keeps the fades that it began with" {
  with_fade_sources(() => {
    expect send_track(1, "flat 0 1 0 8 forward 1 in 1 linear") == "1 ok\n"
    edit_request = "3 track t 1\nflat 0 1 0 8 forward 1 in 1 power\n"
    expect send("a", "2 draw t 0 1 1\n{edit_request}4 draw t 0 1 1\n").lines() == [
      "3 ok", "2 rough 500 500", "4 rough 707 707", "2 exact 0 500 500", "2 done",
      "4 exact 0 707 707", "4 done",
    ]
  })
}

// ## Canceling

test "a canceled call sends nothing more, and the others carry on" {
  with_loop(() => {
    expect send("a", "1 draw loop 0 1 1\n2 draw loop 8 9 1\n3 cancel 1\n")
      == "1 canceled\n3 ok\n2 rough 6 6\n2 exact 0 6 6\n2 done\n"
  })
}

test "a call that has ended can be canceled, and one that's yet to come can't" {
  with_loop(() => {
    _ = send("a", "1 draw loop 0 1 1\n")
    expect send("a", "2 cancel 1\n3 cancel 3\n4 cancel 5\n5 cancel\n")
      == "2 ok\n3 error bad_arguments\n4 error bad_arguments\n5 error bad_arguments\n"
  })
}

// Its outline is too large for a connection's buffers.
const wide_draw = "1 draw loop 0 12 65536\n"

// Sends requests on a new connection, and leaves the replies unread.
fn send_unread(requests: Str) -> net.Conn {
  socket = net.connect("127.0.0.1", 8090)
  socket.add(requests)
  wait(1s)
  socket
}

// Closes the sending side, and returns all that the server sends until it closes too.
fn read_to_end(socket: net.Conn) -> Text {
  Net.shutdown(socket)
  var received = List<u8>()
  while socket.next() is some(bytes) { received.extend(bytes) }
  received.utf8_lossy()
}

test "a call can be canceled partway through" {
  with_loop(() => {
    socket = send_unread(wide_draw)
    socket.add("2 cancel 1\n")
    received = read_to_end(socket)
    expect 0 < received.count("1 exact ") < 128
    expect received.ends_with("\n1 canceled\n2 ok\n")
  })
}

test "a client that stops reading holds nobody up, and only it can cancel its calls" {
  with_loop(() => {
    slow = send_unread(wide_draw)
    expect send("other", "2 cancel 1\n3 draw loop 0 1 1\n")
      == "2 ok\n3 rough 1 1\n3 exact 0 1 1\n3 done\n"
    received = read_to_end(slow)
    expect received.count("1 exact ") == 128
    expect received.ends_with("\n1 done\n")
  })
}

// ## Scrolling

test "a visible track is finished before a hidden one is begun" {
  with_loop(() => {
    expect send("a", "1 track bare 0\n2 view 0 12 loop\n") == "1 ok\n2 ok\n"
    expect send("a", "3 draw bare 0 1 1\n4 draw loop 12 13 1\n5 draw loop 0 1 1\n").lines() == [
      "5 rough 1 1", "5 exact 0 1 1", "5 done", "3 rough 0 0", "4 rough 0 0", "3 exact 0 0 0",
      "3 done", "4 exact 0 0 0", "4 done",
    ]
  })
}

test "a draw that comes into view overtakes one that's under way" {
  with_loop(() => {
    socket = send_unread(wide_draw)
    socket.add("2 draw loop 20 30 1\n3 view 20 30 loop\n")
    received = read_to_end(socket)
    expect received.contains("\n3 ok\n2 rough 0 0\n2 exact 0 0 0\n2 done\n1 exact ")
    expect received.count("1 exact ") == 128
  })
}

test "a draw that's scrolled past is dropped, even partway through" {
  with_loop(() => {
    socket = send_unread("1 view 0 12 loop\n2 draw loop 0 12 65536\n3 draw loop 24 36 1\n")
    socket.add("4 view 12 24 loop\n")
    received = read_to_end(socket)
    expect 0 < received.count("2 exact ") < 128
    expect received.ends_with("\n2 dropped\n4 ok\n3 rough 0 0\n3 exact 0 0 0\n3 done\n")
  })
}

test "a view shows all of its tracks, however many it has" {
  with_loop(() => {
    others = List.filled_by(300, n => "other-{n}").join(" ")
    expect send("a", "1 view 0 12 loop\n2 draw loop 0 1 1\n3 view 0 12 {others} loop\n")
      == "1 ok\n3 ok\n2 rough 1 1\n2 exact 0 1 1\n2 done\n"
  })
}

test "a view needs a stretch, and may have no tracks" {
  with_server(() => {
    expect send("a", "1 view 5 5 a\n2 view 5\n3 view 5 6\n")
      == "1 error bad_arguments\n2 error bad_arguments\n3 ok\n"
  })
}

// ## Hunting

test "a hunt reports the overloads in the edited sound, and not those that were trimmed out" {
  with_loop(() => {
    expect send("a", "1 hunt loop 0 99 -3 3 1\n")
      == "1 overload 8 9 6 6\n1 overload 9 10 -4 -4\n1 overload 11 12 6 6\n1 done\n"
    expect send("a", "2 hunt loop 0 12 -3 3 3\n")
      == "2 overload 8 11 -4 6\n2 overload 11 12 6 6\n2 done\n"
    expect send("a", "3 hunt loop 0 1099511627776 -4 6 1\n") == "3 done\n"
  })
}

test "hunts wait for draws, go visible first, and outlast scrolling" {
  with_loop(() => {
    hunts = "2 hunt loop 8 9 0 0 1\n3 hunt loop 0 99 -4 6 1\n"
    expect send("a", "1 view 0 12 loop\n{hunts}4 view 20 30 loop\n5 draw loop 0 1 1\n")
      == "1 ok\n4 ok\n5 rough 1 1\n5 exact 0 1 1\n5 done\n3 done\n2 overload 8 9 6 6\n2 done\n"
  })
}

test "a hunt is only visible while what it has left to search is on the screen" {
  with_loop(() => {
    hunts = "2 hunt loop 8 9 0 0 1\n3 hunt loop 0 12 -3 3 1\n"
    expect send("a", "1 view 9 10 loop\n{hunts}").lines() == [
      "1 ok",
      "3 overload 8 9 6 6",
      "3 overload 9 10 -4 -4",
      "2 overload 8 9 6 6",
      "2 done",
      "3 overload 11 12 6 6",
      "3 done",
    ]
  })
}

test "a hunt that would go on for days can be canceled" {
  with_loop(() => {
    socket = send_unread(
      "1 track drone 1\ntake 0 1099511627776 0 1 forward 1\n2 hunt drone 0 1099511627776 0 0 1\n"
    )
    socket.add("3 cancel 2\n")
    expect read_to_end(socket).ends_with(" 30000 30000\n2 canceled\n3 ok\n")
  })
}

test "a hunt that can't be made is refused" {
  arguments = each("loop 5 5 0 0 1", "loop 0 5 1 0 1", "loop 0 5 0 0 0", "loop 0 5 0 0")
  with_loop(() => {
    expect send("a", "1 hunt {arguments}\n2 hunt lead 0 5 0 0 1\n")
      == "1 error bad_arguments\n2 error no_such_track\n"
  })
}

// ## Forgetting

test "a source can be forgotten once no track uses it, and its name is then free" {
  with_loop(() => {
    expect send("a", "1 forget source take\n") == "1 error source_in_use\n"
    expect send("a", "2 forget track loop\n3 forget source take\n") == "2 ok\n3 ok\n"
    expect send("a", "4 forget track loop\n5 forget source take\n6 forget take\n")
      == "4 error no_such_track\n5 error no_such_source\n6 error bad_arguments\n"
    expect send("a", source_request(7, "take", [1])) == "7 ok\n"
  })
}

test "a draw outlives its track and its source" {
  with_loop(() => {
    expect send("a", "1 draw loop 0 3 1\n2 forget track loop\n3 forget source take\n")
      == "2 ok\n3 ok\n1 rough -2 3\n1 exact 0 -2 3\n1 done\n"
  })
}

test "a source isn't both forgotten and put to use at once" {
  fade = each("", " in 1 linear")
  with_server(() => {
    _ = send("setup", source_request(1, "kick", [1]))
    requests = ["1 forget source kick\n", "1 track drums 1\nkick 0 1 0 1 forward 1{fade}\n"]
    replies = simulate(only: [], () => tasks.map_index(2, i => send("client-{i}", requests[i])))
    expect replies == ["1 ok\n", "1 error no_such_source\n"]
      or replies == ["1 error source_in_use\n", "1 ok\n"]
  })
}

test "a full server refuses sources and tracks, reads past them, and still draws and forgets" {
  with_loop(() => {
    runtime.simulate_memory_shortage(true)
    requests = "1 source a s16 2\na\nb\n2 track loop 2\ntake 0 1 0 1 forward 1\nnonsense\n"
    expect send("a", requests + "3 draw loop 0 3 1\n4 forget track loop\n")
      == "1 error full\n2 error full\n4 ok\n3 rough -2 3\n3 exact 0 -2 3\n3 done\n"
  })
}

// ## Watching

// Supplies `flat`, which is eight samples of 1000, and the tracks `t` and `u`, which each play it.
fn with_flat_tracks(scenario: fn()) {
  with_server(() => {
    tracks = track_request(2, "t", gain: 1) + track_request(3, "u", gain: 1)
    expect send("setup", concat([source_request(1, "flat", [1000; 8]), tracks]))
      == "1 ok\n2 ok\n3 ok\n"
    scenario()
  })
}

fn track_request(id: Int, name: Str, gain: Int = 2) -> Text {
  "{id} track {name} 1\nflat 0 8 0 8 forward {gain}\n"
}

fn flat_outline(id: Int, level: Int = 1000) -> Text {
  "{id} rough {level} {level}\n{id} exact 0 {level} {level}\n{id} done\n"
}

fn start_watching(connection: Str, id: Int) {
  expect send(connection, "{id} watch\n") == "{id} ok\n"
}

fn draw_flat(connection: Str, id: Int, name: Str, level: Int = 1000) {
  expect send(connection, "{id} draw {name} 0 8 1\n") == flat_outline(id, level)
}

fn edit_on_b(id: Int, name: Str) { expect send("b", track_request(id, name)) == "{id} ok\n" }

test "a watcher is told once when the track that it drew is replaced or forgotten" {
  with_flat_tracks(() => {
    start_watching("a", 1)
    expect send("a", "2 draw t 0 8 1\n") == "2 rough 1000 1000\n2 exact 0 1000 1000\n2 done\n"
    edit_on_b(1, "t")
    expect send("a", "") == "2 stale\n"
    edit_on_b(2, "t")
    expect send("a", "") == ""
    draw_flat("a", 3, "t", 2000)
    expect send("b", "3 forget track t\n") == "3 ok\n"
    expect send("a", "") == "3 stale\n"
  })
}

test "only the latest draw of each track gets a notice, and watching again changes nothing" {
  with_flat_tracks(() => {
    start_watching("a", 1)
    for (id, name) in [(2, "t"), (3, "u"), (4, "t")] { draw_flat("a", id, name) }
    start_watching("a", 5)
    edit_on_b(1, "t")
    expect send("a", "") == "4 stale\n"
    edit_on_b(2, "u")
    expect send("a", "") == "3 stale\n"
  })
}

test "the same clips count as an edit, and every watcher is told, the editor after its ok" {
  with_flat_tracks(() => {
    start_watching("a", 1)
    draw_flat("a", 2, "t")
    start_watching("b", 6)
    draw_flat("b", 7, "t")
    expect send("b", track_request(8, "t", gain: 1)) == "8 ok\n7 stale\n"
    expect send("a", "") == "2 stale\n"
  })
}

test "refused edits, refused draws and hunts don't count" {
  with_flat_tracks(() => {
    start_watching("a", 1)
    draw_flat("a", 2, "t")
    expect send("b", "1 track t 1\nflat 0 8 0 9 forward 1\n") == "1 error outside_source\n"
    expect send("a", "") == ""
    expect send("a", "3 draw t 0 8 0\n") == "3 error bad_arguments\n"
    expect send("a", "4 hunt t 0 8 -2000 2000 1\n") == "4 done\n"
    edit_on_b(2, "t")
    expect send("a", "") == "2 stale\n"
  })
}

test "a draw under way keeps the old clips, and its notice follows its last reply" {
  with_flat_tracks(() => {
    expect send("a", "1 watch\n2 draw t 0 8 1\n{track_request(3, "t")}")
      == "1 ok\n3 ok\n{flat_outline(2)}2 stale\n"
  })
}

test "a draw that's no longer on the screen gets its notice" {
  with_flat_tracks(() => {
    start_watching("a", 1)
    expect send("a", "2 view 0 8 t\n") == "2 ok\n"
    draw_flat("a", 3, "t")
    expect send("a", "4 view 100 108 u\n") == "4 ok\n"
    edit_on_b(1, "t")
    expect send("a", "") == "3 stale\n"
  })
}

test "a draw that was made without watching gets no notice" {
  with_flat_tracks(() => {
    expect send("a", "1 watch t\n") == "1 error bad_arguments\n"
    draw_flat("a", 2, "t")
    start_watching("a", 3)
    draw_flat("a", 4, "u")
    draw_flat("b", 1, "t")
    edit_on_b(2, "t")
    expect send("a", "") == "" and send("b", "") == ""
  })
}

test "a draw that's canceled gets no notice, even if it was done, and nor does an older one" {
  is_done = each(false, true)
  with_flat_tracks(() => {
    start_watching("a", 1)
    draw_flat("a", 2, "t")
    if is_done {
      draw_flat("a", 3, "t")
      expect send("a", "4 cancel 3\n") == "4 ok\n"
    } else {
      expect send("a", "3 draw t 0 8 1\n4 cancel 3\n") == "3 canceled\n4 ok\n"
    }

    edit_on_b(1, "t")
    expect send("a", "") == ""
  })
}

test "a draw that's already stale gets no notice once it's canceled" {
  with_flat_tracks(() => {
    expect send("a", "1 watch\n2 draw t 0 8 1\n{track_request(3, "t")}4 cancel 2\n")
      == "1 ok\n3 ok\n2 canceled\n4 ok\n"
  })
}

test "a draw that's dropped gets its notice afterward" {
  with_flat_tracks(() => {
    expect send("a", "1 watch\n2 view 0 8 t\n3 draw t 0 8 1\n{track_request(4, "t")}5 view 0 8 u\n")
      == "1 ok\n2 ok\n4 ok\n3 dropped\n5 ok\n3 stale\n"
  })
}

test "a newer draw takes the place of one whose notice is waiting" {
  with_flat_tracks(() => {
    received = send("a", "1 watch\n2 draw t 0 8 1\n{track_request(3, "t")}4 draw t 0 8 1\n")
    expect received.ends_with("\n2 done\n4 exact 0 2000 2000\n4 done\n")
    edit_on_b(1, "t")
    expect send("a", "") == "4 stale\n"
  })
}

test "a draw of a forgotten track doesn't take the place of one whose notice is waiting" {
  with_flat_tracks(() => {
    expect send("a", "1 watch\n2 draw t 0 8 1\n3 forget track t\n4 draw t 0 8 1\n")
      == "1 ok\n3 ok\n4 error no_such_track\n{flat_outline(2)}2 stale\n"
  })
}

test "a draw that's one call too many doesn't take an older one's place" {
  with_flat_tracks(() => {
    start_watching("a", 1)
    draw_flat("a", 2, "t")

    // The first of these never ends, so the others wait, and fill the queue.
    drone = "3 track drone 1\nflat 0 1099511627776 0 8 forward 1\n"
    hunts = List.filled_by(4096, n => "{4 + n} hunt drone 0 1099511627776 0 0 1\n").join("")
    cancels = List.filled_by(4096, n => "{6000 + n} cancel {4 + n}\n").join("")
    received = send("a", "{drone}{hunts}5000 draw t 0 8 1\n{cancels}")
    expect received.contains("\n5000 error too_many_calls\n")
    edit_on_b(1, "t")
    expect send("a", "") == "2 stale\n"
  })
}

test "a notice comes at once, however long the watcher was silent, or if it sent half a line" {
  (silence, partial) = each((5m, ""), (5s, "3 draw"))
  with_flat_tracks(() => {
    socket = send_unread("1 watch\n2 draw t 0 8 1\n")
    expect socket.next() == "1 ok\n{flat_outline(2)}".bytes
    socket.add(partial)
    wait(silence)
    start = Clock.monotonic()
    (_, took) = tasks.all(
      () => edit_on_b(1, "t"),
      () => {
        expect socket.next() == "2 stale\n".bytes
        Clock.monotonic() - start
      },
    )
    expect took < 100ms
  })
}

test "a notice doesn't wait for other calls to end" {
  with_flat_tracks(() => {
    socket = send_unread("1 watch\n2 draw t 0 8 1\n3 draw u 0 8 65536\n")
    edit_on_b(1, "t")
    received = read_to_end(socket)
    expect received.contains("\n2 stale\n3 exact ") and received.count("stale") == 1
  })
}

test "a watcher that isn't reading holds up no edit, and one that stops sending isn't kept open" {
  with_flat_tracks(() => {
    slow = send_unread("1 watch\n2 draw u 0 8 1\n3 draw t 0 8 65536\n")
    for id in 1..=3 { edit_on_b(id, "t") }
    received = read_to_end(slow)
    expect received.count(" 1000 1000") == 2 + 4096 + 65_536 and not received.contains("2000")
    expect received.ends_with("\n3 done\n3 stale\n") and received.count("stale") == 1
    edit_on_b(4, "u")
  })
}

// A simulated shortage leaves room to draw, but none for more watching.
test "a full server still tells its watchers" {
  with_flat_tracks(() => {
    start_watching("a", 1)
    runtime.simulate_memory_shortage(true)
    draw_flat("a", 2, "t")
    start_watching("a", 3)
    expect send("b", "1 forget track t\n") == "1 ok\n"
    expect send("a", "") == "2 stale\n"
  })
}

test "a watch that there's no memory for is refused, and its connection draws without it" {
  with_flat_tracks(() => {
    runtime.simulate_memory_shortage(true)
    expect send("a", "1 watch\n") == "1 error full\n"
    draw_flat("a", 2, "t")

    runtime.simulate_memory_shortage(false)
    start_watching("a", 3)
    draw_flat("a", 4, "u")
    for (id, name) in [(1, "t"), (2, "u")] { edit_on_b(id, name) }
    expect send("a", "") == "4 stale\n"
  })
}

test "a full server refuses a watcher's draw that it can't remember, until there's room" {
  count = each(63, 1023)
  with_flat_tracks(() => {
    _ = send("b", List.filled_by(count, n => "{1 + n} track bare-{n} 0\n").join(""))
    start_watching("a", 1)
    draws = List.filled_by(count, n => "{2 + n} draw bare-{n} 0 8 1\n").join("")
    expect send("a", draws).count(" done\n") == count
    runtime.simulate_memory_shortage(true)
    draw_flat("a", 2000, "t")
    expect send("a", "2001 draw u 0 8 1\n2002 draw v 0 8 1\n")
      == "2001 error full\n2002 error no_such_track\n"
    draw_flat("a", 2003, "t")

    runtime.simulate_memory_shortage(false)
    draw_flat("a", 2004, "u")
    for (id, name) in [(2000, "t"), (2001, "u")] { edit_on_b(id, name) }
    expect send("a", "") == "2003 stale\n2004 stale\n"
  })
}

// Draws `t` again at each notice, until there's a pause. Returns the level of each draw.
fn follow_edits(connection: Str) -> List<Int> {
  start_watching(connection, 1)
  var levels = List<Int>()
  loop {
    id = 2 + levels.size
    var received = send(connection, "{id} draw t 0 8 1\n")
    levels.push(received.words().get(2)?.to_int() else panic("it's a rough outline"))
    if not received.contains("stale") { received.add(send(connection, "")) }
    outline = flat_outline(id, levels[id - 2])
    if received == outline { return levels }
    expect received == "{outline}{id} stale\n"
  }
}

test "watchers that draw at each notice end up with the track as it is, however edits race" {
  fade = each("", "flat 8 9 0 8 forward 1 in 1 linear\n")
  with_flat_tracks(() => {
    (followed, _) = simulate(
      only: [],
      () => tasks.all(
        () => tasks.map_index(2, n => follow_edits("watcher-{n}")),
        () => tasks.each_index(2, n => {
          for id in 1..=2 {
            clips = "flat 0 8 0 8 forward {2 * id + n}\n{fade}"
            expect send("editor-{n}", "{id} track t {clips.lines().size}\n{clips}") == "{id} ok\n"
          }
        }),
      ),
    )

    // No two edits have the same gain, so a level would only repeat after a false notice.
    for levels in followed { expect Set.of(levels).size == levels.size }
    for n, levels in followed { draw_flat("late-{n}", 1, "t", levels[levels.size - 1]) }
  })
}

type Client = a | b
type FlatTrack = t | u
type StepsBack = Int where 1 <= it <= 4

type Move =
  | watch
  | draw(FlatTrack)
  | hunt(FlatTrack)
  | replace(FlatTrack)
  | refused_edit(FlatTrack)
  | forget(FlatTrack)
  | cancel(StepsBack)

data Remembered { client: Client, track: FlatTrack, id: Int }

test "notices agree with a plain list of the draws that are remembered" (
  moves: List<(Client, Move)>,
) {
  with_flat_tracks(() => {
    start_watching("a", 1)
    var watching = Set.of([Client.a]), tracks = Set.of(FlatTrack.all), draws = List<Remembered>()
    for n, (client, move) in moves {
      id = 10 + n
      var due = List<Remembered>()
      if move is :replace(track) | :forget(track) {
        due = draws.filter(draw => draw.track == track)
        draws.retain(draw => draw.track != track)
      }

      request = match move {
        :watch => {
          watching.add(client)
          "{id} watch\n"
        }
        :draw(track) => {
          if watching.has(client) and tracks.has(track) {
            draws.retain(draw => draw.client != client or draw.track != track)
            draws.push(Remembered { client, track, id })
          }

          "{id} draw {track.name} 0 8 1\n"
        }
        :hunt(track) => "{id} hunt {track.name} 0 8 0 0 8\n"
        :replace(track) => {
          tracks.add(track)
          track_request(id, track.name)
        }
        :refused_edit(track) => "{id} track {track.name} 1\nflat 0 8 0 9 forward 1\n"
        :forget(track) => {
          tracks.swap_remove(track)
          "{id} forget track {track.name}\n"
        }
        :cancel(steps_back) => {
          draws.retain(draw => draw.client != client or draw.id != id - steps_back)
          "{id} cancel {id - steps_back}\n"
        }
      }

      replies = send(client.name, request)
      for hearer in Client.all {
        received = if hearer == client { copy replies } else { send(hearer.name, "") }
        expect received.lines().filter(line => line.ends_with(" stale")).join(",")
          == due.filter(draw => draw.client == hearer).map(draw => "{draw.id} stale").join(",")
      }
    }
  })
}

// ## Connections

test "a line that isn't a request closes the connection" {
  line = each("", "hello", "0 source a s16 1", "1 source a s8 1", "1 source a s16 1073741825")
  with_server(() => {
    reply = write_bytes("a", "{line}\n2 source b s16 1\nab", 1s)
    expect reply.bytes() == "0 bye bad_request\n"
    expect reply.is_closed()
  })
}

test "an id that isn't higher than the last closes the connection" {
  id = each(4, 5)
  with_server(() => {
    reply = write_bytes("a", "5 track a 0\n{id} track b 0\n", 1s)
    expect reply.bytes() == "5 ok\n0 bye bad_id\n"
    expect reply.is_closed()
  })
}

test "a client may be silent between requests, but not in the middle of one" {
  with_server(() => {
    expect send("still", source_request(1, "kick", [1])) == "1 ok\n"
    expect send("stuck", "1 source snare s16 2\nab") == ""
    wait(5m)
    expect send("still", source_request(2, "hat", [1])) == "2 ok\n"
    expect send("stuck", "") == "0 bye too_slow\n"
  })
}

test "a client that gives up an upload by closing its sending side still gets its outline" {
  with_loop(() => {
    socket = send_unread("1 draw loop 0 1 1\n2 source snare s16 2\nab")
    expect read_to_end(socket) == "1 rough 1 1\n1 exact 0 1 1\n1 done\n"
  })
}

// One request of each kind, with the reply that ends it.
const session: List<(Text, Text)> = [
  ("1 draw loop 0 9 2\n", "1 done"),
  ("2 hunt loop 0 9 0 2 9\n", "2 done"),
  ("3 source a s16 2\nabcd", "3 ok"),
  ("4 track b 2\na 0 1 0 1 forward 1\n a 1 2 0 1 forward 1\n", "4 ok"),
  ("5 view 0 9 loop\n", "5 ok"),
  ("6 cancel 5\n", "6 ok"),
  ("7 forget track b\n", "7 ok"),
]

test "wherever a client stops sending, just the requests that it finished are answered" {
  script = session.map(((request, _)) => request).join("")
  size = each(1..=script.size)
  with_loop(() => {
    endings = read_to_end(send_unread(script[..size])).lines().filter(line => {
      line.words().get(1) is not some("rough" | "exact" | "overload")
    })

    var expected = List<Str>(), end = 0
    for (request, ending) in session {
      end += request.size
      if end <= size { expected.push(ending) }
    }

    expect endings.sorted() == expected
  })
}

// A scene has no memory limit, so the server's own listener never gives this reason.
test "a connection that the runtime stops for lack of memory is told so" {
  with_server(() => {
    door = net.listen("127.0.0.1", 9100)
    client = net.connect("127.0.0.1", 9100)
    :ok(accepted) = door.next_client() else panic("it has connected")
    talk.send_goodbye(accepted, :stopped(:memory))
    expect client.next() == "0 bye full\n".bytes
  })
}

test "a shutdown doesn't wait for an idle client" {
  with_server(() => {
    expect send("a", source_request(1, "kick", [1])) == "1 ok\n"
    since = checkpoint()
    send_sigterm()
    expect since.exit_codes() == [0]
    expect checkpoint().at - since.at < 1000
    expect send("a", "") == "0 bye shutdown\n"
  })
}
