// Fades and crossfades.
import server/scenarios
import ../main { send, source_request, with_server }

with scenarios

// Supplies `flat`, which is eight samples of 1000, `take`, whose middle is between two clicks, and
// `big`, which is one sample of two billion.
fn with_fade_sources(scenario: fn()) {
  with_server(() => {
    requests = concat([
      source_request(1, "flat", [1000; 8]),
      source_request(2, "take", [30_000, 100, 200, 300, -30_000]),
      "3 source big s32 1\n",
      u32(2_000_000_000).le_bytes(),
    ])
    expect send("setup", requests) == "1 ok\n2 ok\n3 ok\n"
    scenario()
  })
}

// Replaces the track `t` with these lines, and returns the reply.
fn send_track(id: Int, clips: Str) -> Text {
  send("a", "{id} track t {clips.lines().size}\n{clips}\n")
}

const fading_out = "flat 0 5 0 8 forward 1 out 3 linear"

test "fades and crossfades play the right sample at each position" {
  (clips, samples) = each(
    ("flat 0 8 0 8 forward 1 in 3 linear out 4 linear", "250 500 750 1000 800 600 400 200"),
    ("take 0 6 1 4 reversed 0.505 in 3 linear out 1 linear", "38 51 38 152 101 26"),
    ("flat 0 4 0 8 forward -1 in 3 power out 0 linear", "-500 -707 -866 -1000"),
    ("big 0 2 0 1 forward 1000 in 2 linear", "666666000000 1333332000000"),
    ("big 0 2 0 1 forward 1000 out 2 power", "1632992000000 1154700000000"),
    ("flat 2 7 0 8 forward 1 in 3 linear\n{fading_out}", "1000 1000 1000 1000 1000 1000 1000"),
    ("flat 2 7 0 8 forward -1 in 3 linear\n{fading_out}", "1000 1000 500 0 -500 -1000 -1000"),
    ("flat 3 8 0 8 forward 1 in 4 linear\n{fading_out}", "1000 1000 750 700 650 600 800 1000"),
    ("flat  0 3 0 8 forward 1 in 1 linear  out 1 power\r", "500 1000 707"),
  )
  with_fade_sources(() => {
    expect send_track(1, clips) == "1 ok\n"
    pairs = samples.words().map(sample => "{sample} {sample}")
    expect send("a", "2 draw t 0 {pairs.size} {pairs.size}\n").lines()[1]
      == "2 exact 0 {pairs.join(" ")}"
  })
}

test "a column has the extremes of its faded samples" {
  with_fade_sources(() => {
    expect send_track(1, "flat 0 8 0 8 forward 1 in 3 linear out 4 linear") == "1 ok\n"
    expect send("a", "2 draw t 0 8 2\n") == "2 rough 200 1000\n2 exact 0 250 1000 200 800\n2 done\n"
    expect send_track(3, "flat 2 7 0 8 forward -1 in 3 linear\n{fading_out}") == "3 ok\n"
    expect send("a", "4 draw t 2 5 1\n") == "4 rough -500 500\n4 exact 0 -500 500\n4 done\n"
  })
}

test "a hunt finds what only a crossfade's sum makes, and nothing that's taken away" {
  with_fade_sources(() => {
    _ = send_track(1, "flat 0 5 0 8 forward 30 out 3 power\nflat 2 7 0 8 forward 30 in 3 power")
    expect send("a", "2 hunt t 0 7 -32768 32767 1\n").lines() == [
      "2 overload 2 3 40981 40981",
      "2 overload 3 4 42426 42426",
      "2 overload 4 5 40981 40981",
      "2 done",
    ]

    expect send_track(3, "flat 0 3 0 8 forward 40 in 3 linear") == "3 ok\n"
    expect send("a", "4 hunt t 0 7 -32768 32767 1\n") == "4 done\n"

    // Each of these plays 50,000 at position 1, and one is upside down.
    clips = "flat 0 2 0 8 forward 100 out 1 linear\nflat 1 3 0 8 forward -100 in 1 linear"
    expect send_track(5, clips) == "5 ok\n"
    expect send("a", "6 hunt t 1 2 0 0 1\n") == "6 done\n"
  })
}

test "trimmed sound doesn't appear in a crossfade" {
  with_fade_sources(() => {
    clips = "take 0 100 1 4 forward 1 out 100 linear\ntake 1 101 1 4 reversed 1 in 100 linear"
    expect send_track(1, clips) == "1 ok\n"
    expect send("a", "2 hunt t 0 101 0 300 1\n") == "2 done\n"
  })
}

test "a track with a bad fade or overlap is refused, and draws as it did before" {
  (clips, why) = each(
    ("{fading_out}\nflat 2 7 0 8 forward 1 in 2 linear", "clips_overlap"),
    ("flat 0 3 0 8 forward 1 out 3 linear\nflat 0 7 0 8 forward 1 in 3 linear", "clips_overlap"),
    ("flat 0 5 0 8 forward 1 in 3 linear out 3 linear", "bad_clip"),
    ("flat 0 5 0 8 forward 1 out 1 linear in 1 linear", "bad_clip"),
    ("flat 0 5 0 8 forward 1 in 1 linear in 1 linear", "bad_clip"),
    ("flat 0 5 0 8 forward 1 in 1 linear out 1 linear out", "bad_clip"),
    ("flat 0 5 0 8 forward 1 in 2", "bad_clip"),
    ("flat 0 5 0 8 forward 1 in -1 linear", "bad_clip"),
    ("flat 0 5 0 8 forward 1 in 2 cosine", "bad_clip"),
    ("flat 0 5 0 8 forward 1 in 0 cosine", "bad_clip"),
    ("flat 0 5 0 8 forward 1 in 4294967297 linear", "bad_clip"),
    ("flat 0 5000000 0 8 forward 1 in 4194305 linear", "bad_clip"),
  )
  with_fade_sources(() => {
    expect send_track(1, "flat 0 1 0 8 forward 1 in 1 linear") == "1 ok\n"
    expect send_track(2, clips) == "2 error {why}\n"
    expect send("a", "3 draw t 0 1 1\n") == "3 rough 500 500\n3 exact 0 500 500\n3 done\n"
  })
}

test "fades are too long only if nothing else is wrong with the clips" {
  most = List.filled_by(16, n => "flat {n << 22} {(n + 1) << 22} 0 8 forward 1 in 4194304 linear\n")
  (last, why) = each(
    ("flat 67108864 67108865 0 8 forward 1 in 1 linear", "fades_too_long"),
    ("flat 67108863 67108865 0 8 forward 1 in 1 linear", "clips_overlap"),
    ("flat 67108864 67108865 0 9 forward 1 in 1 linear", "outside_source"),
    ("snare 67108864 67108865 0 8 forward 1 in 1 linear", "no_such_source"),
    ("flat 67108864 67108865 0 8 forward 1 in 2 linear", "bad_clip"),
  )
  with_fade_sources(() => {
    expect send_track(1, most.join("") + last) == "1 error {why}\n"
  })
}

test "a draw keeps the fades that it began with" {
  with_fade_sources(() => {
    expect send_track(1, "flat 0 1 0 8 forward 1 in 1 linear") == "1 ok\n"
    edit_request = "3 track t 1\nflat 0 1 0 8 forward 1 in 1 power\n"
    expect send("a", "2 draw t 0 1 1\n{edit_request}4 draw t 0 1 1\n").lines() == [
      "3 ok", "2 rough 500 500", "4 rough 707 707", "2 exact 0 500 500", "2 done",
      "4 exact 0 707 707", "4 done",
    ]
  })
}
