// Plays a studio session against a server on PORT, and prints how long each part took. It uploads a
// hundred tracks, draws them all at 200 views, and then hunts through each. bench/run.sh runs it.
//
// With CHECKSUM set, it also prints a checksum of the replies, by which two builds can be compared.
// With SMOOTH set, the takes are slow ramps, in which every extreme is at the edge of its column.
// With FADES set, it then gives every track fades, and times that too.
import crc
import net
import random
import settings

const song = 48_000 * 180
const faded_song = 48_000 * 300
const tracks = 100
const columns = 2560
const zooms = [song, 48_000 * 30, 48_000 * 2, 1920]

unique type Client {
  socket: net.Conn,
  keeps_checksum: Bool,
  last_id: Int = 0,
  unread: List<u8> = [],
  received: Int = 0,
  checksum: Int = 0,
}

fn Client.next_id(edit self) -> Int {
  @last_id += 1
  @last_id
}

// Reads replies until this many requests have ended.
fn Client.await_ends(edit self, count: Int) {
  var ended = 0
  while ended < count {
    :ok(size) = Net.read(@socket, edit @unread, 1 << 20) else panic("the connection ended")
    @received += size
    var at = 0
    while @unread[at..].find('\n') is some(length) {
      line = @unread[at..at + length]
      if line.first_items(20).contains("error") { panic("a request was refused") }
      if line.ends_with(" ok") or line.ends_with(" done") { ended += 1 }
      if @keeps_checksum { @checksum += crc.crc32c(0, line) }
      at += length + 1
    }

    @unread.remove_range(0, at)
  }
}

fn bytes_per_sample(track: Int) -> Int { 2 + track % 2 }

fn full_scale(track: Int) -> Int { 1 << (8 * bytes_per_sample(track) - 1) }

// Noise that peaks at a quarter of full scale, with about 300 clicks in a song's length. Each take
// is a different stretch of this.
fn tape(edit rng: random.Rng, track: Int, is_smooth: Bool) -> List<u8> {
  (peak, width) = (full_scale(track) / 4, bytes_per_sample(track))
  var bytes = List<u8>()
  for at in 0..4 * song {
    sample = if rng.below(song / 300) == 0 {
      (2 * rng.below(2) - 1) * (4 * peak - 1 - rng.below(peak / 4))
    } else if is_smooth {
      (at % 16_000 - 8000).abs() * peak / 4000 - peak
    } else {
      rng.below(peak) - rng.below(peak)
    }

    bytes.extend(u32.wrap(sample).le_bytes()[..width])
  }

  bytes
}

// A `track` request without its id.
fn edit_list(edit rng: random.Rng, track: Int) -> Text {
  count = if track % 20 == 0 or track % 20 == 11 { 5000 } else { rng.between(180, 220) }
  slot = song / count
  var text = "track track-{track} {count}\n", from = 0
  for n in 1..=count {
    end = if n == count { song } else { n * slot + rng.between(-slot / 3, slot / 3) }
    to = end - if rng.chance(0.1) { (end - from) / 8 } else { 0 }
    kept = if rng.chance(0.2) { (to - from) * 10 / rng.between(15, 80) } else { to - from }
    start = rng.below(song - kept)
    direction = if rng.chance(0.1) { "reversed" } else { "forward" }
    gain = if rng.below(3) == 0 { "1" } else { (0.5 + rng.float()).to_fixed(3) }
    text.add("take-{track} {from} {to} {start} {start + kept} {direction} {gain}\n")
    from = end
  }

  text
}

// Five minutes with 200 crossfades of 480 samples, and a fade of five seconds at each end.
fn faded_edit_list(edit rng: random.Rng, track: Int) -> Text {
  var text = "track track-{track} 201\n", from = 0
  for n in 0..=200 {
    to = if n == 200 { faded_song } else { 300_000 + n * (faded_song - 600_000) / 199 }
    start = rng.below(song - (to - from))
    (fade_in, fade_out) = (if n == 0 { 240_000 } else { 480 }, if n == 200 { 240_000 } else { 480 })
    text.add("take-{track} {from} {to} {start} {start + to - from} forward 0.8")
    text.add(" in {fade_in} power out {fade_out} power\n")
    from = to - 480
  }

  text
}

fn Client.upload(edit self, tapes: [List<u8>], edit_lists: [Text]) {
  for track in 0..tracks {
    width = bytes_per_sample(track)
    start = track * (3 * song / tracks) * width
    @socket.add("{@next_id()} source take-{track} s{8 * width} {song}\n")
    @socket.add(tapes[track % 2][start..start + song * width])
    @socket.add("{@next_id()} {edit_lists[track]}")
    @await_ends(2)
  }
}

// Even a view of the whole song is moved a little, so that no two views are the same.
fn Client.look(edit self, edit rng: random.Rng, size: Int, end: Int = song) {
  from = rng.below(max(end - size, 48_000))
  top = rng.below(tracks - 20 + 1)
  var requests = "{@next_id()} view {from} {from + size}"
  for track in top..top + 20 { requests.add(" track-{track}") }
  requests.add("\n")
  for track in 0..tracks {
    requests.add("{@next_id()} draw track-{track} {from} {from + size} {columns}\n")
  }

  @socket.add(requests)
  @await_ends(1 + tracks)
}

fn Client.hunt(edit self) {
  var requests = ""
  for track in 0..tracks {
    limit = full_scale(track) * 45 / 100
    requests.add("{@next_id()} hunt track-{track} 0 {song} {-limit} {limit} 1\n")
  }

  @socket.add(requests)
  @await_ends(tracks)
}

fn time<E>(work: fn() fails E) -> Duration {
  start = Clock.monotonic()
  work()
  Clock.monotonic() - start
}

// Each view starts inside the opening fade, which is the slowest place to draw.
fn Client.time_fades(edit self, edit rng: random.Rng) {
  edits = List.filled_by(tracks, track => {
    text = faded_edit_list(edit rng, track)
    time(() => {
      @socket.add("{@next_id()} {text}")
      @await_ends(1)
    })
  })

  Console.print("with fades, the slowest edit took {edits.max() else 0s}")
  for size in [faded_song, 1_440_000, 240_000, 120_000, 75_000, 40_000, 10_000, 1920] {
    views = List.filled_by(10, _ => time(() => @look(edit rng, size, end: 0)))
    Console.print("the slowest view of {size} samples took {views.max() else 0s}")
  }
}

fn main() {
  var rng = random.new(1)
  tapes = List.filled_by(2, track => tape(edit rng, track, Env.get("SMOOTH") is not none))
  edit_lists = List.filled_by(tracks, track => edit_list(edit rng, track))
  edits = List.filled_by(200, _ => edit_list(edit rng, rng.below(tracks)))
  port = settings.port("PORT") else panic("PORT isn't set")
  var client = Client {
    socket: net.connect("127.0.0.1", port),
    keeps_checksum: Env.get("CHECKSUM") is not none,
  }

  start = Clock.monotonic()
  uploading = time(() => client.upload(tapes, edit_lists))
  var looking = zooms.map(_ => 0s), editing = 0s
  for view, text in edits {
    looking[view % 4] += time(() => client.look(edit rng, zooms[view % 4]))
    editing += time(() => {
      client.socket.add("{client.next_id()} {text}")
      client.await_ends(1)
    })
  }

  hunting = time(() => client.hunt())
  Console.print(
    "total {(Clock.monotonic() - start).ms()} ms: upload {uploading.ms()}, "
      + "views {looking.map(each => each.ms())}, edits {editing.ms()}, hunts {hunting.ms()}"
  )
  if client.keeps_checksum {
    Console.print("{client.received} bytes, sum {client.checksum}")
  }

  if Env.get("FADES") is not none { client.time_fades(edit rng) }
}
