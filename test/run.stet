// Runs the built server on real sockets, with a whole session and with the largest requests.
// Tests of behavior, races and failures are in src/scenes/.
import net
import random
import tasks
import ./harness { Client, check, with_memory_limit, with_server }

// Supplies noise that fills a format, and a track that cuts it up. Returns all its edited samples.
fn send_noisy_track(edit client: Client, edit rng: random.Rng, name: Str, width: Int) -> List<Int> {
  limit = 1 << (8 * width - 1)
  raw = List.filled_by(2_000_000 + rng.below(1000), _ => rng.below(2 * limit) - limit)
  var bytes = concat(["1 source {name} s{8 * width} {raw.size}\n"])
  for sample in raw { bytes.extend(u32.wrap(sample).le_bytes()[..width]) }
  client.socket.add(bytes)
  client.read_expected("1 ok")

  // The first clip is the whole source, so that each of its pages is drawn.
  var samples = copy raw, lines = "2 track {name} 341\n{name} 0 {raw.size} 0 {raw.size} forward 1\n"
  for _ in 0..300 {
    (from, is_reversed, eighths) = (rng.below(raw.size), rng.below(2) == 0, rng.below(41) - 20)
    to = min(from + 1 + rng.below(1 << rng.below(15)), raw.size)
    var pass =
      raw[from..to].map(sample => sample.mul_div(eighths, 8, :half_up) else panic("it fits"))
    if is_reversed { pass.reverse() }

    samples.grow_by(rng.below(2) * rng.below(500), 0)
    size = 1 + rng.below(1 << rng.below(15))
    direction = if is_reversed { "reversed" } else { "forward" }
    lines.add(
      "{name} {samples.size} {samples.size + size} {from} {to} {direction} {F64(eighths) / 8.0}\n"
    )
    for i in 0..size { samples.push(pass[i % pass.size]) }
  }

  add_crossfades(edit rng, name, raw, edit samples, edit lines)
  client.socket.add(lines)
  client.read_expected("2 ok")
  samples
}

// Adds forty clips that each cross the one before. The first two have long fades, and then they
// vary from one sample to many thousands.
fn add_crossfades(
  edit rng: random.Rng,
  name: Str,
  raw: [Int],
  edit samples: List<Int>,
  edit lines: Text,
) {
  var earlier_fade = 0
  for n in 0..40 {
    fades =
      List.filled_by(2, _ => if n < 2 { 150_000 + n } else { 1 + rng.below(1 << rng.below(16)) })
    shapes = List.filled_by(2, _ => if rng.below(2) == 0 { "linear" } else { "power" })
    size = fades[0] + fades[1] + rng.below(2) * rng.below(500)
    start = samples.size - min(earlier_fade, fades[0]) * (1 + rng.below(2)) / 2
    (from, is_reversed) = (rng.below(raw.size), rng.below(2) == 0)
    var pass = copy raw[from..min(from + 1 + rng.below(2 * size), raw.size)]
    if is_reversed { pass.reverse() }

    lines.add("{name} {start} {start + size} {from} {from + pass.size}")
    lines.add(if is_reversed { " reversed" } else { " forward" })
    lines.add(" 1 in {fades[0]} {shapes[0]} out {fades[1]} {shapes[1]}\n")
    samples.grow_to(start + size, 0)
    for i in 0..size {
      level = min(level_of(i + 1, fades[0], shapes[0]), level_of(size - i, fades[1], shapes[1]))
      sample = pass[i % pass.size].mul_div(level, 1_000_000, :half_up) else panic("it fits")
      samples[start + i] += sample
    }

    earlier_fade = fades[1]
  }
}

fn level_of(n: Int, length: Int, shape: Str) -> Int {
  if n > length { return 1_000_000 }
  if shape == "linear" { return n * 1_000_000 / (length + 1) }
  (n * 1_000_000_000_000 / (length + 1)).isqrt()
}

fn extremes(samples: [Int]) -> Text { " {samples.min() else 0} {samples.max() else 0}" }

// Reads the replies to a draw, and compares each with the samples under its columns.
fn check_draw(edit client: Client, id: Int, samples: [Int], columns: Int) {
  starts = List.filled_by(columns + 1, column => column * samples.size / columns)
  ends = List.filled_by(columns, column => max(starts[column + 1], starts[column] + 1))
  var rough = "{id} rough"
  for first in 0..columns by 16 {
    rough.add(extremes(samples[starts[first]..ends[min(first + 16, columns) - 1]]))
  }

  client.read_expected(rough)
  for first in 0..columns by 512 {
    var exact = "{id} exact {first}"
    for column in first..min(first + 512, columns) {
      exact.add(extremes(samples[starts[column]..ends[column]]))
    }

    client.read_expected(exact)
  }

  client.read_expected("{id} done")
}

// This server has 256 MB, and a 16-bit sample takes just over two bytes.
fn run_out_of_memory(port: net.Port) {
  var client = Client(port)
  for (id, count, reply) in [
    (1, 1 << 27, "error full"),
    (2, 54 << 20, "ok"),
    (3, 54 << 20, "error full"),
  ] {
    client.send_source(id, "take-{id}", count)
    client.read_expected("{id} {reply}")
  }

  client.socket.add("4 forget source take-2\n")
  client.read_expected("4 ok")
  client.send_source(5, "take-5", 54 << 20)
  client.read_expected("5 ok")
}

// This server has 512 MB. Each source is a little smaller than the last, until one just fits.
fn upload_a_source_that_nearly_fits(port: net.Port) {
  var client = Client(port)
  for id in 1..=8 {
    client.send_source(id, "take", (175 - 3 * id) << 20)
    if client.read_whether_it_fit(id) { return }
  }

  panic("even 302 MB of samples were refused")
}

fn send_clips(client: Client, id: Int, name: Str, count: Int, source_of: fn(Int) -> Text) {
  var request = "{id} track {name} {count}\n"
  for n in 0..count { request.add("{source_of(n)} {n} {n + 1} 0 1 forward 1\n") }
  client.socket.add(request)
}

// This server has 256 MB. Each thing that takes memory is asked for until there's no more room, and
// then by many clients at once. Every request has to be answered.
fn crowd_a_full_server(port: net.Port) {
  var client = Client(port), rng = random.new(1), id = 2
  samples = send_noisy_track(edit client, edit rng, "noise", 4)
  for count in [100_000, 10_000] {
    loop {
      id += 1
      send_clips(client, id, "track-{id}", count, _ => "noise")
      if not client.read_whether_it_fit(id) { break }
    }
  }

  check(id > 15, "a dozen of the largest tracks fit")
  for bits in reverse 15..23 {
    loop {
      id += 1
      client.send_source(id, "take-{id}", 1 << bits)
      if not client.read_whether_it_fit(id) { break }
    }
  }

  draw_with_many_clients(port, samples)

  // This leaves room for any one of the requests below, but not for all of them.
  for old_id in 3..10 {
    id += 1
    client.socket.add("{id} forget track track-{old_id}\n")
    client.read_expected("{id} ok")
  }

  tasks.each_index(12, n => {
    var other = Client(port)
    send_clips(other, 1, "crowd", 100_000, _ => "noise")
    _ = other.read_whether_it_fit(1)
    other.send_source(2, "crowd-{n}", 8 << 20)
    _ = other.read_whether_it_fit(2)
    send_clips(other, 3, "crowd", 100_000, clip => clip.zero_pad(128))
    check(other.read() is "3 error full" | "3 error no_such_source", "unknown sources are refused")
  })
}

// They all leave wide outlines unread for a while.
fn draw_with_many_clients(port: net.Port, samples: [Int]) {
  tasks.each_index(100, _ => {
    var client = Client(port)
    client.socket.add("1 draw noise 0 65536 65536\n")
    _ = tasks.sleep(500ms)
    check_draw(edit client, 1, samples[..65_536], 65_536)
  })
}

// Sixteen clips of the source `flat` lie end to end, and each is all fade-in.
fn longest_fades() -> Text {
  List
    .filled_by(16, n => "flat {n << 22} {(n + 1) << 22} 0 8 forward 1 in 4194304 linear\n")
    .join("")
}

// This server has 288 MB, which is room for the longest fades two times over, but not for three.
fn run_out_of_memory_for_fades(port: net.Port) {
  var client = Client(port), id = 1
  client.send_flat(1)
  fades = "16\n{longest_fades()}"
  for (request, reply) in [
    ("track a {fades}", "ok"),
    ("track b {fades}", "ok"),
    ("track c 1\nflat 0 1 0 8 forward 1 in 1 linear\n", "ok"),
    ("track c {fades}", "error full"),
    ("track c 17\n{longest_fades()}flat 0 1 0 8 forward 1\n", "error clips_overlap"),
    ("track a 0\n", "ok"),
    ("track d {fades}", "ok"),
    ("track a {fades}", "error full"),
    ("forget track b\n", "ok"),
    ("track a {fades}", "ok"),
    ("forget track a\n", "ok"),
  ] {
    id += 1
    client.socket.add("{id} {request}")
    client.read_expected("{id} {reply}")
  }

  client.socket.add("{id + 1} draw c 0 1 1\n")
  check_draw(edit client, id + 1, [500], 1)

  // There's room for any one of these, but not for all. Every request has to be answered.
  var short_fades = ""
  for n in 0..50_000 {
    short_fades.add("flat {n * 600} {n * 600 + 514} 0 8 forward 1 in 257 power out 257 power\n")
  }

  tasks.each_index(8, n => {
    var other = Client(port)
    for turn in 1..=2 {
      clips = if (n + turn) % 2 == 0 { copy fades } else { "50000\n{short_fades}" }
      other.socket.add("{turn} track crowd {clips}")
      _ = other.read_whether_it_fit(turn)
    }
  })
}

fn main() {
  with_memory_limit("256M", run_out_of_memory)
  with_memory_limit("256M", crowd_a_full_server)
  with_memory_limit("288M", run_out_of_memory_for_fades)
  with_memory_limit("512M", upload_a_source_that_nearly_fits)
}
