// The sources, tracks and watches that scenarios supply a server with.
import ./client { Client, Reply }
import ./harness { check, check_ok, check_time }

// Sends a take, and returns the request's id. Every sample is 257, but for a click of
// 32,513 at the very end.
pub fn send_take(edit client: Client, name: Str, count: Int) -> Int {
  id = client.send("source {name} s16 {count}")
  block = List.filled(1 << 20, u8(1))
  for done in 0..2 * count - 1 by block.size {
    client.socket.add(block.first_items(2 * count - 1 - done))
  }

  client.socket.add([127])
  id
}

// Uploads a take, and returns the reply.
pub fn offer_take(edit client: Client, name: Str, count: Int) -> Text {
  id = send_take(edit client, name, count)
  client.read_reply_to(id)
}

// `width` is the number of bytes in a sample.
pub fn supply_source(edit client: Client, name: Str, width: Int, samples: [Int]) {
  var bytes = List<u8>()
  for sample in samples { bytes.extend(u32.wrap(sample).le_bytes()[..width]) }
  id = client.send("source {name} s{8 * width} {samples.size}")
  client.socket.add(bytes)
  client.read_expected(id, "ok")
}

pub fn supply_flat(edit client: Client) { supply_source(edit client, "flat", 2, [1000; 8]) }

// Sixteen clips of `flat` lie end to end, and each is all fade-in.
pub fn longest_fades() -> List<Text> {
  List.filled_by(16, n => "flat {n << 22} {(n + 1) << 22} 0 8 forward 1 in 4194304 linear")
}

pub fn track_request(name: Str, clips: [Text]) -> Text {
  var request = "track {name} {clips.size}"
  for clip in clips { request.add("\n{clip}") }
  request
}

pub fn supply_track(edit client: Client, name: Str, clips: [Text]) {
  check_ok(client.ask(track_request(name, clips)))
}

// A name that's as long as any may be.
pub fn long_name(number: Int) -> Text { number.zero_pad(128) }

// Supplies some tracks with the same clips, under the long names from 0 up. Returns those names.
pub fn supply_many_tracks(edit client: Client, count: Int, clips: [Text]) -> List<Text> {
  names = List.filled_by(count, n => long_name(n))
  for reply in client.ask_all(names.map(name => track_request(name, clips))) {
    check_ok(reply.text)
  }

  names
}

// Whether a request was accepted. The only other answer that it may get is that there's no room.
pub fn did_fit(reply: Str, usual: Str = "ok") -> Bool {
  check(reply == usual or reply == "error full", "a request fits or is refused")
  reply == usual
}

// Uploads takes of each size in turn, until one of that size is refused.
pub fn fill_server(edit client: Client, sizes: [Int] = [5_000_000, 200_000]) {
  for size in sizes {
    var count = 0
    while did_fit(offer_take(edit client, "filler-{size}-{count}", size)) { count += 1 }
  }
}

pub fn start_watching(edit client: Client) {
  check_time(1s, "watch", () => check_ok(client.ask("watch")))
}

// Draws a column of each track, and returns the reply that ends each draw.
pub fn draw_each(edit client: Client, names: [Text]) -> List<Reply> {
  client.ask_all(names.map(name => "draw {name} 0 8 1"))
}
