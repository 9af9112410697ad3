// Checks that a full server answers every request. A scene can't, since memory has no limit there.
import net
import random
import tasks
import ./client { Client }
import ./harness { check, check_ok, with_memory_limit }
import ./rendered { check_draw, supply_noisy_track }
import ./supplies {
  did_fit, fill_server, long_name, longest_fades, offer_take, supply_flat, track_request,
}

// ## Supplying sound

// A 16-bit sample takes just over two bytes, so only one of the shorter takes fits at a time.
fn run_out_of_memory_for_sources(port: net.Port) {
  var client = Client(port)
  check(not did_fit(offer_take(edit client, "long", 1 << 27)), "a take that can't fit is refused")
  check_ok(offer_take(edit client, "first", 54 << 20))
  check(not did_fit(offer_take(edit client, "second", 54 << 20)), "a second take is refused")
  check_ok(client.ask("forget source first"))
  check_ok(offer_take(edit client, "third", 54 << 20))
}

// Each source is a little smaller than the last, until one just fits.
fn upload_a_source_that_nearly_fits(port: net.Port) {
  var client = Client(port)
  for attempt in 1..=8 {
    if did_fit(offer_take(edit client, "take", (175 - 3 * attempt) << 20)) { return }
  }

  panic("even 302 MB of samples were refused")
}

// There's room for the longest fades two times over, but not for three.
fn run_out_of_memory_for_fades(port: net.Port) {
  var client = Client(port)
  supply_flat(edit client)
  fades = longest_fades()
  for (request, wanted) in [
    (track_request("a", fades), "ok"),
    (track_request("b", fades), "ok"),
    (track_request("c", ["flat 0 1 0 8 forward 1 in 1 linear"]), "ok"),
    (track_request("c", fades), "error full"),
    (track_request("c", fades + ["flat 0 1 0 8 forward 1"]), "error clips_overlap"),
    (track_request("a", []), "ok"),
    (track_request("d", fades), "ok"),
    (track_request("a", fades), "error full"),
    ("forget track b", "ok"),
    (track_request("a", fades), "ok"),
    ("forget track a", "ok"),
  ] {
    id = client.send(request)
    client.read_expected(id, wanted)
  }

  draw = client.send("draw c 0 1 1")
  check_draw(edit client, draw, [500], 1)

  // There's room for any one of these, but not for all.
  short_fades = List.filled_by(50_000, n => {
    "flat {n * 600} {n * 600 + 514} 0 8 forward 1 in 257 power out 257 power"
  })

  requests = [track_request("crowd", fades), track_request("crowd", short_fades)]
  tasks.each_index(8, n => {
    var other = Client(port)
    for turn in 1..=2 { _ = did_fit(other.ask(requests[(n + turn) % 2])) }
  })
}

fn tiny_clips(count: Int, source_of: fn(Int) -> Text) -> List<Text> {
  List.filled_by(count, n => "{source_of(n)} {n} {n + 1} 0 1 forward 1")
}

// Each thing that takes memory is asked for until there's no more room, and then by many clients at
// once.
fn crowd_a_full_server(port: net.Port) {
  var client = Client(port), rng = random.new(1), tracks = 0
  samples = supply_noisy_track(edit client, edit rng, "noise", 4)
  clips = tiny_clips(100_000, _ => "noise")
  for count in [100_000, 10_000] {
    while did_fit(client.ask(track_request("track-{tracks}", clips[..count]))) { tracks += 1 }
  }

  check(tracks >= 12, "a dozen large tracks fit")
  fill_server(edit client, sizes: List.filled_by(8, n => 1 << (22 - n)))

  // These all leave wide outlines unread for a while.
  tasks.each_index(100, _ => {
    var other = Client(port)
    draw = other.send("draw noise 0 65536 65536")
    _ = tasks.sleep(500ms)
    check_draw(edit other, draw, samples[..65_536], 65_536)
  })

  // This leaves room for any one of the requests below, but not for all of them.
  for n in 0..7 { check_ok(client.ask("forget track track-{n}")) }
  of_noise = track_request("crowd", clips)
  of_unknown_sources = track_request("crowd", tiny_clips(100_000, long_name))
  tasks.each_index(12, n => {
    var other = Client(port)
    _ = did_fit(other.ask(of_noise))
    _ = did_fit(offer_take(edit other, "crowd-{n}", 8 << 20))
    reply = other.ask(of_unknown_sources)
    check(reply is "error full" | "error no_such_source", "unknown sources are refused")
  })
}

fn main() {
  with_memory_limit("256M", run_out_of_memory_for_sources)
  with_memory_limit("512M", upload_a_source_that_nearly_fits)
  with_memory_limit("288M", run_out_of_memory_for_fades)
  with_memory_limit("256M", crowd_a_full_server)
}
