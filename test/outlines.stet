// Checks the built server's outlines and overloads, in a whole session and at the largest sizes.
import net
import random
import tasks
import ./client { Client, Reply }
import ./harness { check, check_ok, with_server }
import ./rendered { check_draw, extremes, supply_noisy_track }
import ./supplies { longest_fades, offer_take, send_take, supply_flat, supply_track, track_request }

const hour = 48_000 * 3600

// Three clients upload and draw at once, with the same ids and pictures. This covers what the
// proofs don't: reading samples from a real socket, the real vector instructions, and the helpers'
// threads.
fn compare_with_rendered_samples(port: net.Port) {
  tasks.each_index(3, n => {
    var client = Client(port), rng = random.new(n)
    name = "noise-{n}"
    samples = supply_noisy_track(edit client, edit rng, name, 2 + n)
    var pictures: List<(Int, Int, Int)> = [
      (0, samples.size, 65_536),
      (0, samples.size, 3),
      (2_001_000, 2_004_000, 20_000),
    ]
    for from in 0..2_000_000 by 500_000 { pictures.push((from, from + 500_000, 65_536)) }
    for bits in 0..19 {
      pictures.push((1_990_000 - bits, 1_990_000 + (1 << bits), 1 + 97 * bits))
      pictures.push((samples.size - (2 << bits), samples.size - bits, 1 + 131 * bits))
    }

    for (from, to, columns) in pictures {
      draw = client.send("draw {name} {from} {to} {columns}")
      check_draw(edit client, draw, samples[from..to], columns)
    }

    limit = (1 << (8 * (2 + n) - 1)) / 1000 * 999
    hunt = client.send("hunt {name} 0 {samples.size} {-limit} {limit} 50")
    var at = 0
    while samples[at..].find_where(sample => sample.abs() > limit) is some(quiet) {
      (from, to) = (at + quiet, min(at + quiet + 50, samples.size))
      client.read_expected(hunt, "overload {from} {to}{extremes(samples[from..to])}")
      at = to
    }

    client.read_expected(hunt, "done")
  })
}

// The track lasts an hour, and loops a take of its own that lasts ten seconds.
fn supply_looped_track(edit client: Client, name: Str) {
  source = send_take(edit client, name, 480_000)
  track = client.send(track_request(name, ["{name} 0 {hour} 0 480000 forward 1"]))
  for id in [source, track] { client.read_expected(id, "ok") }
}

fn clicks_in_exact_lines(replies: [Reply]) -> Int {
  replies.filter(reply => reply.text.starts_with("exact ")).sum(reply => reply.text.count(" 32513"))
}

// The last ten of a hundred tracks are on the screen.
fn draw_a_session(port: net.Port) {
  var client = Client(port)
  names = List.filled_by(100, n => "track-{n}")
  for name in names { supply_looped_track(edit client, name) }

  _ = client.queue("view 0 {hour} {names[90..].join(" ")}")
  draws = client.queue_all(names.map(name => "draw {name} 0 {hour} 2000"))
  start = Clock.monotonic()
  client.flush()
  visible = client.read_until(draws[99], "done")
  Console.print("10 visible tracks took {Clock.monotonic() - start}")
  hidden = client.read_until(draws[89], "done")
  Console.print("all 100 took {Clock.monotonic() - start}")
  check(
    clicks_in_exact_lines(visible) == 10 * 360,
    "the visible tracks come first, with every click",
  )
  check(clicks_in_exact_lines(hidden) == 90 * 360, "the hidden tracks follow, with every click")
}

// The client asks for as much as it may, which is gigabytes of outlines, and then scrolls away.
fn scroll_past_the_most_calls(port: net.Port) {
  var client = Client(port)
  supply_looped_track(edit client, "drums")
  _ = client.queue("view 0 {hour} drums")
  draws = client.queue_all(List.filled(4096, "draw drums 0 {hour} 65536"))
  one_more = client.send("draw drums 0 1 1")
  _ = client.read_until(one_more, "error too_many_calls")

  view = client.send("view 0 {hour} bass")
  replies = client.read_until(view, "ok")
  check(replies.count(reply => reply.text == "dropped") == 4096, "every draw is dropped")
  check_ok(client.ask("cancel {draws[0]}"))
}

// The longest source is cut into the most clips, on the longest track, under the most columns.
fn draw_the_largest_track(port: net.Port) {
  var client = Client(port)
  check_ok(offer_take(edit client, "long", 1 << 30))

  // Only the last clip keeps the click.
  var clips = List.filled_by(99_999, n => {
    "long {n * 10_000_000} {n * 10_000_000 + 9_000_000} {n} {(1 << 30) - 1} reversed 1"
  })

  clips.push("long {(1 << 40) - (1 << 30)} {1 << 40} 0 {1 << 30} forward 1")
  supply_track(edit client, "long", clips)

  start = Clock.monotonic()
  draw = client.queue("draw long 0 {1 << 40} 65536")
  hunt = client.send("hunt long 0 {1 << 40} 0 257 1")
  outline = client.read_until(draw, "done")
  check(clicks_in_exact_lines(outline) == 1, "only the click that's kept shows")
  client.read_expected(hunt, "overload {(1 << 40) - 1} {1 << 40} 32513 32513")
  client.read_expected(hunt, "done")
  Console.print("the largest draw and hunt took {Clock.monotonic() - start}")
}

fn draw_the_longest_fades(port: net.Port) {
  var client = Client(port)
  supply_flat(edit client)
  start = Clock.monotonic()
  supply_track(edit client, "fades", longest_fades())
  Console.print("the longest fades took {Clock.monotonic() - start}")

  too_long = longest_fades() + ["flat 67108864 67108865 0 8 forward 1 in 1 linear"]
  track = client.queue(track_request("fades", too_long))
  draw = client.send("draw fades 0 67108864 1")
  client.read_expected(track, "error fades_too_long")
  for line in ["rough 0 1000", "exact 0 0 1000", "done"] { client.read_expected(draw, line) }

  // A level first reaches 0.9995 at sample 4,192,208 of each fade.
  hunt = client.send("hunt fades 0 67108864 0 999 2097")
  for n in 0..16 {
    client.read_expected(hunt, "overload {(n << 22) + 4_192_207} {(n + 1) << 22} 1000 1000")
  }

  client.read_expected(hunt, "done")
}

fn main() {
  with_server(compare_with_rendered_samples)
  with_server(draw_a_session)
  with_server(scroll_past_the_most_calls)
  with_server(draw_the_largest_track)
  with_server(draw_the_longest_fades)
}
