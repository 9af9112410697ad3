// Checks that a full server answers every request. A scene can't, since memory has no limit there.
import net
import random
import tasks
import ./client { Client, Reply }
import ./harness { check, check_ok, check_time, with_memory_limit }
import ./rendered { check_draw, supply_noisy_track }
import ./supplies {
  did_fit, draw_each, fill_server, long_name, longest_fades, offer_take, start_watching,
  supply_flat, supply_many_tracks, supply_source, supply_track, track_request,
}

// ## Supplying sound

// A 16-bit sample takes just over two bytes, so only one of the shorter takes fits at a time.
fn run_out_of_memory_for_sources(port: net.Port) {
  var client = Client(port)
  check(not did_fit(offer_take(edit client, "long", 1 << 27)), "a take that can't fit is refused")
  check_ok(offer_take(edit client, "first", 54 << 20))
  check(not did_fit(offer_take(edit client, "second", 54 << 20)), "a second take is refused")
  check_ok(client.ask("forget source first"))
  check_ok(offer_take(edit client, "third", 54 << 20))
}

// Each source is a little smaller than the last, until one just fits.
fn upload_a_source_that_nearly_fits(port: net.Port) {
  var client = Client(port)
  for attempt in 1..=8 {
    if did_fit(offer_take(edit client, "take", (175 - 3 * attempt) << 20)) { return }
  }

  panic("even 302 MB of samples were refused")
}

// There's room for the longest fades two times over, but not for three.
fn run_out_of_memory_for_fades(port: net.Port) {
  var client = Client(port)
  supply_flat(edit client)
  fades = longest_fades()
  for (request, wanted) in [
    (track_request("a", fades), "ok"),
    (track_request("b", fades), "ok"),
    (track_request("c", ["flat 0 1 0 8 forward 1 in 1 linear"]), "ok"),
    (track_request("c", fades), "error full"),
    (track_request("c", fades + ["flat 0 1 0 8 forward 1"]), "error clips_overlap"),
    (track_request("a", []), "ok"),
    (track_request("d", fades), "ok"),
    (track_request("a", fades), "error full"),
    ("forget track b", "ok"),
    (track_request("a", fades), "ok"),
    ("forget track a", "ok"),
  ] {
    id = client.send(request)
    client.read_expected(id, wanted)
  }

  draw = client.send("draw c 0 1 1")
  check_draw(edit client, draw, [500], 1)

  // There's room for any one of these, but not for all.
  short_fades = List.filled_by(50_000, n => {
    "flat {n * 600} {n * 600 + 514} 0 8 forward 1 in 257 power out 257 power"
  })

  requests = [track_request("crowd", fades), track_request("crowd", short_fades)]
  tasks.each_index(8, n => {
    var other = Client(port)
    for turn in 1..=2 { _ = did_fit(other.ask(requests[(n + turn) % 2])) }
  })
}

fn tiny_clips(count: Int, source_of: fn(Int) -> Text) -> List<Text> {
  List.filled_by(count, n => "{source_of(n)} {n} {n + 1} 0 1 forward 1")
}

// Each thing that takes memory is asked for until there's no more room, and then by many clients at
// once.
fn crowd_a_full_server(port: net.Port) {
  var client = Client(port), rng = random.new(1), tracks = 0
  samples = supply_noisy_track(edit client, edit rng, "noise", 4)
  clips = tiny_clips(100_000, _ => "noise")
  for count in [100_000, 10_000] {
    while did_fit(client.ask(track_request("track-{tracks}", clips[..count]))) { tracks += 1 }
  }

  check(tracks >= 12, "a dozen large tracks fit")
  fill_server(edit client, sizes: List.filled_by(8, n => 1 << (22 - n)))

  // These all leave wide outlines unread for a while.
  tasks.each_index(100, _ => {
    var other = Client(port)
    draw = other.send("draw noise 0 65536 65536")
    _ = tasks.sleep(500ms)
    check_draw(edit other, draw, samples[..65_536], 65_536)
  })

  // This leaves room for any one of the requests below, but not for all of them.
  for n in 0..7 { check_ok(client.ask("forget track track-{n}")) }
  of_noise = track_request("crowd", clips)
  of_unknown_sources = track_request("crowd", tiny_clips(100_000, long_name))
  tasks.each_index(12, n => {
    var other = Client(port)
    _ = did_fit(other.ask(of_noise))
    _ = did_fit(offer_take(edit other, "crowd-{n}", 8 << 20))
    reply = other.ask(of_unknown_sources)
    check(reply is "error full" | "error no_such_source", "unknown sources are refused")
  })
}

// ## Calls, views and connections

// Sends some draws of `t` in one write, and returns how many were refused. Each of the others has
// to get all of its lines, in order.
fn count_refused_draws(edit client: Client, count: Int) -> Int {
  columns = " 1000 1000".repeat(512)
  wanted =
    ["rough{columns[..1600]}"] + List.filled_by(5, n => "exact {512 * n}{columns}") + ["done"]
  draws = client.queue_all(List.filled(count, "draw t 0 1000000 2560"))
  client.flush()
  var lines_read = List.filled(count, 0), ended = 0, refused = 0
  while ended < count {
    Reply { id, text } = client.read()
    edit seen = lines_read[id - draws[0]]
    if seen == 0 and text == "error full" {
      refused += 1
      seen = wanted.size
    } else {
      check(wanted.get(seen) == text, "a draw is refused, or gets its lines")
      seen += 1
    }

    if seen == wanted.size { ended += 1 }
  }

  refused
}

fn draw_on_a_full_server(port: net.Port, connections: Int, draws: Int, may_refuse: Bool) {
  var editor = Client(port)
  supply_flat(edit editor)
  check_time(1s, "supplying a track", () => supply_track(edit editor, "t", [
    "flat 0 100000000 0 8 forward 1",
  ]))
  fill_server(edit editor)

  var clients = List.filled_by(connections, _ => Client(port))
  tasks.each(edit clients, (_, client) => {
    refused = count_refused_draws(edit client, draws)
    check(may_refuse or refused == 0, "ordinary drawing isn't refused")
  })

  for edit client in clients {
    check(count_refused_draws(edit client, 1) == 0, "there's room again afterward")
  }
}

fn keep_the_old_view_if_a_large_one_is_refused(port: net.Port) {
  var editor = Client(port), client = Client(port)
  supply_flat(edit editor)
  for name in ["t", "u"] { supply_track(edit editor, name, ["flat 0 8 0 8 forward 1"]) }
  fill_server(edit editor)

  first_view = client.queue("view 0 8 t")
  draw = client.queue("draw t 0 8 1")
  large_view = client.send("view 100 108{" x".repeat(30_000)}")
  wanted = [
    Reply { id: first_view, text: "ok" },
    Reply { id: draw, text: "rough 1000 1000" },
    Reply { id: draw, text: "exact 0 1000 1000" },
    Reply { id: draw, text: "done" },
    Reply { id: large_view, text: "error full" },
  ]

  // The draw may be served while the long line is still arriving, or after it.
  replies = wanted.map(_ => client.read()).sorted_by(reply => reply.id)
  check(replies == wanted, "the large view is refused, and drops nothing")

  hidden = client.queue("draw t 100 108 1")
  visible = client.send("draw t 0 8 1")
  check_draw(edit client, visible, [1000; 8], 1)
  check_draw(edit client, hidden, [0; 8], 1)
}

// Each way for a connection to take memory, other than supplying sound.
type Load = long_queue | loud_outlines | overloads | large_view | ordinary_view | watching

fn requests_for(load: Load) -> List<Text> {
  match load {
    :long_queue => List.filled(1500, "draw {long_name(0)} 0 1000000 2560")
    :loud_outlines => List.filled(8, "draw {long_name(0)} 0 1000000 65000")
    :overloads => List.filled(500, "hunt {long_name(0)} 0 1000000000 0 0 1")
    :large_view => ["view 0 8 " + List.filled_by(13_000, n => n.to_radix(36, 1)).join(" ")]
    :ordinary_view => ["view 0 8 " + List.filled_by(100, n => long_name(n)).join(" ")]
    :watching => ["watch"] + List.filled_by(1000, n => "draw {long_name(n)} 0 8 1")
  }
}

// Sends some requests and leaves the replies unread for a while. It then cancels them all.
fn bear_load(edit client: Client, requests: [Text], may_refuse: Bool) {
  ids = client.queue_all(requests)
  client.flush()
  _ = tasks.sleep(300ms)
  cancels = client.queue_all(ids.map(id => "cancel {id}"))
  client.flush()

  var ended = Set<Int>()
  while ended.size < ids.size + cancels.size {
    reply = client.read()
    if reply.is_outline() or reply.text.starts_with("overload ") { continue }
    is_refusal = may_refuse and reply.id < cancels[0] and reply.text == "error full"
    check(
      reply.text is "ok" | "done" | "canceled" or is_refusal,
      "a request doesn't end in `{reply.text}`",
    )
    check(ended.add(reply.id), "a request ends once")
  }
}

// Nearly all of the connections that there's room for take memory in each way in turn. The first
// may be a large watcher, which the runtime would stop sooner than the others.
fn answer_every_load(port: net.Port, watched: Int) {
  var editor = Client(port), watcher = Client(port)
  supply_source(edit editor, "loud", 4, [-1 << 31])
  names = supply_many_tracks(edit editor, 20_000, ["loud 0 1000000000 0 1 forward 999"])
  start_watching(edit watcher)
  watched_draws = draw_each(edit watcher, names[..watched]).map(reply => reply.id)
  fill_server(edit editor)

  var clients: List<Client> = [watcher]
  for _ in 0..120 { clients.push(Client(port)) }

  // However large the watcher is, it leaves room for ordinary drawing.
  draws = List.filled(100, "draw {names[0]} 0 1000000 2560")
  tasks.each(edit clients[1..41], (_, client) => bear_load(edit client, draws, may_refuse: false))

  for load in Load.all {
    requests = requests_for(load)
    tasks.each(edit clients, (number, client) => {
      if number == 0 {
        _ = tasks.sleep(200ms)
        bear_load(edit client, requests_for(:large_view), may_refuse: true)
      } else {
        bear_load(edit client, requests, may_refuse: load is not :ordinary_view)
      }
    })

    // The clients are idle now, but still have their views and their watches.
    check(editor.ask("draw {names[0]} 0 8 65536") == "done", "there's room to draw after {load}")
  }

  _ = editor.ask_all(names[..watched].map(name => "forget track {name}"))
  clients[0].read_notices(watched_draws)
}

// There's room for one connection for each 2 MiB of the limit.
fn turn_away_one_connection_too_many(port: net.Port) {
  var clients = List.filled_by(16, _ => Client(port))
  fill_server(edit clients[0])
  for edit client in clients { check(client.ask("view 0 8") == "ok", "sixteen fit") }

  var late = Client(port)
  late.read_expected(0, "bye full")
}

fn main() {
  with_memory_limit("256M", run_out_of_memory_for_sources)
  with_memory_limit("512M", upload_a_source_that_nearly_fits)
  with_memory_limit("288M", run_out_of_memory_for_fades)
  with_memory_limit("256M", crowd_a_full_server)

  for (connections, draws, may_refuse) in [(40, 4000, true), (40, 100, false), (1, 4000, false)] {
    with_memory_limit("256M", port => draw_on_a_full_server(port, connections, draws, may_refuse))
  }

  with_memory_limit("256M", keep_the_old_view_if_a_large_one_is_refused)
  for watched in [1, 20_000] {
    with_memory_limit("256M", port => answer_every_load(port, watched))
  }

  with_memory_limit("32M", turn_away_one_connection_too_many)
}
