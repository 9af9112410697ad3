// Runs the built server while it's busy or full, which a scene can't show, since work takes no time
// there and memory has no limit.
import net
import tasks
import ./harness { Client, check, with_memory_limit, with_server }

// The same request, under each of the ids `first..=last`.
fn repeated(first: Int, last: Int, request: Str) -> Text {
  List.filled_by(last - first + 1, n => "{first + n} {request}\n").join("")
}

// Uploads large sources until one is refused, and then small ones.
fn fill(edit client: Client, first_id: Int) {
  var id = first_id
  for samples in [5_000_000, 200_000] {
    loop {
      id += 1
      client.send_source(id, "take-{id}", samples)
      if not client.read_whether_it_fit(id) { break }
    }
  }
}

// Sends some draws of `t` in one write, and returns how many were refused. Each of the others has
// to get all of its lines, in order.
fn count_refused_draws(edit client: Client, first: Int, count: Int) -> Int {
  columns = " 1000 1000".repeat(512)
  wanted =
    ["rough{columns[..1600]}"] + List.filled_by(5, n => "exact {512 * n}{columns}") + ["done"]
  client.socket.add(repeated(first, first + count - 1, "draw t 0 1000000 2560"))
  var lines_read = List.filled(count, 0), ended = 0, refused = 0
  while ended < count {
    line = client.read()
    (id, rest) = line.cut(' ')
    edit seen = lines_read[(id.to_int() else panic("a reply has an id")) - first]
    if seen == 0 and rest == "error full" {
      refused += 1
      seen = wanted.size
    } else {
      check(wanted.get(seen) == rest, "a draw is refused, or gets its lines")
      seen += 1
    }

    if seen == wanted.size { ended += 1 }
  }

  refused
}

// This server has 256 MB.
fn draw_on_a_full_server(port: net.Port, connections: Int, draws: Int, may_refuse: Bool) {
  var editor = Client(port)
  editor.send_flat(1)
  editor.check_prompt_reply("2 track t 1\nflat 0 100000000 0 8 forward 1\n", "2 ok")
  fill(edit editor, 2)

  var clients = List.filled_by(connections, _ => Client(port))
  tasks.each(edit clients, (_, client) => {
    refused = count_refused_draws(edit client, 1, draws)
    check(may_refuse or refused == 0, "ordinary drawing isn't refused")
  })

  for edit client in clients {
    check(count_refused_draws(edit client, draws + 1, 1) == 0, "there's room again afterward")
  }
}

fn long_name(number: Int) -> Text { number.zero_pad(128) }

// Returns the last reply to a request, without its id.
fn ask(edit client: Client, id: Int, request: Str) -> Text {
  client.socket.add("{id} {request}\n")
  loop {
    line = client.read()
    reply = line.strip_prefix("{id} ") else panic("wanted a reply to {id}, but got {line}")
    if reply.words().first() is not some("rough" | "exact") { return reply }
  }
}

// Each way for a connection to take memory, other than supplying sound.
type Load = long_queue | loud_outlines | overloads | large_view | ordinary_view | watching

fn requests_for(load: Load) -> List<Text> {
  match load {
    :long_queue => List.filled(1500, "draw {long_name(2)} 0 1000000 2560")
    :loud_outlines => List.filled(8, "draw {long_name(2)} 0 1000000 65000")
    :overloads => List.filled(500, "hunt {long_name(2)} 0 1000000000 0 0 1")
    :large_view => ["view 0 8 " + List.filled_by(13_000, n => n.to_radix(36, 1)).join(" ")]
    :ordinary_view => ["view 0 8 " + List.filled_by(100, n => long_name(n)).join(" ")]
    :watching => ["watch"] + List.filled_by(1000, n => "draw {long_name(2 + n)} 0 8 1")
  }
}

// Sends some requests and leaves the replies unread for a while. It then cancels them all.
fn bear_load(edit client: Client, first: Int, requests: [Text], may_refuse: Bool) {
  count = requests.size
  client.socket.add(List.filled_by(count, n => "{first + n} {requests[n]}\n").join(""))
  _ = tasks.sleep(300ms)
  client.socket.add(List.filled_by(count, n => "{first + count + n} cancel {first + n}\n").join(""))

  var ended = Set<Int>()
  while ended.size < 2 * count {
    line = client.read()
    (word, rest) = line.cut(' ')
    id = word.to_int() else panic("a reply has an id")
    reply = rest else ""
    if reply.words().first() is some("rough" | "exact" | "overload") { continue }
    is_refusal = may_refuse and id < first + count and reply == "error full"
    check(reply is "ok" | "done" | "canceled" or is_refusal, "a request doesn't end in `{reply}`")
    check(ended.add(id), "a request ends once")
  }
}

// This server has 256 MB, and room for 128 connections. Nearly all of those take memory in each way
// in turn. The first may be a large watcher, which the runtime would stop sooner than the others.
fn answer_every_load(port: net.Port, watched: Int) {
  var editor = Client(port), watcher = Client(port)
  editor.socket.add(concat(["1 source loud s32 1\n", u32(1 << 31).le_bytes()]))
  editor.read_expected("1 ok")
  _ = editor.exchange(2, 20_002, id => "track {long_name(id)} 1\nloud 0 1000000000 0 1 forward 999")
  watcher.check_prompt_reply("1 watch\n", "1 ok")
  _ = watcher.exchange(2, 2 + watched, id => "draw {long_name(id)} 0 8 1")
  fill(edit editor, 20_002)

  var clients: List<Client> = [watcher]
  for _ in 0..120 { clients.push(Client(port)) }

  // However large the watcher is, it leaves room for ordinary drawing.
  draws = List.filled(100, "draw {long_name(2)} 0 1000000 2560")
  tasks.each(
    edit clients[1..41],
    (_, client) => bear_load(edit client, 1, draws, may_refuse: false),
  )

  for n, load in Load.all {
    (first, requests) = (100_000 * (n + 1), requests_for(load))
    tasks.each(edit clients, (number, client) => {
      if number == 0 {
        _ = tasks.sleep(200ms)
        bear_load(edit client, first, requests_for(:large_view), may_refuse: true)
      } else {
        bear_load(edit client, first, requests, may_refuse: load is not :ordinary_view)
      }
    })

    // The clients are idle now, but still have their views and their watches.
    reply = ask(edit editor, first, "draw {long_name(2)} 0 8 65536")
    check(reply == "done", "there's room to draw after {load}")
  }

  _ = editor.exchange(900_002, 900_002 + watched, id => "forget track {long_name(id - 900_000)}")
  notices = Set.of(List.filled_by(watched, _ => clients[0].read()))
  for id in 2..2 + watched {
    check(notices.has("{id} stale"), "each draw gets its notice")
  }
}

// This server has 32 MB, and room for 16 connections.
fn turn_away_one_connection_too_many(port: net.Port) {
  var clients = List.filled_by(16, _ => Client(port))
  fill(edit clients[0], 0)
  for edit client in clients {
    check(ask(edit client, 1000, "view 0 8") == "ok", "sixteen fit")
  }

  var late = Client(port)
  late.read_expected("0 bye full")
}

fn main() {
  with_memory_limit("256M", port => draw_on_a_full_server(port, 40, 4000, may_refuse: true))
  with_memory_limit("256M", port => draw_on_a_full_server(port, 40, 100, may_refuse: false))
  with_memory_limit("256M", port => draw_on_a_full_server(port, 1, 4000, may_refuse: false))
  for watched in [1, 20_000] {
    with_memory_limit("256M", port => answer_every_load(port, watched))
  }

  with_memory_limit("32M", turn_away_one_connection_too_many)
}
