// Runs the built server on real sockets, with a whole session and with the largest requests.
// Tests of behavior, races and failures are in src/main.tests.
import exec
import net
import settings
import streams

const hour = 48_000 * 3600

unique type Client { socket: net.Conn, lines: streams.LineReader }

fn Client.new(port: net.Port) -> Client {
  Client { socket: net.connect("127.0.0.1", port), lines: streams.LineReader.new(4 << 20) }
}

fn Client.read(edit self) -> Text {
  if not @socket.next_line(edit @lines) { panic("the server closed the connection") }
  @lines.line().utf8_lossy()
}

fn Client.read_expected(edit self, wanted: Str) {
  line = @read()
  if line != wanted { panic("wanted {wanted}, but got {line.first_bytes(80)}") }
}

// Returns the lines before this one.
fn Client.read_until(edit self, last: Str) -> List<Text> {
  var lines = List<Text>()
  loop {
    line = @read()
    if line == last { return lines }
    lines.push(line)
  }
}

// Supplies a source in which every sample is 257, but for a click of 32,513 at the very end.
fn Client.send_source(self, id: Int, name: Str, count: Int) {
  @socket.add("{id} source {name} s16 {count}\n")
  block = List.filled(1 << 20, u8(1))
  for done in 0..2 * count - 1 by block.size {
    @socket.add(block.first_items(2 * count - 1 - done))
  }

  @socket.add([127])
}

fn check(condition: Bool, rule: Str) {
  if not condition { panic("this didn't hold: {rule}") }
}

fn clicks_in_exact_lines(lines: [Text]) -> Int {
  lines.filter(line => line.contains(" exact ")).sum(line => line.count(" 32513"))
}

// A hundred tracks of an hour each loop their own ten seconds, and the last ten are on the screen.
fn draw_a_session(port: net.Port) {
  var client = Client(port), requests = "1000 view 0 {hour}"
  for n in 1..=100 {
    client.send_source(2 * n, "take-{n}", 480_000)
    client.socket.add("{2 * n + 1} track track-{n} 1\ntake-{n} 0 {hour} 0 480000 forward 1\n")
    client.read_expected("{2 * n} ok")
    client.read_expected("{2 * n + 1} ok")
    if n > 90 { requests.add(" track-{n}") }
  }

  requests.add("\n")
  for n in 1..=100 { requests.add("{1000 + n} draw track-{n} 0 {hour} 2000\n") }
  start = Clock.monotonic()
  client.socket.add(requests)
  visible = client.read_until("1100 done")
  Console.print("10 visible tracks took {Clock.monotonic() - start}")
  hidden = client.read_until("1090 done")
  Console.print("all 100 took {Clock.monotonic() - start}")
  check(
    clicks_in_exact_lines(visible) == 10 * 360,
    "the visible tracks come first, with every click",
  )
  check(clicks_in_exact_lines(hidden) == 90 * 360, "the hidden tracks follow, with every click")
}

// The client asks for as much as it may, which is gigabytes of outlines, and then scrolls away.
fn scroll_past_the_most_calls(port: net.Port) {
  var client = Client(port), requests = "1 view 0 {hour} track-1\n"
  for id in 2..=4097 { requests.add("{id} draw track-1 0 {hour} 65536\n") }
  client.socket.add(requests + "4098 draw track-1 0 1 1\n")
  _ = client.read_until("4098 error too_many_calls")
  client.socket.add("4099 view 0 {hour} track-2\n")
  lines = client.read_until("4099 ok")
  check(lines.count(line => line.ends_with(" dropped")) == 4096, "every draw is dropped")
  client.socket.add("4100 cancel 2\n")
  client.read_expected("4100 ok")
}

// The longest source is cut into the most clips, on the longest track, under the most columns.
fn draw_the_largest_track(port: net.Port) {
  var client = Client(port)
  client.send_source(1, "long", 1 << 30)
  client.read_expected("1 ok")

  // Only the last clip keeps the click.
  var requests = "2 track long 100000\n"
  for n in 0..99_999 {
    requests.add(
      "long {n * 10_000_000} {n * 10_000_000 + 9_000_000} {n} {(1 << 30) - 1} reversed 1\n"
    )
  }

  requests.add("long {(1 << 40) - (1 << 30)} {1 << 40} 0 {1 << 30} forward 1\n")
  client.socket.add(requests)
  client.read_expected("2 ok")

  start = Clock.monotonic()
  client.socket.add("3 draw long 0 {1 << 40} 65536\n4 hunt long 0 {1 << 40} 0 257 1\n")
  check(clicks_in_exact_lines(client.read_until("3 done")) == 1, "only the click that's kept shows")
  client.read_expected("4 overload {(1 << 40) - 1} {1 << 40} 32513 32513")
  client.read_expected("4 done")
  Console.print("the largest draw and hunt took {Clock.monotonic() - start}")
}

// This server has 256 MB, and a 16-bit sample takes just over two bytes.
fn run_out_of_memory(port: net.Port) {
  var client = Client(port)
  for (id, count, reply) in [
    (1, 1 << 27, "error full"),
    (2, 54 << 20, "ok"),
    (3, 54 << 20, "error full"),
  ] {
    client.send_source(id, "take-{id}", count)
    client.read_expected("{id} {reply}")
  }

  client.socket.add("4 forget source take-2\n")
  client.read_expected("4 ok")
  client.send_source(5, "take-5", 54 << 20)
  client.read_expected("5 ok")
}

fn with_server<E>(variables: List<exec.EnvVar>, scenario: fn(net.Port) fails E) {
  program = Env.get("PROGRAM") else panic("PROGRAM isn't set")
  port = settings.port("PORT") else panic("PORT isn't set")
  command = exec.any_program(program, ["--port", "{port}"])
  start = exec.Start { output: :pipe, error: :inherit, settings: variables }
  :started(server) = exec.start(command, start) else panic("the server didn't start")
  if Exec.stream(server, :output)?.next() is none { panic("the server didn't start") }

  scenario(port)
  check(exec.stop(server, :term, 10s) is :exited(0), "the server stops cleanly")
}

fn main() {
  with_server([], port => {
    draw_a_session(port)
    scroll_past_the_most_calls(port)
    draw_the_largest_track(port)
  })

  with_server([exec.EnvVar { name: "STET_MEMORY", value: "256M" }], run_out_of_memory)
}
