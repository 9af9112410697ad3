// What the scripts share: starting the built server, and a client of it.
import exec
import net
import settings
import streams

pub unique type Client { pub socket: net.Conn, lines: streams.LineReader }

pub fn Client.new(port: net.Port) -> Client {
  Client { socket: net.connect("127.0.0.1", port), lines: streams.LineReader.new(4 << 20) }
}

pub fn Client.read(edit self) -> Text {
  if not @socket.next_line(edit @lines) { panic("the server closed the connection") }
  @lines.line().utf8_lossy()
}

pub fn Client.read_expected(edit self, wanted: Str) {
  line = @read()
  if line != wanted { panic("wanted {wanted}, but got {line.first_bytes(80)}") }
}

// Returns the lines before this one.
pub fn Client.read_until(edit self, last: Str) -> List<Text> {
  var lines = List<Text>()
  loop {
    line = @read()
    if line == last { return lines }
    lines.push(line)
  }
}

// Whether a request was accepted. The only other answer that it may get is that there's no room.
pub fn Client.read_whether_it_fit(edit self, id: Int) -> Bool {
  line = @read()
  check(line == "{id} ok" or line == "{id} error full", "a request fits or is refused")
  line == "{id} ok"
}

// Supplies a source in which every sample is 257, but for a click of 32,513 at the very end.
pub fn Client.send_source(self, id: Int, name: Str, count: Int) {
  @socket.add("{id} source {name} s16 {count}\n")
  block = List.filled(1 << 20, u8(1))
  for done in 0..2 * count - 1 by block.size {
    @socket.add(block.first_items(2 * count - 1 - done))
  }

  @socket.add([127])
}

pub fn Client.send_flat(edit self, id: Int) {
  var request = concat(["{id} source flat s16 8\n"])
  for _ in 0..8 { request.put_le16(1000) }
  @socket.add(request)
  @read_expected("{id} ok")
}

pub fn Client.check_prompt_reply(edit self, request: Str, last: Str) {
  start = Clock.monotonic()
  @socket.add(request)
  _ = @read_until(last)
  check(Clock.monotonic() - start < 1s, "`{last}` comes within a second")
}

// Sends the requests numbered `from..to`, and returns all of their replies.
pub fn Client.exchange(edit self, from: Int, to: Int, request_of: fn(Int) -> Text) -> List<Text> {
  var lines = List<Text>()
  for first in from..to by 500 {
    ids = List.filled_by(min(500, to - first), n => first + n)
    @socket.add(ids.map(id => "{id} {request_of(id)}\n").join(""))
    var ended = 0
    while ended < ids.size {
      line = @read()
      if line.words().get(1) is some("ok" | "done" | "error") { ended += 1 }
      lines.push(line)
    }
  }

  lines
}

pub fn check(condition: Bool, rule: Str) {
  if not condition { panic("this didn't hold: {rule}") }
}

pub fn check_ok(reply: Str) {
  if reply != "ok" { panic("wanted ok, but got {reply}") }
}

pub fn check_time<E>(limit: Duration, what: Str, work: fn() fails E) {
  start = Clock.monotonic()
  work()
  took = Clock.monotonic() - start
  if took >= limit { panic("{what} took {took}, and had to take under {limit}") }
}

// Runs a scenario on a new server, which then has to stop cleanly.
pub fn with_server<E>(scenario: fn(net.Port) fails E) { run_server([], scenario) }

pub fn with_memory_limit<E>(limit: Setting, scenario: fn(net.Port) fails E) {
  run_server([exec.EnvVar { name: "STET_MEMORY", value: limit }], scenario)
}

fn run_server<E>(variables: List<exec.EnvVar>, scenario: fn(net.Port) fails E) {
  program = Env.get("PROGRAM") else panic("PROGRAM isn't set")
  port = settings.port("PORT") else panic("PORT isn't set")
  command = exec.any_program(program, ["--port", "{port}"])
  start = exec.Start { output: :pipe, error: :inherit, settings: variables }
  :started(server) = exec.start(command, start) else panic("the server didn't start")
  if Exec.stream(server, :output)?.next() is none { panic("the server didn't start") }

  scenario(port)
  check(exec.stop(server, :term, 10s) is :exited(0), "the server stops cleanly")
}
