// A client of the built server, which numbers its own requests.
import net
import streams

// One line from the server. `text` is what follows the id.
pub data Reply { id: Int, text: Text }

pub fn Reply.is_outline(self) -> Bool { @text.starts_with("rough ") or @text.starts_with("exact ") }

pub unique type Client {
  pub socket: net.Conn,
  lines: streams.LineReader,
  last_id: Int = 0,
  queued: Text = "",
}

pub fn Client.new(port: net.Port) -> Client {
  Client { socket: net.connect("127.0.0.1", port), lines: streams.LineReader.new(4 << 20) }
}

// ## Sending

pub fn Client.new_id(edit self) -> Int {
  @last_id += 1
  @last_id
}

// Keeps a request for the next write, and returns its id.
pub fn Client.queue(edit self, request: Str) -> Int { @queue_unfinished("{request}\n") }

pub fn Client.queue_all(edit self, requests: [Text]) -> List<Int> {
  requests.map(request => @queue(request))
}

pub fn Client.queue_unfinished(edit self, beginning: Str) -> Int {
  id = @new_id()
  @queued.add("{id} {beginning}")
  id
}

// Sends all that's queued, in one write.
pub fn Client.flush(edit self) { @socket.add(replace(edit @queued, "")) }

// Sends a request after any that are queued, and returns its id.
pub fn Client.send(edit self, request: Str) -> Int {
  id = @queue(request)
  @flush()
  id
}

// ## Reading

pub fn Client.read(edit self) -> Reply {
  if not @socket.next_line(edit @lines) { panic("the server closed the connection") }
  (id, text) = @lines.line().cut(' ')
  Reply {
    id: id.to_int() else panic("a reply begins with an id"),
    text: (text else panic("a reply has more than an id")).utf8_lossy(),
  }
}

// The next line has to be a reply to this request.
pub fn Client.read_reply_to(edit self, id: Int) -> Text {
  reply = @read()
  if reply.id != id {
    panic("wanted a reply to {id}, but got {reply.id} {reply.text.first_bytes(80)}")
  }

  reply.text
}

pub fn Client.read_expected(edit self, id: Int, wanted: Str) {
  text = @read_reply_to(id)
  if text != wanted {
    panic("wanted {id} {wanted.first_bytes(80)}, but got {text.first_bytes(80)}")
  }
}

// Returns the lines before this one.
pub fn Client.read_until(edit self, id: Int, text: Str) -> List<Reply> {
  var replies = List<Reply>()
  loop {
    reply = @read()
    if reply.id == id and reply.text == text { return replies }
    replies.push(reply)
  }
}

// The next lines have to be a notice for each of these draws, in any order.
pub fn Client.read_notices(edit self, draws: [Int]) {
  var owed = Set.of(draws)
  while not owed.is_empty() {
    Reply { id, text } = @read()
    if text != "stale" or not owed.has(id) { panic("wanted a notice, but got {id} {text}") }
    owed.swap_remove(id)
  }
}

// ## Asking

// Sends some requests, and returns the reply that ends each. Nothing else may arrive meanwhile but
// the outlines of those that are draws. They go in lots, since the server waits to be read.
pub fn Client.ask_all(edit self, requests: [Text]) -> List<Reply> {
  var endings = List<Reply>()
  for lot in requests.chunks(500) {
    ids = @queue_all(lot)
    @flush()
    var ended = Map<Int, Reply>()
    while ended.size < lot.size {
      reply = @read()
      request = lot.get(reply.id - ids[0]) else panic("nobody asked for {reply.id} {reply.text}")
      if ended.has(reply.id) { panic("request {reply.id} had already ended") }
      if not (reply.is_outline() and request.starts_with("draw ")) { ended[reply.id] = reply }
    }

    for id in ids { endings.push(ended.get(id) else panic("they've all ended")) }
  }

  endings
}

pub fn Client.ask(edit self, request: Str) -> Text { @ask_all([request])[0].text }
