// What the scenes in scenes/ share. A scene runs the real main on a simulated network and clock, so
// a wait takes no time and a race can be repeated.
import net
import server/scenarios { wait, write_bytes }

pub fn with_server(scenario: fn()) { scenarios.run(main, settings: ["--port", "8090"], scenario) }

// Sends bytes on the named connection, which stays open, and returns what arrives within a second.
pub fn send(connection: Str, bytes: [u8]) -> Text {
  write_bytes(connection, bytes, 1s).bytes().utf8_lossy()
}

// Sends requests on a new connection, and leaves the replies unread.
pub fn send_unread(requests: Str) -> net.Conn {
  socket = net.connect("127.0.0.1", 8090)
  socket.add(requests)
  wait(1s)
  socket
}

// Closes the sending side, and returns all that the server sends until it closes too.
pub fn read_to_end(socket: net.Conn) -> Text {
  Net.shutdown(socket)
  var received = List<u8>()
  while socket.next() is some(bytes) { received.extend(bytes) }
  received.utf8_lossy()
}

pub fn source_request(id: Int, name: Str, samples: [i16]) -> List<u8> {
  var bytes = concat(["{id} source {name} s16 {samples.size}\n"])
  for sample in samples { bytes.put_le16(u16.wrap(sample)) }
  bytes
}

// Supplies the track `loop`, which plays 1, -2, 3 forward and then backward at twice the level,
// with a silence between. The clicks on each side of those samples are trimmed out.
pub fn with_loop(scenario: fn()) {
  with_server(() => {
    clips = "take 0 6 1 4 forward 1\ntake 8 12 1 4 reversed 2\n"
    take_request = source_request(1, "take", [30_000, 1, -2, 3, -30_000])
    expect send("setup", concat([take_request, "2 track loop 2\n{clips}"])) == "1 ok\n2 ok\n"
    scenario()
  })
}

// This outline of `loop` is too large for a connection's buffers.
pub const wide_draw: Str = "1 draw loop 0 12 65536\n"

// Supplies `flat`, which is eight samples of 1000, and the tracks `t` and `u`, which each play it.
pub fn with_flat_tracks(scenario: fn()) {
  with_server(() => {
    tracks = track_request(2, "t", gain: 1) + track_request(3, "u", gain: 1)
    expect send("setup", concat([source_request(1, "flat", [1000; 8]), tracks]))
      == "1 ok\n2 ok\n3 ok\n"
    scenario()
  })
}

pub fn track_request(id: Int, name: Str, gain: Int = 2) -> Text {
  "{id} track {name} 1\nflat 0 8 0 8 forward {gain}\n"
}
