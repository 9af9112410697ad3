// How connections end.
import net
import server/scenarios { checkpoint, send_sigterm, wait, write_bytes }
import ../main {
  read_to_end, send, send_unread, source_request, with_flat_tracks, with_loop, with_server,
}
import ../talk

with scenarios

test "a line that isn't a request closes the connection" {
  line = each("", "hello", "0 source a s16 1", "1 source a s8 1", "1 source a s16 1073741825")
  with_server(() => {
    reply = write_bytes("a", "{line}\n2 source b s16 1\nab", 1s)
    expect reply.bytes() == "0 bye bad_request\n"
    expect reply.is_closed()
  })
}

test "a line that's too long closes the connection" {
  with_flat_tracks(() => {
    reply = write_bytes("a", "1 view 0 8{" x".repeat(35_000)}\n", 1s)
    expect reply.bytes() == "0 bye too_long\n"
    expect reply.is_closed()
  })
}

test "a name may have 128 bytes, and a longer one for a new track closes the connection" {
  longest = "é".repeat(64)
  too_long = "{longest}x"
  requests = "1 track {longest} 0\n2 draw {too_long} 0 8 1\n3 view 0 8 {too_long}\n"
  with_flat_tracks(() => {
    reply = write_bytes("a", "{requests}4 track {too_long} 0\n", 1s)
    expect reply.bytes()
      == "1 ok\n2 error bad_arguments\n3 error bad_arguments\n0 bye bad_request\n"
    expect reply.is_closed()
  })
}

test "an id that isn't higher than the last closes the connection" {
  id = each(4, 5)
  with_server(() => {
    reply = write_bytes("a", "5 track a 0\n{id} track b 0\n", 1s)
    expect reply.bytes() == "5 ok\n0 bye bad_id\n"
    expect reply.is_closed()
  })
}

test "a client may be silent between requests, but not in the middle of one" {
  with_server(() => {
    expect send("still", source_request(1, "kick", [1])) == "1 ok\n"
    expect send("stuck", "1 source snare s16 2\nab") == ""
    wait(5m)
    expect send("still", source_request(2, "hat", [1])) == "2 ok\n"
    expect send("stuck", "") == "0 bye too_slow\n"
  })
}

test "a client that gives up an upload by closing its sending side still gets its outline" {
  with_loop(() => {
    socket = send_unread("1 draw loop 0 1 1\n2 source snare s16 2\nab")
    expect read_to_end(socket) == "1 rough 1 1\n1 exact 0 1 1\n1 done\n"
  })
}

// One request of each kind, with the reply that ends it.
const session: List<(Text, Text)> = [
  ("1 draw loop 0 9 2\n", "1 done"),
  ("2 hunt loop 0 9 0 2 9\n", "2 done"),
  ("3 source a s16 2\nabcd", "3 ok"),
  ("4 track b 2\na 0 1 0 1 forward 1\n a 1 2 0 1 forward 1\n", "4 ok"),
  ("5 view 0 9 loop\n", "5 ok"),
  ("6 cancel 5\n", "6 ok"),
  ("7 forget track b\n", "7 ok"),
]

test "wherever a client stops sending, just the requests that it finished are answered" {
  script = session.map(((request, _)) => request).join("")
  size = each(1..=script.size)
  with_loop(() => {
    endings = read_to_end(send_unread(script[..size])).lines().filter(line => {
      line.words().get(1) is not some("rough" | "exact" | "overload")
    })

    var expected = List<Str>(), end = 0
    for (request, ending) in session {
      end += request.size
      if end <= size { expected.push(ending) }
    }

    expect endings.sorted() == expected
  })
}

// A scene has no memory limit, so the server's own listener never gives this reason.
test "a connection that the runtime stops for lack of memory is told so" {
  with_server(() => {
    door = net.listen("127.0.0.1", 9100)
    client = net.connect("127.0.0.1", 9100)
    :ok(accepted) = door.next_client() else panic("it has connected")
    talk.send_goodbye(accepted, :stopped(:memory))
    expect client.next() == "0 bye full\n".bytes
  })
}

test "a shutdown doesn't wait for an idle client" {
  with_server(() => {
    expect send("a", source_request(1, "kick", [1])) == "1 ok\n"
    since = checkpoint()
    send_sigterm()
    expect since.exit_codes() == [0]
    expect checkpoint().at - since.at < 1000
    expect send("a", "") == "0 bye shutdown\n"
  })
}
