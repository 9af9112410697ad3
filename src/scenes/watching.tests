// Notices of stale draws.
import runtime
import tasks
import server/scenarios { wait }
import ../main { read_to_end, send, send_unread, track_request, with_flat_tracks }

with scenarios

fn flat_outline(id: Int, level: Int = 1000) -> Text {
  "{id} rough {level} {level}\n{id} exact 0 {level} {level}\n{id} done\n"
}

fn start_watching(connection: Str, id: Int) {
  expect send(connection, "{id} watch\n") == "{id} ok\n"
}

fn draw_flat(connection: Str, id: Int, name: Str, level: Int = 1000) {
  expect send(connection, "{id} draw {name} 0 8 1\n") == flat_outline(id, level)
}

fn edit_on_b(id: Int, name: Str) { expect send("b", track_request(id, name)) == "{id} ok\n" }

test "a watcher is told once when the track that it drew is replaced or forgotten" {
  with_flat_tracks(() => {
    start_watching("a", 1)
    expect send("a", "2 draw t 0 8 1\n") == "2 rough 1000 1000\n2 exact 0 1000 1000\n2 done\n"
    edit_on_b(1, "t")
    expect send("a", "") == "2 stale\n"
    edit_on_b(2, "t")
    expect send("a", "") == ""
    draw_flat("a", 3, "t", 2000)
    expect send("b", "3 forget track t\n") == "3 ok\n"
    expect send("a", "") == "3 stale\n"
  })
}

test "only the latest draw of each track gets a notice, and watching again changes nothing" {
  with_flat_tracks(() => {
    start_watching("a", 1)
    for (id, name) in [(2, "t"), (3, "u"), (4, "t")] { draw_flat("a", id, name) }
    start_watching("a", 5)
    edit_on_b(1, "t")
    expect send("a", "") == "4 stale\n"
    edit_on_b(2, "u")
    expect send("a", "") == "3 stale\n"
  })
}

test "the same clips count as an edit, and every watcher is told, the editor after its ok" {
  with_flat_tracks(() => {
    start_watching("a", 1)
    draw_flat("a", 2, "t")
    start_watching("b", 6)
    draw_flat("b", 7, "t")
    expect send("b", track_request(8, "t", gain: 1)) == "8 ok\n7 stale\n"
    expect send("a", "") == "2 stale\n"
  })
}

test "refused edits, refused draws and hunts don't count" {
  with_flat_tracks(() => {
    start_watching("a", 1)
    draw_flat("a", 2, "t")
    expect send("b", "1 track t 1\nflat 0 8 0 9 forward 1\n") == "1 error outside_source\n"
    expect send("a", "") == ""
    expect send("a", "3 draw t 0 8 0\n") == "3 error bad_arguments\n"
    expect send("a", "4 hunt t 0 8 -2000 2000 1\n") == "4 done\n"
    edit_on_b(2, "t")
    expect send("a", "") == "2 stale\n"
  })
}

test "a draw under way keeps the old clips, and its notice follows its last reply" {
  with_flat_tracks(() => {
    expect send("a", "1 watch\n2 draw t 0 8 1\n{track_request(3, "t")}")
      == "1 ok\n3 ok\n{flat_outline(2)}2 stale\n"
  })
}

test "a draw that's no longer on the screen gets its notice" {
  with_flat_tracks(() => {
    start_watching("a", 1)
    expect send("a", "2 view 0 8 t\n") == "2 ok\n"
    draw_flat("a", 3, "t")
    expect send("a", "4 view 100 108 u\n") == "4 ok\n"
    edit_on_b(1, "t")
    expect send("a", "") == "3 stale\n"
  })
}

test "a draw that was made without watching gets no notice" {
  with_flat_tracks(() => {
    expect send("a", "1 watch t\n") == "1 error bad_arguments\n"
    draw_flat("a", 2, "t")
    start_watching("a", 3)
    draw_flat("a", 4, "u")
    draw_flat("b", 1, "t")
    edit_on_b(2, "t")
    expect send("a", "") == "" and send("b", "") == ""
  })
}

test "a draw that's canceled gets no notice, even if it was done, and nor does an older one" {
  is_done = each(false, true)
  with_flat_tracks(() => {
    start_watching("a", 1)
    draw_flat("a", 2, "t")
    if is_done {
      draw_flat("a", 3, "t")
      expect send("a", "4 cancel 3\n") == "4 ok\n"
    } else {
      expect send("a", "3 draw t 0 8 1\n4 cancel 3\n") == "3 canceled\n4 ok\n"
    }

    edit_on_b(1, "t")
    expect send("a", "") == ""
  })
}

test "a draw that's already stale gets no notice once it's canceled" {
  with_flat_tracks(() => {
    expect send("a", "1 watch\n2 draw t 0 8 1\n{track_request(3, "t")}4 cancel 2\n")
      == "1 ok\n3 ok\n2 canceled\n4 ok\n"
  })
}

test "a draw that's dropped gets its notice afterward" {
  with_flat_tracks(() => {
    expect send("a", "1 watch\n2 view 0 8 t\n3 draw t 0 8 1\n{track_request(4, "t")}5 view 0 8 u\n")
      == "1 ok\n2 ok\n4 ok\n3 dropped\n5 ok\n3 stale\n"
  })
}

test "a newer draw takes the place of one whose notice is waiting" {
  with_flat_tracks(() => {
    received = send("a", "1 watch\n2 draw t 0 8 1\n{track_request(3, "t")}4 draw t 0 8 1\n")
    expect received.ends_with("\n2 done\n4 exact 0 2000 2000\n4 done\n")
    edit_on_b(1, "t")
    expect send("a", "") == "4 stale\n"
  })
}

test "a draw of a forgotten track doesn't take the place of one whose notice is waiting" {
  with_flat_tracks(() => {
    expect send("a", "1 watch\n2 draw t 0 8 1\n3 forget track t\n4 draw t 0 8 1\n")
      == "1 ok\n3 ok\n4 error no_such_track\n{flat_outline(2)}2 stale\n"
  })
}

test "a watcher isn't told when a track that it found missing is supplied again" {
  with_flat_tracks(() => {
    start_watching("a", 1)
    draw_flat("a", 2, "t")
    expect send("b", "1 forget track t\n") == "1 ok\n"
    expect send("a", "") == "2 stale\n"
    expect send("a", "3 draw t 0 8 1\n") == "3 error no_such_track\n"
    edit_on_b(2, "t")
    expect send("a", "") == ""
  })
}

test "a draw that's one call too many doesn't take an older one's place" {
  with_flat_tracks(() => {
    start_watching("a", 1)
    draw_flat("a", 2, "t")

    // The first of these never ends, so the others wait, and fill the queue.
    drone = "3 track drone 1\nflat 0 1099511627776 0 8 forward 1\n"
    hunts = List.filled_by(4096, n => "{4 + n} hunt drone 0 1099511627776 0 0 1\n").join("")
    cancels = List.filled_by(4096, n => "{6000 + n} cancel {4 + n}\n").join("")
    received = send("a", "{drone}{hunts}5000 draw t 0 8 1\n{cancels}")
    expect received.contains("\n5000 error too_many_calls\n")
    edit_on_b(1, "t")
    expect send("a", "") == "2 stale\n"
  })
}

test "a notice comes at once, however long the watcher was silent, or if it sent half a line" {
  (silence, partial) = each((5m, ""), (5s, "3 draw"))
  with_flat_tracks(() => {
    socket = send_unread("1 watch\n2 draw t 0 8 1\n")
    expect socket.next() == "1 ok\n{flat_outline(2)}".bytes
    socket.add(partial)
    wait(silence)
    start = Clock.monotonic()
    (_, took) = tasks.all(
      () => edit_on_b(1, "t"),
      () => {
        expect socket.next() == "2 stale\n".bytes
        Clock.monotonic() - start
      },
    )
    expect took < 100ms
  })
}

test "a notice waits for its connection's upload" {
  with_flat_tracks(() => {
    start_watching("a", 1)
    draw_flat("a", 2, "t")
    expect send("a", "3 source half s16 2\nab") == ""
    edit_on_b(1, "t")
    expect send("a", "") == ""
    expect send("a", "cd") == "3 ok\n2 stale\n"
  })
}

test "a notice doesn't wait for other calls to end" {
  with_flat_tracks(() => {
    socket = send_unread("1 watch\n2 draw t 0 8 1\n3 draw u 0 8 65536\n")
    edit_on_b(1, "t")
    received = read_to_end(socket)
    expect received.contains("\n2 stale\n3 exact ") and received.count("stale") == 1
  })
}

test "a watcher that isn't reading holds up no edit, and one that stops sending isn't kept open" {
  with_flat_tracks(() => {
    slow = send_unread("1 watch\n2 draw u 0 8 1\n3 draw t 0 8 65536\n")
    for id in 1..=3 { edit_on_b(id, "t") }
    received = read_to_end(slow)
    expect received.count(" 1000 1000") == 2 + 4096 + 65_536 and not received.contains("2000")
    expect received.ends_with("\n3 done\n3 stale\n") and received.count("stale") == 1
    edit_on_b(4, "u")
  })
}

// A simulated shortage leaves room to draw, but none for more watching.
test "a full server still tells its watchers" {
  with_flat_tracks(() => {
    start_watching("a", 1)
    runtime.simulate_memory_shortage(true)
    draw_flat("a", 2, "t")
    start_watching("a", 3)
    expect send("b", "1 forget track t\n") == "1 ok\n"
    expect send("a", "") == "2 stale\n"
  })
}

test "a watch that there's no memory for is refused, and its connection draws without it" {
  with_flat_tracks(() => {
    runtime.simulate_memory_shortage(true)
    expect send("a", "1 watch\n") == "1 error full\n"
    draw_flat("a", 2, "t")

    runtime.simulate_memory_shortage(false)
    start_watching("a", 3)
    draw_flat("a", 4, "u")
    for (id, name) in [(1, "t"), (2, "u")] { edit_on_b(id, name) }
    expect send("a", "") == "4 stale\n"
  })
}

test "a full server refuses a watcher's draw that it can't remember, until there's room" {
  count = each(63, 1023)
  with_flat_tracks(() => {
    _ = send("b", List.filled_by(count, n => "{1 + n} track bare-{n} 0\n").join(""))
    start_watching("a", 1)
    draws = List.filled_by(count, n => "{2 + n} draw bare-{n} 0 8 1\n").join("")
    expect send("a", draws).count(" done\n") == count
    runtime.simulate_memory_shortage(true)
    draw_flat("a", 2000, "t")
    expect send("a", "2001 draw u 0 8 1\n2002 draw v 0 8 1\n")
      == "2001 error full\n2002 error no_such_track\n"
    draw_flat("a", 2003, "t")

    runtime.simulate_memory_shortage(false)
    draw_flat("a", 2004, "u")
    for (id, name) in [(2000, "t"), (2001, "u")] { edit_on_b(id, name) }
    expect send("a", "") == "2003 stale\n2004 stale\n"
  })
}

// Draws `t` again at each notice, until there's a pause. Returns the level of each draw.
fn follow_edits(connection: Str) -> List<Int> {
  start_watching(connection, 1)
  var levels = List<Int>()
  loop {
    id = 2 + levels.size
    var received = send(connection, "{id} draw t 0 8 1\n")
    levels.push(received.words().get(2)?.to_int() else panic("it's a rough outline"))
    if not received.contains("stale") { received.add(send(connection, "")) }
    outline = flat_outline(id, levels[id - 2])
    if received == outline { return levels }
    expect received == "{outline}{id} stale\n"
  }
}

test "watchers that draw at each notice end up with the track as it is, however edits race" {
  fade = each("", "flat 8 9 0 8 forward 1 in 1 linear\n")
  with_flat_tracks(() => {
    (followed, _) = simulate(
      only: [],
      () => tasks.all(
        () => tasks.map_index(2, n => follow_edits("watcher-{n}")),
        () => tasks.each_index(2, n => {
          for id in 1..=2 {
            clips = "flat 0 8 0 8 forward {2 * id + n}\n{fade}"
            expect send("editor-{n}", "{id} track t {clips.lines().size}\n{clips}") == "{id} ok\n"
          }
        }),
      ),
    )

    // No two edits have the same gain, so a level would only repeat after a false notice.
    for levels in followed { expect Set.of(levels).size == levels.size }
    for n, levels in followed { draw_flat("late-{n}", 1, "t", levels[levels.size - 1]) }
  })
}

type Client = a | b
type FlatTrack = t | u
type StepsBack = Int where 1 <= it <= 4

type Move =
  | watch
  | draw(FlatTrack)
  | hunt(FlatTrack)
  | replace(FlatTrack)
  | refused_edit(FlatTrack)
  | forget(FlatTrack)
  | cancel(StepsBack)

data Remembered { client: Client, track: FlatTrack, id: Int }

test "notices agree with a plain list of the draws that are remembered" (
  moves: List<(Client, Move)>,
) {
  with_flat_tracks(() => {
    start_watching("a", 1)
    var watching = Set.of([Client.a]), tracks = Set.of(FlatTrack.all), draws = List<Remembered>()
    for n, (client, move) in moves {
      id = 10 + n
      var due = List<Remembered>()
      if move is :replace(track) | :forget(track) {
        due = draws.filter(draw => draw.track == track)
        draws.retain(draw => draw.track != track)
      }

      request = match move {
        :watch => {
          watching.add(client)
          "{id} watch\n"
        }
        :draw(track) => {
          if watching.has(client) and tracks.has(track) {
            draws.retain(draw => draw.client != client or draw.track != track)
            draws.push(Remembered { client, track, id })
          }

          "{id} draw {track.name} 0 8 1\n"
        }
        :hunt(track) => "{id} hunt {track.name} 0 8 0 0 8\n"
        :replace(track) => {
          tracks.add(track)
          track_request(id, track.name)
        }
        :refused_edit(track) => "{id} track {track.name} 1\nflat 0 8 0 9 forward 1\n"
        :forget(track) => {
          tracks.swap_remove(track)
          "{id} forget track {track.name}\n"
        }
        :cancel(steps_back) => {
          draws.retain(draw => draw.client != client or draw.id != id - steps_back)
          "{id} cancel {id - steps_back}\n"
        }
      }

      replies = send(client.name, request)
      for hearer in Client.all {
        received = if hearer == client { copy replies } else { send(hearer.name, "") }
        expect received.lines().filter(line => line.ends_with(" stale")).join(",")
          == due.filter(draw => draw.client == hearer).map(draw => "{draw.id} stale").join(",")
      }
    }
  })
}
