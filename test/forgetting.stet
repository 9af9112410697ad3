// Checks that a forgotten take's memory is free as soon as the calls that used it have ended.
import net
import tasks
import ./client { Client, Reply }
import ./harness { check, check_ok, check_time, with_memory_limit }
import ./supplies { offer_take, send_take, supply_flat, supply_track }

// Every sample of `u` is an overload, so this goes on for as long as it's read.
const endless_hunt: Text = "hunt u 0 1000000000 -500 500 1"

// Supplies the track `u`, and the take `big`, which has to be too large to fit twice.
fn supply_big_take(edit editor: Client, samples: Int) {
  supply_flat(edit editor)
  supply_track(edit editor, "u", ["flat 0 1000000000 0 8 forward 1"])
  check_ok(offer_take(edit editor, "big", samples))
}

// Forgets the track `t` and its take, and supplies another of that size, without waiting between.
fn replace_big_take(edit editor: Client, samples: Int, when: Str) {
  var ids = editor.queue_all(["forget track t", "forget source big"])
  ids.push(send_take(edit editor, "big", samples))
  for id in ids {
    check(editor.read() == Reply { id, text: "ok" }, "a take's memory is free {when}")
  }
}

fn forget_a_take_during_a_hunt(port: net.Port, cancels: Bool) {
  var editor = Client(port), client = Client(port)
  supply_big_take(edit editor, 200_000_000)
  supply_track(edit editor, "t", ["big 0 200000000 0 200000000 forward 1"])

  if cancels {
    draws = client.queue_all(List.filled(50, "draw t 0 200000000 65536"))
    _ = client.send(endless_hunt)
    _ = client.read()
    cancel_all(edit client, draws)
  } else {
    _ = client.queue("draw u 0 8 65536")
    hunt = client.queue("hunt t 0 200000000 -500 500 1")
    _ = client.send(endless_hunt)
    _ = client.read_until(hunt, "done")
  }

  tasks.cancel_when(
    () => replace_big_take(edit editor, 200_000_000, "while another track is hunted"),
    () => {
      var bytes = List<u8>()
      while Net.read(client.socket, edit bytes, 1 << 20) is :ok(_) { bytes.clear() }
    },
  )
}

fn cancel_all(edit client: Client, calls: [Int]) {
  cancels = client.queue_all(calls.map(id => "cancel {id}"))
  client.flush()
  _ = client.read_until(cancels[cancels.size - 1], "ok")
}

type Ending = done | canceled | dropped

// Makes ten calls on `t` among others on `u`, and reads until those ten have ended in this way.
fn end_calls_among_others(edit client: Client, call: Text, ending: Ending, others: [Text]) {
  _ = client.queue("view 0 50000000 t u")
  first_draw = client.queue("draw u 0 8 65536")
  calls = client.queue_all(List.filled(10, call))
  _ = client.queue_all(others)
  client.flush()
  match ending {
    :done => _ = client.read_until(calls[calls.size - 1], "done")
    :canceled => {
      read_until_exact(edit client, first_draw)
      cancel_all(edit client, calls)
    }
    :dropped => {
      read_until_exact(edit client, first_draw)
      view = client.send("view 0 50000000 u")
      _ = client.read_until(view, "ok")
    }
  }
}

fn read_until_exact(edit client: Client, draw: Int) {
  loop {
    reply = client.read()
    if reply.id == draw and reply.text.starts_with("exact ") { return }
  }
}

// However a call ends, and whatever its connection has left, the take that it used can be replaced
// at once. The track's many clips keep the other cores busy for a while.
fn free_a_track_as_its_calls_end(port: net.Port) {
  var editor = Client(port)
  supply_big_take(edit editor, 50_000_000)
  clips = List.filled_by(20_000, n => {
    "big {2500 * n} {2500 * n + 2500} {n} {n + 999} forward 1 in 99 power"
  })

  left_over: List<List<Text>> = [[], [endless_hunt], List.filled(20, "draw u 0 8 65536")]
  for call in ["draw t 0 50000000 512", "draw t 0 50000000 65536", "hunt t 0 50000000 -500 500 1"] {
    for ending in Ending.all {
      if ending is :dropped and call.starts_with("hunt") { continue }
      for others in left_over {
        check_time(1s, "supplying the track", () => supply_track(edit editor, "t", clips))
        var client = Client(port)
        end_calls_among_others(edit client, call, ending, others)
        when = "once `{call}` is {ending}, with {others.size} calls after it"
        replace_big_take(edit editor, 50_000_000, when)
      }
    }
  }
}

fn main() {
  for cancels in [false, true] {
    with_memory_limit("1G", port => forget_a_take_during_a_hunt(port, cancels))
  }

  with_memory_limit("256M", free_a_track_as_its_calls_end)
}
