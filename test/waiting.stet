// Checks that a busy server keeps nobody waiting. A scene can't, since work takes no time there.
import net
import random
import tasks
import ./client { Client }
import ./harness { check, check_ok, check_time, with_server }
import ./supplies { longest_fades, supply_flat, supply_track, track_request }

// It finds nothing, but takes milliseconds over it.
const slow_hunt: Text = "hunt many 0 10000000 -2000 2000 1"

// Supplies `flat`, the track `t`, which plays it once, and `many`, which has 100,000 faded clips.
fn supply_many_clips(port: net.Port) {
  var client = Client(port)
  supply_flat(edit client)
  supply_track(edit client, "t", ["flat 0 8 0 8 forward 1"])
  supply_track(edit client, "many", List.filled_by(100_000, n => {
    "flat {100 * n} {100 * n + 100} 0 8 forward 1 in 20 power out 20 power"
  }))
}

// Sends a request after any that are queued, and skips the replies to other calls.
fn end_within_a_second(edit client: Client, request: Str, ending: Str) {
  id = client.queue(request)
  check_time(1s, request, () => {
    client.flush()
    _ = client.read_until(id, ending)
  })
}

// ## Taking turns

// The clients stay open until all have their answers.
fn cancel_on_new_connections(port: net.Port, count: Int) {
  supply_many_clips(port)
  var clients = List.filled_by(count, _ => Client(port))
  tasks.each(edit clients, (_, client) => {
    hunts = client.queue_all(List.filled(2000, slow_hunt))
    client.flush()
    _ = tasks.sleep(1s)
    end_within_a_second(edit client, "cancel {hunts[hunts.size - 1]}", "ok")
  })
}

// Clients of every age keep the server busy with every kind of call. Each keeps asking for a cancel
// and for a draw on the screen, from the moment that it connects.
fn take_turns_at_any_age(port: net.Port) {
  supply_many_clips(port)
  end = Clock.monotonic() + 3s
  kinds: List<Text> = [slow_hunt, "hunt many 0 10000000 0 999 100000", "draw many 0 2000000 16"]
  tasks.each_index(18, n => {
    var rng = random.new(n)
    _ = tasks.sleep(Duration.from_ms(rng.below(2) * rng.below(2000)))
    var client = Client(port)
    calls = client.queue_all(List.filled(1000, kinds[n % kinds.size]))
    end_within_a_second(edit client, "view 0 8 t", "ok")
    while Clock.monotonic() < end {
      _ = tasks.sleep(Duration.from_ms(rng.below(1200)))
      end_within_a_second(edit client, "cancel {calls[rng.below(calls.size)]}", "ok")
      end_within_a_second(edit client, "draw t 0 8 1", "done")
    }
  })
}

// New connections each send a long burst of one kind of request, while eight others hunt.
fn read_bursts_among_hunts(port: net.Port) {
  supply_many_clips(port)
  var hunters = List.filled_by(8, _ => Client(port))
  for edit hunter in hunters {
    _ = hunter.queue_all(List.filled(4000, slow_hunt))
    hunter.flush()
  }

  for turn in 0..16 {
    var client = Client(port)
    kinds: List<Text> = [slow_hunt, "cancel {client.new_id()}", "draw u 0 8 1", "view 0 8 t"]
    burst = client.queue_all(List.filled(4000, kinds[turn % kinds.size]))
    end_within_a_second(edit client, "cancel {burst[burst.size - 1]}", "ok")
  }
}

fn edit_and_cancel(edit client: Client) {
  small = track_request("small", ["flat 0 999999 0 8 forward 1 in 240000 power"])
  end_within_a_second(edit client, small, "ok")
  hunt = client.send("hunt crossed 0 50000000 0 0 1")
  end_within_a_second(edit client, "draw crossed 0 50000000 2560", "done")
  end_within_a_second(edit client, "cancel {hunt}", "ok")
}

// Eight clients supply the longest fades at once, half of them in the most clips. Meanwhile another
// keeps editing a small track, and canceling calls on a large one.
fn stay_responsive_among_fades(port: net.Port) {
  var client = Client(port)
  crossfades = List.filled_by(100_000, n => {
    "flat {n * 500} {n * 500 + 700} 0 8 reversed 1 in 335 power out 335 power"
  })

  supply_flat(edit client)
  supply_track(edit client, "crossed", crossfades)

  large = [track_request("large-0", crossfades), track_request("large-1", longest_fades())]
  _ = tasks.all(
    () => {
      for _ in 0..20 { edit_and_cancel(edit client) }
    },
    () => tasks.each_index(8, n => {
      var other = Client(port)
      check_ok(other.ask(large[n % 2]))
    }),
  )
}

// ## Unfinished requests

fn draw_before_half_a_line(port: net.Port) {
  supply_many_clips(port)
  var client = Client(port)
  draw = client.queue("draw t 0 8 1")
  hunts = client.queue_all(List.filled(1000, slow_hunt))
  _ = client.queue_unfinished("dra")
  check_time(500ms, "a draw ahead of hunts", () => {
    client.flush()
    Net.shutdown(client.socket)
    for line in ["rough 1000 1000", "exact 0 1000 1000", "done"] {
      client.read_expected(draw, line)
    }
  })

  for hunt in hunts { client.read_expected(hunt, "done") }
  check(client.socket.next() is none, "the half line gets no reply")
}

// A request and a reply that it's due, with any other requests that go before and after it.
data Due { before: List<Text> = [], request: Text, after: List<Text> = [], reply: Text }

const each_kind_of_reply: List<Due> = [
  Due { request: "draw t 0 8 1", reply: "done" },
  Due { request: "draw t 0 8 20000", reply: "done" },
  Due {
    before: ["view 20000000 20000001 t"],
    request: "hunt t 0 20000001 0 0 8",
    reply: "overload 0 8 1000 1000",
  },
  Due { request: "cancel LAST_HUNT", reply: "ok" },
  Due { request: "draw u 0 8 1", reply: "error no_such_track" },
  Due {
    before: ["track u 0", "watch"],
    request: "draw u 0 8 1",
    after: ["forget track u"],
    reply: "stale",
  },
]

// Each kind of reply is due ahead of seconds of hunting, with each kind of request left unfinished.
// An upload or a track pauses the calls until its client stops sending.
fn reply_before_any_unfinished_request(port: net.Port) {
  supply_many_clips(port)
  for due in each_kind_of_reply {
    for (unfinished, stops_sending) in [
      ("", false),
      ("", true),
      ("dra", false),
      ("dra", true),
      ("source a s16 2\nabc", true),
      ("track a 1\nflat 0", true),
    ] {
      var client = Client(port)
      hunts = client.queue_all(List.filled(4000, slow_hunt))
      _ = client.queue_all(due.before)
      id = client.queue(due.request.replace("LAST_HUNT", "{hunts[hunts.size - 1]}"))
      _ = client.queue_all(due.after)
      if unfinished != "" { _ = client.queue_unfinished(unfinished) }
      check_time(500ms, "`{due.reply}` ahead of `{unfinished}`", () => {
        client.flush()
        if stops_sending { Net.shutdown(client.socket) }
        _ = client.read_until(id, due.reply)
      })

      Net.reset_on_close(client.socket)
    }
  }
}

fn main() {
  for count in [3, 8, 16] { with_server(port => cancel_on_new_connections(port, count)) }
  with_server(take_turns_at_any_age)
  with_server(stay_responsive_among_fades)
  with_server(draw_before_half_a_line)
  with_server(reply_before_any_unfinished_request)

  // This has the least time to spare. By now, most of the scripts that run beside it have ended.
  with_server(read_bursts_among_hunts)
}
