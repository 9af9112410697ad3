// Runs the built server while it's busy or full, which a scene can't show, since work takes no time
// there and memory has no limit.
import net
import tasks
import ./harness { Client, check, with_server }

// The same request, under each of the ids `first..=last`.
fn repeated(first: Int, last: Int, request: Str) -> Text {
  List.filled_by(last - first + 1, n => "{first + n} {request}\n").join("")
}

// ## Taking turns

// It finds nothing, but takes milliseconds over it.
const slow_hunt = "hunt many 0 10000000 -2000 2000 1"

// Supplies `flat`, the track `t`, which plays it once, and `many`, which has 100,000 faded clips.
fn supply_many_clips(port: net.Port) {
  var client = Client(port), requests = "2 track t 1\nflat 0 8 0 8 forward 1\n3 track many 100000\n"
  client.send_flat(1)
  for i in 0..100_000 {
    requests.add("flat {100 * i} {100 * i + 100} 0 8 forward 1 in 20 power out 20 power\n")
  }

  client.socket.add(requests)
  client.read_expected("2 ok")
  client.read_expected("3 ok")
}

// The clients stay open until all have their answers.
fn cancel_on_new_connections(port: net.Port, count: Int) {
  supply_many_clips(port)
  var clients = List.filled_by(count, _ => Client(port))
  tasks.each(edit clients, (_, client) => {
    client.socket.add(repeated(1, 2000, slow_hunt))
    _ = tasks.sleep(1s)
    client.check_prompt_reply("2001 cancel 2000\n", "2001 ok")
  })
}

fn main() {
  for count in [3, 8, 16] {
    with_server([], port => cancel_on_new_connections(port, count))
  }
}
