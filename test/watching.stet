// Checks that watchers get their notices, however many there are and however much they've drawn.
import net
import tasks
import ./client { Client }
import ./harness { check, check_ok, check_time, with_memory_limit, with_server }
import ./rendered { check_draw }
import ./supplies {
  did_fit, draw_each, fill_server, offer_take, start_watching, supply_flat, supply_many_tracks,
}

// One watcher has drawn 100,000 tracks, and another has stopped reading in the middle of a draw.
fn tell_watchers_promptly(port: net.Port) {
  var editor = Client(port), watcher = Client(port), deaf = Client(port)
  names = supply_many_tracks(edit editor, 100_000, [])
  start_watching(edit watcher)
  draws = draw_each(edit watcher, names).map(reply => reply.id)
  start_watching(edit deaf)
  for name in names[..100] { _ = deaf.send("draw {name} 0 8 65536") }

  first_edit = editor.queue("track {names[0]} 0")
  check_time(100ms, "a notice", () => {
    editor.flush()
    watcher.read_expected(draws[0], "stale")
  })

  editor.read_expected(first_edit, "ok")

  // The first watcher doesn't read during these either.
  _ = editor.ask_all(names.map(name => "forget track {name}"))
  watcher.read_notices(draws[1..])
  check(watcher.ask("watch") == "ok", "no other notice comes")
}

// There isn't room to remember all of these draws, but every request has to be answered.
fn run_out_of_memory_for_watchers(port: net.Port) {
  var editor = Client(port), watchers = List.filled_by(12, _ => Client(port))
  names = supply_many_tracks(edit editor, 50_000, [])
  var first_draws = List<Int>()
  for edit watcher in watchers {
    start_watching(edit watcher)
    first_draws.push(draw_each(edit watcher, names[..1])[0].id)
  }

  tasks.each(edit watchers, (_, watcher) => {
    for reply in draw_each(edit watcher, names[1..]) { _ = did_fit(reply.text, "done") }
  })

  check(not did_fit(offer_take(edit editor, "take", 32 << 20)), "watches count as memory in use")
  draw = editor.send("draw {names[0]} 0 65536 65536")
  check_draw(edit editor, draw, List.filled(65_536, 0), 65_536)
  check_time(1s, "forgetting", () => check_ok(editor.ask("forget track {names[0]}")))
  for n, edit watcher in watchers { watcher.read_expected(first_draws[n], "stale") }
}

// Asks to watch and then draws each track, waiting for each answer. Returns the first track's draw
// if that's being watched.
fn try_to_watch(edit watcher: Client, names: [Text], may_refuse: Bool) -> Int? {
  is_watching = did_fit(watcher.ask("watch"))
  draws = names.flat_map(name => draw_each(edit watcher, [name]))
  drawn = draws.count(reply => did_fit(reply.text, "done"))
  check(may_refuse or (is_watching and drawn == names.size), "a few watchers aren't refused")
  if is_watching and draws[0].text == "done" { draws[0].id } else { none }
}

fn watch_on_a_full_server(port: net.Port, count: Int, may_refuse: Bool) {
  var editor = Client(port), watchers = List<Client>(), first_draws = List<Int?>()
  supply_flat(edit editor)
  names = supply_many_tracks(edit editor, 1024, ["flat 0 8 0 8 forward 1"])
  fill_server(edit editor)
  for _ in 0..count {
    var watcher = Client(port)
    first_draws.push(try_to_watch(edit watcher, names, may_refuse))
    watchers.push(watcher)
  }

  var other = Client(port)
  check(other.ask("draw {names[0]} 0 8 65536") == "done", "there's room to draw")
  check(other.ask("forget track {names[0]}") == "ok", "a full server forgets")
  for n, edit watcher in watchers {
    if first_draws[n] is some(draw) { watcher.read_expected(draw, "stale") }
    unused = watcher.new_id()
    check(watcher.ask("cancel {unused}") == "ok", "no other notice comes")
  }
}

fn main() {
  with_server(tell_watchers_promptly)
  with_memory_limit("256M", run_out_of_memory_for_watchers)
  with_memory_limit("256M", port => watch_on_a_full_server(port, 110, may_refuse: true))
  with_memory_limit("256M", port => watch_on_a_full_server(port, 10, may_refuse: false))
}
