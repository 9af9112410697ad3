// Handles one connection: it reads each request, carries it out, and sends the replies.
import net
import shared_state
import sockets
import tasks
import server/listener { Connection, EndReason }
import ./batches
import ./calls { Calls, Work }
import ./forecast { Forecast, crew_keeps_tracks }
import ./refusal { Refusal }
import ./reply { Goodbye, Reply }
import ./request { Command, Request }
import ./allowance { Allowance }
import ./studio { Shared }
import ./track_upload
import ./upload
import ./watch { Watch }
import ./watchers { Watchers }

const max_unsent_bytes = 16 << 10

pub const options: listener.Options = listener.Options {
  idle_timeout: forever,  // A workstation asks for nothing while its screen is still.
  read_timeout: 60s,
  shutdown_timeout: 4s,
  queues_new_callers: false,  // A workstation is busiest just after it connects.
  files_per_connection: 0,
  memory_per_connection: 1 << 20,
}

// Requests that have arrived come before work, since they may change what's worth doing.
pub fn handle_connection(edit connection: Connection) fails EndReason {
  // **Once a cancel has been carried out, every later batch and request finds that its call has
  // ended.**
  claim before work(_, calls, _) { cancels_hold(calls) }
  claim before carry_out(_, calls, _, _, _) { cancels_hold(calls) }
  claim never uses Calls.step except [work]
  claim never uses Connection.send except [work, send_replies, say_bye]
  claim before send_replies(_, replies) {
    (last carry_out returned due and replies == due)
      or (last Watch.take_notices returned notices and replies == notices)
      or replies is [Reply { body: :error(_), .. }]
  }

  // **No notice is for a draw that was canceled, or that has had one,** and a connection that
  // hasn't asked to watch has none.
  claim before Watch.take_notices(watch, _) { owes_only_new_notices(watch) }

  // **The replies that a request is due are all sent.**
  claim replies_are_sent()

  // Replies that wait in the system's buffer can't be dropped or overtaken, so keep few there.
  // Where there's no such option, scrolling just takes effect later.
  _ = Sockets.set_option(connection.socket, :unsent_limit, :number(max_unsent_bytes))

  var calls = Calls(), forecast = Forecast(), watch = Watch(), allowance = Allowance()
  {
    loop {
      invariant cancels_hold(calls) and forecast.is_for(calls) and replies_are_sent()
      invariant owes_only_new_notices(watch)
      invariant every id: Int { not watch.draws.has(id) or id <= calls.latest_id }
      invariant every Watch.take_notices(_, _) returned notices {
        every notice in notices { notice.id <= calls.latest_id }
      }

      invariant not watch.is_on()
        or any carry_out(_, _, _, _, parsed) returned _ { parsed.command is :watch }

      allowance.give_back(edit calls)
      send_notices(edit connection, edit watch, calls)
      connection.mark_idle()
      has_work = calls.has_work()
      line = next_line(edit connection, watch, has_work) else {
        if has_work { work(edit connection, edit calls, edit forecast) }
        continue
      }

      // What follows a bad line may be samples, or some other protocol, so it can't be read.
      parsed = request.parse(line) else return say_bye(edit connection, :bad_request)
      if not calls.admit(parsed.id) { return say_bye(edit connection, :bad_id) }
      unfinished = calls.waiting.size
      replies = carry_out(
        edit connection,
        edit calls,
        edit watch,
        edit allowance,
        parsed,
      ) catch Refusal(why) {
        [Reply { id: parsed.id, body: :error(why) }]
      }

      if calls.waiting.size < unfinished { forecast.release_tracks() }
      send_replies(edit connection, replies)
    }
  } catch :closed {
    // A client that has closed only its sending side still wants its answers.
    loop {
      invariant owes_only_new_notices(watch)

      allowance.give_back(edit calls)
      send_notices(edit connection, edit watch, calls)
      if not calls.has_work() { break }
      work(edit connection, edit calls, edit forecast)
    }
  }
}

// Returns none if there's something else to do before a whole line has arrived.
fn next_line(edit connection: Connection, watch: Watch, has_work: Bool) -> List<u8>?
    fails EndReason {
  // In a burst, `read_line_or` would give every busy connection a turn before each line.
  if connection.buffered().has('\n') { return connection.read_line(request.max_line_size) }
  connection.read_line_or(request.max_line_size, watch.alarm(), () => has_work or watch.has_stale())
}

fn say_bye(edit connection: Connection, why: Goodbye) fails EndReason {
  connection.send(why.line())
}

fn send_replies(edit connection: Connection, replies: [Reply]) fails EndReason {
  claim before Connection.send(_, bytes) { bytes == replies.flat_map(reply => reply.line()) }
  claim if succeeds { Connection.send.calls.size == Int(not replies.is_empty()) }

  if replies.is_empty() { return }
  var out = List<u8>()
  for reply in replies { reply.write(edit out) }

  connection.send(out)
}

fn send_notices(edit connection: Connection, edit watch: Watch, calls: Calls) fails EndReason {
  claim after Watch.take_notices(_, _) returned notices {
    notices.is_empty() or send_replies(_, notices) called
  }

  if not watch.has_stale() { return }
  notices = watch.take_notices(calls)
  if notices.is_empty() { return }
  send_replies(edit connection, notices)
  connection.flush()  // Otherwise they'd wait for a `track` request that has already arrived.
}

spec fn replies_are_sent() -> Bool {
  after carry_out(_, _, _, _, _) returned due { send_replies(_, due) called }
}

spec fn cancels_hold(calls: Calls) -> Bool {
  every carry_out(_, _, _, _, parsed) returned _ {
    if parsed.command is :cancel(id) { calls.has_ended(id) }
  }
}

spec fn owes_only_new_notices(watch: Watch) -> Bool {
  (every carry_out(_, _, _, _, parsed) returned _ {
    if parsed.command is :cancel(id) { not watch.draws.has(id) }
  })
    and (every Watch.take_notices(_, _) returned notices {
      every notice in notices { not watch.draws.has(notice.id) }
    })
    and (watch.draws.is_empty()
      or any carry_out(_, _, _, _, parsed) returned _ { parsed.command is :watch })
}

// Sends a batch of replies in one write.
fn work(edit connection: Connection, edit calls: Calls, edit forecast: Forecast) fails EndReason {
  proved require forecast.is_for(calls)
  claim forecast.is_for(calls)

  // **What's sent for calls is just the true lines of the queue's next steps.**
  claim before Connection.send(_, bytes) {
    any after: Calls { (old calls).sends_alike(bytes, after) }
  }

  claim every Connection.send(_, bytes) returned _ {
    (old calls).sends_alike(bytes, calls)
      and if crew_keeps_tracks(old calls) { (old calls).sends(bytes, calls) }
  }

  claim if succeeds { Connection.send.calls.size == 1 }
  claim every id: Int {
    if (old calls).has_ended(id) { calls.has_ended(id) }
  }

  // The listener holds replies back while it has any input, though that may never be a request.
  connection.flush()
  lines = batches.take_next(edit calls, edit forecast)
  connection.send(lines.bytes())
  connection.flush()
  if not tasks.yield_now() { fail :aborted }
}

// Returns the replies that are due at once. A call's come later.
fn carry_out(
  edit connection: Connection,
  edit calls: Calls,
  edit watch: Watch,
  edit allowance: Allowance,
  parsed: Request,
) -> List<Reply> fails EndReason | Refusal {
  proved require parsed.id == calls.latest_id
  claim calls.latest_id == parsed.id
    and every call in calls.waiting { call.id == parsed.id or (old calls.waiting).has(call) }
  claim every id: Int {
    if (old calls).has_ended(id) { calls.has_ended(id) }
  }

  claim if succeeds {
    every reply in result { not (old calls).has_ended(reply.id) }
  }

  // The `ok` of a cancel is its last reply, and by then the call has ended.
  claim if parsed.command is :cancel(id) {
    succeeds and calls.has_ended(id) and result.last() == Reply { id: parsed.id, body: :ok }
  }

  // A draw, a hunt or a view reaches the queue as it was parsed.
  claim if succeeds {
    match parsed.command {
      :draw(name, picture) => has_started(calls, name, :rough(picture)) and result.is_empty()
      :hunt(name, hunt) => has_started(calls, name, :hunt(hunt)) and result.is_empty()
      :view(line) => calls.view == line.parse()
      else => true
    }
  }

  // A call only leaves the queue with its last reply.
  claim every call in old calls.waiting {
    calls.waiting.has(call)
      or (succeeds
        and any reply in result { reply.id == call.id and reply.body is :canceled | :dropped })
  }

  // **Only a view or its own cancel ends a call early,** and a view only what it has scrolled past.
  claim if parsed.command is :view(line) {
    if succeeds {
      line.parse() is some(view) and calls.waiting == (old calls).kept_by(view)
    } else {
      line.parse() is none or (fails Refusal.full and line.track_count() > 128)
    }
  } else {
    identical(calls.view, old calls.view) and every call in old calls.waiting {
      calls.waiting.has(call) or (parsed.command is :cancel(id) and id == call.id)
    }
  }

  claim if succeeds { result == replies_due(old calls, parsed) }

  // **A request that's refused leaves the calls, the view and the watch as they were.**
  claim if fails {
    identical(calls, old calls) and watch.draws == (old watch).draws
  }

  claim if fails { Watchers.note_draw never called }

  // **Just a watcher's accepted draws are remembered,** and a cancel gives one up.
  claim watch.is_on() == ((old watch).is_on() or (succeeds and parsed.command is :watch))
  claim if parsed.command is :watch { succeeds or (fails Refusal.full and not (old watch).is_on()) }
  claim if succeeds and watch.is_on() and parsed.command is :draw(name, _) {
    watch.draws.get(parsed.id) == name and every id: Int {
      id == parsed.id or not watch.draws.has(id) or (old watch).draws.has(id)
    }
  } else {
    every id: Int {
      watch.draws.has(id) == ((old watch).draws.has(id) and not cancels(parsed.command, id))
    }
  }

  // **The register hears of every edit that's accepted, and of no other.**
  claim before Watchers.note_edit(edited) { edits(parsed.command, edited) }
  claim Watchers.note_edit.calls.size
    == Int(succeeds and parsed.command is :track(_, _) | :forget_track(_))

  ok = Reply { id: parsed.id, body: :ok }
  match parsed.command {
    :source(name, format, count) => {
      source = upload.read_source(edit connection, format, count)
      shared_state.change(Shared, (studio, _) => studio.add_source(name, source))
      [ok]
    }
    :track(name, count) => {
      track_upload.replace_track(edit connection, name, count)
      [ok]
    }
    :forget_source(name) => {
      shared_state.change(Shared, (studio, _) => studio.forget_source(name))
      [ok]
    }
    :forget_track(name) => {
      shared_state.change(Shared, (studio, _) => studio.forget_track(name))
      Watchers.note_edit(name)
      [ok]
    }
    :draw(name, picture) => {
      track = shared_state.read(Shared, studio => studio.track(name))
      allowance.make_room_for_call(calls)
      watch.make_room_for(name)
      calls.start(name, track, :rough(picture))
      watch.remember(name, parsed.id)
      []
    }
    :hunt(name, hunt) => {
      track = shared_state.read(Shared, studio => studio.track(name))
      allowance.make_room_for_call(calls)
      calls.start(name, track, :hunt(hunt))
      []
    }
    :cancel(id) => {
      watch.forget(id)
      if calls.cancel(id) is some(last) { [last, ok] } else { [ok] }
    }
    :view(line) => {
      allowance.make_room_for_view(line.track_count())
      view = line.parse() else fail Refusal.bad_arguments
      calls.scroll(view) + [ok]
    }
    :watch => {
      watch.begin()
      [ok]
    }
    :bad_arguments => fail Refusal.bad_arguments
  }
}

// README.md's table of replies, for a request that isn't refused.
spec fn replies_due(calls: Calls, parsed: Request) -> [Reply] {
  ok = Reply { id: parsed.id, body: :ok }
  match parsed.command {
    :draw(_, _) | :hunt(_, _) => []
    :view(line) if line.parse() is some(view) => calls.drops_for(view) + [ok]
    :cancel(id) if not calls.has_ended(id) => [Reply { id, body: :canceled }, ok]
    else => [ok]
  }
}

spec fn cancels(command: Command, id: Int) -> Bool { command is :cancel(given) and given == id }

spec fn edits(command: Command, track: Str) -> Bool {
  command is :track(name, _) | :forget_track(name) and name == track
}

spec fn has_started(calls: Calls, name: Str, work: Work) -> Bool {
  calls.waiting.last() is some(call)
    and call.id == calls.latest_id
    and call.track_name == name
    and call.work == work
}

// A stop may come partway through a reply. No newline is added, which would make that look whole.
pub fn send_goodbye(socket: net.Conn, reason: EndReason) {
  why: Goodbye = match reason {
    :full | :stopped(:memory) => :full
    :draining => :shutdown
    :idle => :too_slow
    :too_long => :too_long
    :stopped(_) | :closed | :aborted => return
  }

  _ = Net.write(socket, why.line())
}
