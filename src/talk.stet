// Handles one connection: it reads each request, hands it to the session, and sends the replies.
import net
import sockets
import tasks
import server/listener { Connection, EndReason }
import ./calls { Calls }
import ./forecast { crew_keeps_tracks }
import ./reply { Goodbye, Reply }
import ./request
import ./session { Session }
import ./watch { Watch }

const max_unsent_bytes = 16 << 10

pub const options: listener.Options = listener.Options {
  idle_timeout: forever,  // A workstation asks for nothing while its screen is still.
  read_timeout: 60s,
  shutdown_timeout: 4s,
  queues_new_callers: false,  // A workstation is busiest just after it connects.
  files_per_connection: 0,
  memory_per_connection: 1 << 20,
}

// Requests that have arrived come before work, since they may change what's worth doing.
pub fn handle_connection(edit connection: Connection) fails EndReason {
  // **Once a cancel has been carried out, every later batch and request finds that its call has
  // ended.**
  claim before work(_, session) { cancels_hold(session.calls) }
  claim before Session.carry_out(session, _, _) { cancels_hold(session.calls) }
  claim never uses Calls.step except [work]
  claim never uses Connection.send except [work, send_replies, say_bye]
  claim before send_replies(_, replies) {
    (last Session.carry_out returned due and replies == due)
      or (last Watch.take_notices returned notices and replies == notices)
      or replies is [Reply { body: :error(_), .. }]
  }

  // **No notice is for a draw that was canceled, or that has had one,** and a connection that
  // hasn't asked to watch has none.
  claim before Watch.take_notices(watch, _) { owes_only_new_notices(watch) }

  // **The replies that a request is due are all sent.**
  claim replies_are_sent()

  // Replies that wait in the system's buffer can't be dropped or overtaken, so keep few there.
  // Where there's no such option, scrolling just takes effect later.
  _ = Sockets.set_option(connection.socket, :unsent_limit, :number(max_unsent_bytes))

  // A client that has closed only its sending side still wants its answers.
  var session = Session(), is_sending = true
  loop {
    invariant cancels_hold(session.calls) and replies_are_sent()
    invariant owes_only_new_notices(session.watch)
    invariant every Watch.take_notices(_, _) returned notices {
      every notice in notices { notice.id <= session.calls.latest_id }
    }

    invariant not session.watch.is_on() or has_asked_to_watch()

    session.give_back_memory()
    send_notices(edit connection, edit session)
    {
      if is_sending and next_line(edit connection, session) is some(line) {
        // What follows a bad line may be samples, or some other protocol, so it can't be read.
        parsed = request.parse(line) else return say_bye(edit connection, :bad_request)
        if not session.admit(parsed.id) { return say_bye(edit connection, :bad_id) }
        replies = session.answer(edit connection, parsed)
        send_replies(edit connection, replies)
      } else if session.calls.has_work() {
        work(edit connection, edit session)
      } else if not is_sending {
        return
      }
    } catch :closed {
      is_sending = false
    }
  }
}

// Returns none if there's something else to do before a whole line has arrived.
fn next_line(edit connection: Connection, session: Session) -> List<u8>? fails EndReason {
  connection.mark_idle()

  // In a burst, `read_line_or` would give every busy connection a turn before each line.
  if connection.buffered().has('\n') { return connection.read_line(request.max_line_size) }
  connection.read_line_or(request.max_line_size, session.watch.alarm(), () => {
    session.calls.has_work() or session.watch.has_stale()
  })
}

fn say_bye(edit connection: Connection, why: Goodbye) fails EndReason {
  connection.send(why.line())
}

fn send_replies(edit connection: Connection, replies: [Reply]) fails EndReason {
  claim before Connection.send(_, bytes) { bytes == replies.flat_map(reply => reply.line()) }
  claim if succeeds { Connection.send.calls.size == Int(not replies.is_empty()) }

  if replies.is_empty() { return }
  var out = List<u8>()
  for reply in replies { reply.write(edit out) }

  connection.send(out)
}

fn send_notices(edit connection: Connection, edit session: Session) fails EndReason {
  claim after Watch.take_notices(_, _) returned notices {
    notices.is_empty() or send_replies(_, notices) called
  }

  if not session.watch.has_stale() { return }
  notices = session.take_notices()
  if notices.is_empty() { return }
  send_replies(edit connection, notices)
  connection.flush()  // Otherwise they'd wait for a `track` request that has already arrived.
}

spec fn replies_are_sent() -> Bool {
  after Session.carry_out(_, _, _) returned due { send_replies(_, due) called }
}

spec fn cancels_hold(calls: Calls) -> Bool {
  every Session.carry_out(_, _, parsed) returned _ {
    if parsed.command is :cancel(id) { calls.has_ended(id) }
  }
}

spec fn owes_only_new_notices(watch: Watch) -> Bool {
  (every Session.carry_out(_, _, parsed) returned _ {
    if parsed.command is :cancel(id) { not watch.draws.has(id) }
  })
    and (every Watch.take_notices(_, _) returned notices {
      every notice in notices { not watch.draws.has(notice.id) }
    })
    and (watch.draws.is_empty() or has_asked_to_watch())
}

spec fn has_asked_to_watch() -> Bool {
  any Session.carry_out(_, _, parsed) returned _ { parsed.command is :watch }
}

// Sends a batch of replies in one write.
fn work(edit connection: Connection, edit session: Session) fails EndReason {
  // **What's sent for calls is just the true lines of the queue's next steps.**
  claim before Connection.send(_, bytes) {
    any after: Calls { (old session.calls).sends_alike(bytes, after) }
  }

  claim every Connection.send(_, bytes) returned _ {
    (old session.calls).sends_alike(bytes, session.calls)
      and if crew_keeps_tracks(old session.calls) {
        (old session.calls).sends(bytes, session.calls)
      }
  }

  claim if succeeds { Connection.send.calls.size == 1 }
  claim every id: Int {
    if (old session.calls).has_ended(id) { session.calls.has_ended(id) }
  }

  // The listener holds replies back while it has any input, though that may never be a request.
  connection.flush()
  lines = session.take_batch()
  connection.send(lines.bytes())
  connection.flush()
  if not tasks.yield_now() { fail :aborted }
}

// A stop may come partway through a reply. No newline is added, which would make that look whole.
pub fn send_goodbye(socket: net.Conn, reason: EndReason) {
  why: Goodbye = match reason {
    :full | :stopped(:memory) => :full
    :draining => :shutdown
    :idle => :too_slow
    :too_long => :too_long
    :stopped(_) | :closed | :aborted => return
  }

  _ = Net.write(socket, why.line())
}
