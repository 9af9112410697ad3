// What the server keeps for one connection, and what each request does.
import shared_state
import server/listener { Connection, EndReason }
import ./allowance { Allowance }
import ./batches
import ./calls { Calls, Work }
import ./forecast { Forecast }
import ./lines { Lines }
import ./refusal { Refusal }
import ./reply { Reply }
import ./request { Command, Request }
import ./studio { Shared }
import ./track_upload
import ./upload
import ./watch { Watch }
import ./watchers { Watchers }

pub unique type Session {
  pub readonly calls: Calls,
  pub readonly watch: Watch,
  forecast: Forecast,
  allowance: Allowance,
}
  claim @forecast.is_for(@calls)
  claim every id: Int { not @watch.draws.has(id) or id <= @calls.latest_id }

pub fn Session.new() -> Session {
  Session { calls: Calls(), watch: Watch(), forecast: Forecast(), allowance: Allowance() }
}

// Takes note of a request's id. Returns false if it isn't higher than all before it.
pub fn Session.admit(edit self, id: Int) -> Bool { @calls.admit(id) }

pub spec fn Session.has_just_admitted(self, id: Int) -> Bool {
  id == @calls.latest_id and @forecast.predates(id)
}

pub fn Session.give_back_memory(edit self) { @allowance.give_back(edit @calls) }

pub fn Session.take_notices(edit self) -> List<Reply> { @watch.take_notices(@calls) }

pub fn Session.take_batch(edit self) -> Lines { batches.take_next(edit @calls, edit @forecast) }

// Carries out the request that was admitted last, and returns the replies that are due at once. A
// call's come later. Without `inline`, each request would allocate another frame.
pub inline fn Session.answer(edit self, edit connection: Connection, parsed: Request) -> List<Reply>
    fails EndReason {
  proved require @has_just_admitted(parsed.id)

  unfinished = @calls.waiting.size
  replies = @carry_out(edit connection, parsed) catch Refusal(why) {
    [Reply { id: parsed.id, body: :error(why) }]
  }

  // A call that was canceled or dropped mustn't keep its track in memory.
  if @calls.waiting.size < unfinished { @forecast.release_tracks() }
  replies
}

fn Session.carry_out(edit self, edit connection: Connection, parsed: Request) -> List<Reply>
    fails EndReason | Refusal {
  proved require @has_just_admitted(parsed.id)

  // **A request that isn't refused gets the replies that README.md gives it,** and changes the
  // queue only as it should. So only a view or its own cancel ends a call early.
  claim if succeeds {
    result == replies_due(old @calls, parsed) and changes_queue(parsed, old @calls, @calls)
  }

  // That says nothing of which requests are refused. A cancel never is, and a view only if it's bad
  // or very large.
  claim if parsed.command is :cancel(_) { succeeds }
  claim if fails and parsed.command is :view(line) {
    line.parse() is none or (fails Refusal.full and line.track_count() > 128)
  }

  // **A request that's refused leaves the calls, the view and the watch as they were.**
  claim if fails {
    identical(@calls, old @calls) and @watch.draws == (old @watch).draws
  }

  claim if fails { Watchers.note_draw never called }

  // **Just a watcher's accepted draws are remembered,** and a cancel gives one up.
  claim @watch.is_on() == ((old @watch).is_on() or (succeeds and parsed.command is :watch))
  claim if parsed.command is :watch {
    succeeds or (fails Refusal.full and not (old @watch).is_on())
  }

  claim if succeeds and @watch.is_on() and parsed.command is :draw(name, _) {
    @watch.draws.get(parsed.id) == name and every id: Int {
      id == parsed.id or not @watch.draws.has(id) or (old @watch).draws.has(id)
    }
  } else {
    every id: Int {
      @watch.draws.has(id) == ((old @watch).draws.has(id) and not cancels(parsed.command, id))
    }
  }

  // **The register hears of every edit that's accepted, and of no other.**
  claim before Watchers.note_edit(edited) { edits(parsed.command, edited) }
  claim Watchers.note_edit.calls.size
    == Int(succeeds and parsed.command is :track(_, _) | :forget_track(_))

  ok = Reply { id: parsed.id, body: :ok }
  match parsed.command {
    :source(name, format, count) => {
      source = upload.read_source(edit connection, format, count)
      shared_state.change(Shared, (studio, _) => studio.add_source(name, source))
      [ok]
    }
    :track(name, count) => {
      track_upload.replace_track(edit connection, name, count)
      [ok]
    }
    :forget_source(name) => {
      shared_state.change(Shared, (studio, _) => studio.forget_source(name))
      [ok]
    }
    :forget_track(name) => {
      shared_state.change(Shared, (studio, _) => studio.forget_track(name))
      Watchers.note_edit(name)
      [ok]
    }
    :draw(name, picture) => {
      track = shared_state.read(Shared, studio => studio.track(name))
      @allowance.make_room_for_call(@calls)
      @watch.make_room_for(name)
      @calls.start(name, track, :rough(picture))
      @watch.remember(name, parsed.id)
      []
    }
    :hunt(name, hunt) => {
      track = shared_state.read(Shared, studio => studio.track(name))
      @allowance.make_room_for_call(@calls)
      @calls.start(name, track, :hunt(hunt))
      []
    }
    :cancel(id) => {
      @watch.forget(id)
      if @calls.cancel(id) is some(last) { [last, ok] } else { [ok] }
    }
    :view(line) => {
      @allowance.make_room_for_view(line.track_count())
      view = line.parse() else fail Refusal.bad_arguments
      @calls.scroll(view) + [ok]
    }
    :watch => {
      @watch.begin()
      [ok]
    }
    :bad_arguments => fail Refusal.bad_arguments
  }
}

// README.md's table of replies, for a request that isn't refused.
spec fn replies_due(calls: Calls, parsed: Request) -> [Reply] {
  ok = Reply { id: parsed.id, body: :ok }
  match parsed.command {
    :draw(_, _) | :hunt(_, _) => []
    :view(line) if line.parse() is some(view) => calls.drops_for(view) + [ok]
    :cancel(id) if not calls.has_ended(id) => [Reply { id, body: :canceled }, ok]
    else => [ok]
  }
}

// Whether `after` is the queue that a request leaves, if it isn't refused.
spec fn changes_queue(parsed: Request, before: Calls, after: Calls) -> Bool {
  after.latest_id == before.latest_id
    and (parsed.command is :view(_) or identical(after.view, before.view))
    and match parsed.command {
      :draw(name, picture) => adds_call(before, after, name, :rough(picture))
      :hunt(name, hunt) => adds_call(before, after, name, :hunt(hunt))
      :cancel(id) => after.has_ended(id)
        and (every call in before.waiting { call.id == id or after.waiting.has(call) })
        and every call in after.waiting { before.waiting.has(call) }
      :view(line) =>
        line.parse() is some(view) and after.view == view and after.waiting == before.kept_by(view)
      else => after.waiting == before.waiting
    }
}

spec fn adds_call(before: Calls, after: Calls, name: Str, work: Work) -> Bool {
  after.waiting.last() is some(call)
    and after.waiting == before.waiting + [call]
    and call.id == before.latest_id
    and call.track_name == name
    and call.work == work
}

spec fn cancels(command: Command, id: Int) -> Bool { command is :cancel(given) and given == id }

spec fn edits(command: Command, track: Str) -> Bool {
  command is :track(name, _) | :forget_track(name) and name == track
}
