// The notices that one connection may yet be sent.
//
// The register says which draws are stale, but a notice is only sent for one that's remembered here
// too. So silence after a cancel doesn't depend on anything that connections share.
import tasks
import ./calls { Calls }
import ./memory { Memory, Need, Room }
import ./refusal { Refusal }
import ./reply { Reply }
import ./watchers { Seat, Watchers, went_stale }

// Memory is asked for this many draws at a time. A server that's too full to store anything may
// still have room for a watcher's first draws.
const draws_per_lot = 64
const max_first_draws = 1024
const bytes_per_draw = 256  // The most that one takes here. It takes as much again in the register.

pub unique type Watch {
  seat: Seat? = none,                          // A connection has none until it asks to watch.
  pub readonly draws: Map<Int, Text> = Map(),  // The track of each id.
  room: Room,
  capacity: Size = 0,
}
  claim @is_on() or @draws.is_empty()

pub fn Watch.new() -> Watch {
  claim not result.is_on() and result.draws.is_empty()

  Watch { room: Memory.open(:watching) }
}

pub spec fn Watch.is_on(self) -> Bool { @seat is not none }

pub fn Watch.begin(edit self) fails Refusal {
  if @seat is not none { return }
  @add_lot()
  @seat = Watchers.join()
}

pub fn Watch.make_room_for(edit self, track: Str) fails Refusal {
  key = @seat?.key else return
  if @draws.size >= @capacity and not Watchers.has_drawn(key, track) { @add_lot() }
}

fn Watch.add_lot(edit self) fails Refusal {
  wanted = @capacity + draws_per_lot
  need: Need = if wanted <= max_first_draws { :first_watches } else { :storage }

  // The maps grow by doubling, so one more draw can take about as much as all that are held.
  bytes = wanted * bytes_per_draw
  @room.grow_to(bytes, need, extra: bytes)
  @capacity = wanted
}

// Nothing may wait between reading a draw's track and calling this, or an edit could go unnoticed.
pub fn Watch.remember(edit self, track: Str, id: Int) {
  key = @seat?.key else return
  if Watchers.note_draw(key, track, id) is some(replaced) { @draws.swap_remove(replaced) }
  @draws[id] = track
}

// Gives up a draw's notice, if it could still get one.
pub fn Watch.forget(edit self, id: Int) {
  claim every other: Int {
    @draws.has(other) == ((old @draws).has(other) and other != id)
  }

  claim @is_on() == (old self).is_on()

  track = @draws.swap_remove(id) else return
  if @seat is some(seat) { Watchers.forget(seat.key, track) }
}

// Returns a notice for each stale draw that has had its last reply.
pub fn Watch.take_notices(edit self, calls: Calls) -> List<Reply> {
  // **A notice is for a remembered draw that has ended, which is then forgotten.**
  claim every j, notice in result {
    notice.body is :stale
      and (old @draws).has(notice.id)
      and not @draws.has(notice.id)
      and (every call in calls.waiting { call.id != notice.id })
      and every i in 0..j { result[i].id != notice.id }
  }

  // **Just the draws that the register calls stale get one.**
  claim every notice in result {
    any Watchers.stale_ids(_) returned ids { ids.has(notice.id) }
  }

  claim every Watchers.stale_ids(_) returned ids {
    every id in ids { not @draws.has(id) or calls.is_waiting(id) }
  }

  claim every id: Int {
    (old @draws).has(id) == (@draws.has(id) or result.has(Reply { id, body: :stale }))
  }

  claim @is_on() == (old self).is_on()

  key = @seat?.key else return []
  var notices = List<Reply>()
  stale = Watchers.stale_ids(key)
  for at, id in stale {
    invariant every seen in stale[..at] { not @draws.has(seen) or calls.is_waiting(seen) }
    invariant every other: Int {
      (old @draws).has(other)
        == (@draws.has(other) or notices.has(Reply { id: other, body: :stale }))
    }

    if not calls.is_waiting(id) and @draws.has(id) {
      @forget(id)
      notices.push(Reply { id, body: :stale })
    }
  }

  notices
}

pub fn Watch.has_stale(self) -> Bool { @seat is some(seat) and Watchers.has_stale(seat.key) }

// What's woken when one of these draws goes stale.
pub fn Watch.alarm(self) -> tasks.Notify {
  if @seat is some(seat) { went_stale.derive(seat.key) } else { went_stale }
}
