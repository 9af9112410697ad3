// The notices that one connection may yet be sent.
//
// The register says which draws are stale, but a notice is only sent for one that's remembered here
// too. So silence after a cancel doesn't depend on anything that connections share.
import tasks
import ./calls { Calls }
import ./reply { Reply }
import ./watchers { Seat, Watchers, went_stale }

// `draws` has the track of each id. A connection has no seat until it asks to watch.
pub unique type Watch { seat: Seat? = none, pub readonly draws: Map<Int, Text> = Map() }

pub fn Watch.new() -> Watch { Watch {} }

pub fn Watch.begin(edit self) {
  if @seat is none { @seat = Watchers.join() }
}

// Nothing may wait between reading a draw's track and calling this, or an edit could go unnoticed.
pub fn Watch.remember(edit self, track: Str, id: Int) {
  key = @seat?.key else return
  if Watchers.note_draw(key, track, id) is some(replaced) { @draws.swap_remove(replaced) }
  @draws[id] = track
}

// Gives up a draw's notice, if it could still get one.
pub fn Watch.forget(edit self, id: Int) {
  track = @draws.swap_remove(id) else return
  if @seat is some(seat) { Watchers.forget(seat.key, track) }
}

// Returns a notice for each stale draw that has had its last reply.
pub fn Watch.take_notices(edit self, calls: Calls) -> List<Reply> {
  key = @seat?.key else return []
  var notices = List<Reply>()
  for id in Watchers.stale_ids(key) {
    if not calls.is_waiting(id) and @draws.has(id) {
      @forget(id)
      notices.push(Reply { id, body: :stale })
    }
  }

  notices
}

pub fn Watch.has_stale(self) -> Bool { @seat is some(seat) and Watchers.has_stale(seat.key) }

// What's woken when one of these draws goes stale.
pub fn Watch.alarm(self) -> tasks.Notify {
  if @seat is some(seat) { went_stale.derive(seat.key) } else { went_stale }
}
