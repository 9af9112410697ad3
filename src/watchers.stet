// Each watching connection's latest draw of each track, and whether the track has changed since.
// An edit only leaves a mark here, so it never waits for a watcher.
//
// A panic in a method that edits would end the server, so they ignore a key that they don't know.
must not panic

import tasks

pub const went_stale = tasks.Notify.new()

pub shared port Watchers = Register {
  join,
  leave,
  note_draw,
  note_edit,
  forget,
  has_drawn,
  has_stale,
  stale_ids,
}

default Watchers = Register {}

// The id of one watcher's latest draw of each track. Most edits leave most of them fresh, so the
// stale ones are kept apart, to be found without a search.
type Latest { fresh: Map<Text, Int> = Map(), stale: Map<Text, Int> = Map() }

// Returns the id of the draw that was remembered, if there was one.
fn Latest.forget(edit self, track: Str) -> Int? {
  @fresh.swap_remove(track) else @stale.swap_remove(track)
}

// Returns the id of the draw that this one replaces.
fn Latest.note_draw(edit self, track: Str, id: Int) -> Int? {
  replaced = @forget(track)
  @fresh[track] = id
  replaced
}

// Returns whether that made a draw stale.
fn Latest.note_edit(edit self, track: Str) -> Bool {
  id = @fresh.swap_remove(track) else return false
  @stale[track] = id
  true
}

pub type Register { watchers: Map<Int, Latest> = Map(), last_key: Int = 0 }

// However a connection ends, its draws are forgotten.
pub unique type Seat { pub readonly key: Int } cleanup Watchers.leave(key)

fn Register.join(edit self) -> Seat {
  @last_key +%= 1
  @watchers[@last_key] = Latest {}
  Seat { key: @last_key }
}

fn Register.leave(edit self, key: Int) { @watchers.swap_remove(key) }

fn Register.note_draw(edit self, key: Int, track: Str, id: Int) -> Int? {
  edit latest = @watchers.get(key) else return none
  latest.note_draw(track, id)
}

// Nothing may wait between an edit and this call, or a draw of the new clips could be marked.
fn Register.note_edit(edit self, track: Str) {
  for key, edit latest in @watchers {
    if latest.note_edit(track) { went_stale.derive(key).wake_all() }
  }
}

fn Register.forget(edit self, key: Int, track: Str) {
  if edit @watchers.get(key) is some(latest) { _ = latest.forget(track) }
}

fn Register.has_drawn(self, key: Int, track: Str) -> Bool {
  @watchers.get(key) is some(latest) and (latest.fresh.has(track) or latest.stale.has(track))
}

fn Register.has_stale(self, key: Int) -> Bool {
  @watchers.get(key) is some(latest) and not latest.stale.is_empty()
}

fn Register.stale_ids(self, key: Int) -> List<Int> {
  (@watchers.get(key) else return []).stale.values()
}
