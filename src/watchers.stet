// Each watching connection's latest draw of each track, and whether the track has changed since.
// An edit only leaves a mark here, so it never waits for a watcher.
//
// A panic in a method that edits would end the server, so they ignore a key that they don't know.
must not panic

import tasks

pub const went_stale = tasks.Notify.new()

pub shared port Watchers = Register {
  join,
  leave,
  note_draw,
  note_edit,
  forget,
  has_drawn,
  has_stale,
  stale_ids,
}

default Watchers = Register {}

// The id of one watcher's latest draw of each track. Most edits leave most of them fresh, so the
// stale ones are kept apart, to be found without a search.
type Latest { fresh: Map<Text, Int> = Map(), stale: Map<Text, Int> = Map() }
  claim every track: Text { not (@fresh.has(track) and @stale.has(track)) }

// Whether a track now has just these draws, and every other track has the ones that it had.
spec fn Latest.only_changes(self, before: Latest, track: Str, fresh: Int?, stale: Int?) -> Bool {
  @fresh.get(track) == fresh and @stale.get(track) == stale and every other: Text {
    other == track
      or (@fresh.get(other) == before.fresh.get(other)
        and @stale.get(other) == before.stale.get(other))
  }
}

spec fn Latest.id_of(self, track: Str) -> Int? { @fresh.get(track) else @stale.get(track) }

// Returns the id of the draw that was remembered, if there was one.
fn Latest.forget(edit self, track: Str) -> Int? {
  claim result == (old self).id_of(track) and @only_changes(old self, track, none, none)

  @fresh.swap_remove(track) else @stale.swap_remove(track)
}

// Returns the id of the draw that this one replaces.
fn Latest.note_draw(edit self, track: Str, id: Int) -> Int? {
  claim result == (old self).id_of(track) and @only_changes(old self, track, id, none)

  replaced = @forget(track)
  @fresh[track] = id
  replaced
}

// Returns whether that made a draw stale.
fn Latest.note_edit(edit self, track: Str) -> Bool {
  claim result == (old @fresh).has(track)
  claim @only_changes(old self, track, none, (old self).id_of(track))

  id = @fresh.swap_remove(track) else return false
  @stale[track] = id
  true
}

pub type Register { watchers: Map<Int, Latest> = Map(), last_key: Int = 0 }

spec fn Register.keeps_others(self, before: Register, key: Int) -> Bool {
  every other: Int {
    other == key or identical(@watchers.get(other), before.watchers.get(other))
  }
}

// However a connection ends, its draws are forgotten.
pub unique type Seat { pub readonly key: Int } cleanup Watchers.leave(key)

fn Register.join(edit self) -> Seat {
  @last_key +%= 1
  @watchers[@last_key] = Latest {}
  Seat { key: @last_key }
}

fn Register.leave(edit self, key: Int) { @watchers.swap_remove(key) }

fn Register.note_draw(edit self, key: Int, track: Str, id: Int) -> Int? {
  // **A draw takes the place of that watcher's last one of the track, and starts fresh.**
  claim if (old @watchers).get(key) is some(before) {
    result == before.id_of(track)
      and @watchers.get(key) is some(after)
      and after.only_changes(before, track, id, none)
  }

  claim @keeps_others(old self, key)

  edit latest = @watchers.get(key) else return none
  latest.note_draw(track, id)
}

// Nothing may wait between an edit and this call, or a draw of the new clips could be marked.
fn Register.note_edit(edit self, track: Str) {
  // **An edit makes every watcher's latest draw of that track stale, and no other draw.**
  claim every key, before in old @watchers {
    @watchers.get(key) is some(after)
      and after.only_changes(before, track, none, before.id_of(track))
  }

  for key, edit latest in @watchers {
    if latest.note_edit(track) { went_stale.derive(key).wake_all() }
  }
}

fn Register.forget(edit self, key: Int, track: Str) {
  claim if (old @watchers).get(key) is some(before) {
    @watchers.get(key) is some(after) and after.only_changes(before, track, none, none)
  }

  claim @keeps_others(old self, key)

  if edit @watchers.get(key) is some(latest) { _ = latest.forget(track) }
}

fn Register.has_drawn(self, key: Int, track: Str) -> Bool {
  @watchers.get(key) is some(latest) and (latest.fresh.has(track) or latest.stale.has(track))
}

fn Register.has_stale(self, key: Int) -> Bool {
  @watchers.get(key) is some(latest) and not latest.stale.is_empty()
}

fn Register.stale_ids(self, key: Int) -> List<Int> {
  claim every id: Int {
    result.has(id)
      == (@watchers.get(key) is some(latest) and any _, stale in latest.stale { stale == id })
  }

  (@watchers.get(key) else return []).stale.values()
}
