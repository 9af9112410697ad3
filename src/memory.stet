// Decides whether there's memory for more. The runtime resets a connection that takes too much, so
// whatever a client can make large has to ask here first.
//
// The runtime only counts what's been kept. This adds what unfinished requests are building, so
// that two of them can't count on the same room.
import server/config
import ./crew

pub locked port Memory = Ledger { open, set, close, total }

default Memory = Ledger {}

// The bytes that each request holds. A panic in a method that edits would end the server.
pub type Ledger { held: Map<Int, Size> = Map(), last_key: Int = 0 }

// What one request holds, until it ends.
pub unique type Room { key: Int } cleanup Memory.close(key)

fn Ledger.open(edit self) -> Room {
  @last_key +%= 1
  Room { key: @last_key }
}

fn Ledger.set(edit self, key: Int, bytes: Size) { @held[key] = bytes }

fn Ledger.close(edit self, key: Int) { @held.swap_remove(key) }

fn Ledger.total(self) -> Int {
  var total = 0
  for _, bytes in @held { total += bytes }
  total
}

pub fn has_room(bytes: Int = 0) -> Bool { config.has_memory_for_growth(Memory.total() + bytes) }

// Holds `bytes` in all, if there's room for those and for what's `to_come`, and otherwise nothing.
// What's to come isn't held, so a client that stalls only keeps what it has sent.
pub fn Room.hold(self, bytes: Size, to_come: Size) -> Bool {
  Memory.set(@key, bytes)
  if has_room(to_come) { return true }

  // A helper may still be drawing for a call that has ended, and be the last to have its track.
  crew.await_jobs_in_hand()
  fits = has_room(to_come)
  if not fits { Memory.close(@key) }
  fits
}

// Holds `bytes` in all, if there's room for `extra` more than it holds now. Otherwise it still
// holds what it did.
pub fn Room.grow_to(self, bytes: Size, extra: Size) -> Bool {
  fits = has_room(extra)
  if fits { Memory.set(@key, bytes) }
  fits
}
