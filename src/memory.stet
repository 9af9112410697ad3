// Decides whether there's memory for more. The runtime resets a connection that takes too much, so
// whatever a client can make large has to ask here first.
//
// The runtime only counts what's been kept. This adds what each connection has been promised, so
// that two of them can't count on the same room.
import runtime
import serving { Split }
import ./refusal { Refusal }

// A connection takes this much more for a moment, as it works out a batch.
const scratch_bytes = 256 << 10

// Some connection always has to be able to hold this much, to draw a screenful of tracks.
const ordinary_bytes = 256 << 10

pub locked port Memory = Ledger { open, set, close, total, kept, largest }

default Memory = Ledger {}

// What memory is held for. A connection has at most one room for each.
pub type Use = storing | watching | drawing

// How far a request may fill the server. What's kept, which is all but the memory for drawing, has
// to stay within a percentage of the limit. It also has to leave some 64ths of the limit spare.
//
// Four of those are for the buffers that connections have without asking, since the listener admits
// one for each 2 MiB of the limit. The rest leave room for the needs below.
pub table Need     | kept_percent: Int | spare: Int {
  storage          | 70                | 7
  first_watches    | 73                | 5
  heavy_drawing    | 100               | 5
  ordinary_drawing | 100               | 4
}

data Holding { use: Use, bytes: Size }

// A panic in a method that edits would end the server.
pub type Ledger { held: Map<Int, Holding> = Map(), totals: [Int; 3] = [0; 3], last_key: Int = 0 }

// What one request or connection holds, until it ends.
pub unique type Room { key: Int, use: Use } cleanup Memory.close(key)

fn Ledger.open(edit self, use: Use) -> Room {
  @last_key +%= 1
  Room { key: @last_key, use }
}

// Returns the bytes that it held before.
fn Ledger.set(edit self, key: Int, use: Use, bytes: Size) -> Size {
  before = @held.get(key)?.bytes else 0
  @held[key] = Holding { use, bytes }
  @totals[Int(use)] += bytes - before
  before
}

fn Ledger.close(edit self, key: Int) {
  if @held.swap_remove(key) is some(holding) { @totals[Int(holding.use)] -= holding.bytes }
}

fn Ledger.total(self) -> Int { @totals.sum() }

fn Ledger.kept(self) -> Int { @total() - @totals[Int(Use.drawing)] }

// The most that any one connection holds for each use.
fn Ledger.largest(self) -> [Int; 3] {
  var most = [0; 3]
  for _, holding in @held {
    most[Int(holding.use)] = max(most[Int(holding.use)], holding.bytes)
  }

  most
}

fn is_within(percent: Int, bytes: Int) -> Bool {
  not serving.lasts_past(percent, bytes.ceil_div(4096))
}

// Whether there's so much room that work may be done early.
pub fn has_plenty() -> Bool {
  is_within(Need.storage.kept_percent, Memory.total()) and has_room(:storage, 0)
}

pub fn has_room(need: Need, extra: Size) -> Bool {
  if not is_within(need.kept_percent, Memory.kept() + extra) { return false }
  limit = runtime.read(:memory_limit) else return true
  lasting = runtime.read(:memory_long_lived) else panic("there's a limit, so it's counted")
  used = lasting + Memory.total() + extra
  with_spare = used + limit / 64 * need.spare
  if with_spare + scratch_bytes <= Split.large.of(limit) { return true }

  largest = Memory.largest()
  for_calls = largest[Int(Use.watching)] + max(largest[Int(Use.drawing)], ordinary_bytes)

  // An upload or a track is soon stored, so it only allows for the buffers of idle connections.
  may_hold(for_calls, with_spare, limit)
    and may_hold(for_calls + largest[Int(Use.storing)], used + limit / 64, limit)
}

// Whether a connection may hold `bytes` of all that's `used`. Once that's three quarters of the
// limit, the larger a connection is, the sooner the runtime stops it.
fn may_hold(bytes: Int, used: Int, limit: Int) -> Bool {
  bytes + scratch_bytes <= serving.may_hold(used - bytes, limit)
}

// Holds `bytes` in all, if there's room for those and `extra` more. A refusal changes nothing.
pub fn Room.grow_to(self, bytes: Size, need: Need, extra: Size = 0) fails Refusal {
  before = Memory.set(@key, @use, bytes)
  if has_room(need, extra) { return }
  @set(before)
  fail :full
}

// Holds `bytes` in all, without asking.
pub fn Room.set(self, bytes: Size) { _ = Memory.set(@key, @use, bytes) }
