// Decides whether there's memory for more. The runtime resets a connection that takes too much, so
// whatever a client can make large has to ask here first.
//
// The runtime only counts what's been kept. This adds what each connection has been promised, so
// that two of them can't count on the same room.
import runtime
import serving { Split }
import ./refusal { Refusal }

// A connection takes this much more for a moment, as it works out a batch.
const scratch_bytes = 256 << 10

// Some connection always has to be able to hold this much, to draw a screenful of tracks.
const ordinary_bytes = 256 << 10

pub locked port Memory = Ledger { open, set, close, total, kept, largest }

default Memory = Ledger {}

// What memory is held for. A connection has at most one room for each.
pub type Use = storing | watching | drawing

type BytesByUse { storing: Int = 0, watching: Int = 0, drawing: Int = 0 }

fn BytesByUse.for_use(self, use: Use) -> edit Int {
  match use {
    :storing => @storing
    :watching => @watching
    :drawing => @drawing
  }
}

// A part of the server's memory limit.
pub type Percent = Decimal(4)

// The rows of README.md's table under "A full server", in order. A request has to pass two tests:
// - What's kept, which is all but the memory for drawing, stays within `max_kept_percent`.
// - Everything together stays `spare_percent` below the point where the runtime would stop a
//   connection. In 256 MB that's 86% of the limit, and a large connection brings it down to 75%.
//   README.md's other figures are those two less the spare.
//
// Of the spare, 6.25% is for the buffers that connections have without asking, since the listener
// admits one for each 2 MiB of the limit. The rest leaves room for the rows below.
pub table Need     | max_kept_percent: Int | spare_percent: Percent {
  storage          | 70                    | 10.9375
  first_watches    | 73                    | 7.8125
  heavy_drawing    | 100                   | 7.8125
  ordinary_drawing | 100                   | 6.25
}

// An upload or a track is soon stored, so it only allows for the buffers of idle connections.
const spare_percent_while_storing: Percent = 1.5625

data Holding { use: Use, bytes: Size }

// A panic in a method that edits would end the server.
pub type Ledger {
  held: Map<Int, Holding> = Map(),
  totals: BytesByUse = BytesByUse {},
  last_key: Int = 0,
}

// What one request or connection holds, until it ends.
pub unique type Room { key: Int, use: Use } cleanup Memory.close(key)

fn Ledger.open(edit self, use: Use) -> Room {
  @last_key +%= 1
  Room { key: @last_key, use }
}

// Returns the bytes that it held before.
fn Ledger.set(edit self, key: Int, use: Use, bytes: Size) -> Size {
  before = @held.get(key)?.bytes else 0
  @held[key] = Holding { use, bytes }
  @totals.for_use(use) += bytes - before
  before
}

fn Ledger.close(edit self, key: Int) {
  if @held.swap_remove(key) is some(holding) { @totals.for_use(holding.use) -= holding.bytes }
}

fn Ledger.kept(self) -> Int { @totals.storing + @totals.watching }

fn Ledger.total(self) -> Int { @kept() + @totals.drawing }

// The most that any one connection holds for each use.
fn Ledger.largest(self) -> BytesByUse {
  var largest = BytesByUse {}
  for _, holding in @held {
    edit most = largest.for_use(holding.use)
    most = max(most, holding.bytes)
  }

  largest
}

// Whether there's room for all that connections hold, and `extra` more.
pub fn has_room(need: Need, extra: Size) -> Bool {
  if not is_within(need.max_kept_percent, Memory.kept() + extra) { return false }
  limit = runtime.read(:memory_limit) else return true
  stored = runtime.read(:memory_long_lived) else panic("there's a limit, so it's counted")
  leaves_spare(need, stored + Memory.total() + extra, limit)
}

// Whether there's so much room that work may be done early.
pub fn has_plenty() -> Bool {
  is_within(Need.storage.max_kept_percent, Memory.total()) and has_room(:storage, 0)
}

// Whether what's already stored, and `bytes` more, are within a percentage of the limit.
fn is_within(percent: Int, bytes: Int) -> Bool {
  not serving.lasts_past(percent, bytes.ceil_div(4096))
}

// Whether the runtime would stop no connection, even if the need's spare memory were `used` too.
fn leaves_spare(need: Need, used: Int, limit: Int) -> Bool {
  with_spare = used + part_of(limit, need.spare_percent)
  if with_spare + scratch_bytes <= Split.large.of(limit) { return true }  // That's 75%.

  largest = Memory.largest()
  for_calls = largest.watching + max(largest.drawing, ordinary_bytes)
  while_storing = used + part_of(limit, spare_percent_while_storing)
  may_hold(for_calls, with_spare, limit)
    and may_hold(for_calls + largest.storing, while_storing, limit)
}

fn part_of(limit: Int, percent: Percent) -> Int {
  all: Percent = 100
  limit.mul_div(percent.units, all.units, :down) else panic("a part is less than the whole")
}

// Whether a connection may hold `bytes` of all that's `used`. Past 75% of the limit, the larger a
// connection is, the sooner the runtime stops it.
fn may_hold(bytes: Int, used: Int, limit: Int) -> Bool {
  bytes + scratch_bytes <= serving.may_hold(used - bytes, limit)
}

// Holds `bytes` in all, if there's room for those and `extra` more. A refusal changes nothing.
pub fn Room.grow_to(self, bytes: Size, need: Need, extra: Size = 0) fails Refusal {
  before = Memory.set(@key, @use, bytes)
  if has_room(need, extra) { return }
  @set(before)
  fail :full
}

// Holds `bytes` in all, without asking.
pub fn Room.set(self, bytes: Size) { _ = Memory.set(@key, @use, bytes) }
