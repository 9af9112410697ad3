// The memory that one connection holds for drawing.
import ./calls { Calls, max_calls }
import ./memory { Memory, Need, Room }
import ./refusal { Refusal }

// A connection with any calls may have a batch of replies that its client is slow to read.
const bytes_per_batch = 256 << 10

// Memory is asked for this many calls at a time.
const calls_per_lot = 32
const bytes_per_call = 512  // It has its track's name, and is copied into the forecast.
const max_ordinary_calls = 512

pub unique type Share { room: Room, calls: Size = 0 }

pub fn Share.new() -> Share { Share { room: Memory.open(:drawing) } }

fn bytes_for(calls: Size) -> Size {
  if calls == 0 { 0 } else { bytes_per_batch + calls * bytes_per_call }
}

// A queue that's at its limit needs no more, since it refuses the call itself.
pub fn Share.make_room_for_call(edit self, calls: Calls) fails Refusal {
  if calls.waiting.size < @calls or calls.waiting.size >= max_calls { return }
  wanted = @calls + calls_per_lot
  need: Need = if wanted <= max_ordinary_calls { :ordinary_drawing } else { :heavy_drawing }
  if not @room.grow_to(bytes_for(wanted), need) { fail :full }
  @calls = wanted
}

// Gives back the memory of the calls that have ended, once that's half of what's held.
pub fn Share.give_back(edit self, edit calls: Calls) {
  claim identical(calls, old calls)

  wanted = calls.waiting.size.round_up(calls_per_lot)
  if wanted == @calls or wanted > @calls / 2 { return }
  calls.shrink_to_fit()
  @calls = wanted
  @room.set(bytes_for(wanted))
}
