// The memory that one connection holds for drawing.
import ./calls { Calls, max_calls }
import ./memory { Memory, Need, Room }
import ./refusal { Refusal }
import ./request { max_line_size }

// A connection with any calls may have a batch of replies that its client is slow to read.
const bytes_per_batch = 192 << 10

// Memory is asked for this many calls at a time.
const calls_per_lot = 32
const bytes_per_call = 512  // It has its track's name, and is copied into the forecast.
const max_ordinary_calls = 512

// A view this small fits in what a connection has without asking, so it's never refused.
const max_ordinary_tracks = 128
const bytes_per_track = 112  // That's besides its name, and allows for reading it.

// There's room for this many calls, and for a view of this many tracks.
pub unique type Allowance { room: Room, calls: Size = 0, tracks: Size = max_ordinary_tracks }
  claim @tracks >= max_ordinary_tracks

pub fn Allowance.new() -> Allowance { Allowance { room: Memory.open(:drawing) } }

fn bytes_for(calls: Size, tracks: Size) -> Size {
  for_calls = if calls == 0 { 0 } else { bytes_per_batch + calls * bytes_per_call }
  if tracks <= max_ordinary_tracks { return for_calls }

  // A view's names all came in one line, and the forecast has a copy of it.
  for_calls + 2 * (tracks * bytes_per_track + max_line_size)
}

// A queue that's at its limit needs no more, since it refuses the call itself.
pub fn Allowance.make_room_for_call(edit self, calls: Calls) fails Refusal {
  if calls.waiting.size < @calls or calls.waiting.size >= max_calls { return }
  wanted = @calls + calls_per_lot
  need: Need = if wanted <= max_ordinary_calls { :ordinary_drawing } else { :heavy_drawing }
  @room.grow_to(bytes_for(wanted, @tracks), need)
  @calls = wanted
}

pub fn Allowance.make_room_for_view(edit self, tracks: Int) fails Refusal {
  // **A view of up to 128 tracks is never refused.**
  claim succeeds or (fails :full and tracks > 128)

  if tracks <= @tracks { return }
  @room.grow_to(bytes_for(@calls, tracks), :heavy_drawing)
  @tracks = tracks
}

// Gives back the memory of a view that's been replaced. That of the calls that have ended goes back
// once it's half of what's held for calls.
pub fn Allowance.give_back(edit self, edit calls: Calls) {
  claim identical(calls, old calls)

  wanted = calls.waiting.size.round_up(calls_per_lot)
  tracks = max(calls.view?.tracks.size else 0, max_ordinary_tracks)
  halves = wanted < @calls and wanted <= @calls / 2
  if not halves and tracks == @tracks { return }
  calls.shrink_to_fit()
  (@calls, @tracks) = (wanted, tracks)
  @room.set(bytes_for(wanted, tracks))
}
