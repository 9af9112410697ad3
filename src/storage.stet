// Finds memory for a source or a track. No other request waits for memory.
import ./crew
import ./memory { Room }
import ./refusal { Refusal }

// Holds `bytes` in all, if there's room to store those and what's `to_come`. What's to come isn't
// held, so a client that stalls only keeps what it has sent. A request that's refused releases all
// that it held, since it may be a long time reading past the rest of its input.
pub fn await_room_or_release(room: Room, bytes: Size, to_come: Size = 0) fails Refusal {
  room.set(bytes)
  if memory.has_room(:storage, to_come) { return }

  // A helper may still be drawing for a call that has ended, and be the last to have its track.
  crew.await_jobs_in_hand()
  if memory.has_room(:storage, to_come) { return }
  room.set(0)
  fail :full
}
