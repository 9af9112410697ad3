// Receives the clips of a `track` request, and stores the track that they make.
import shared_state
import server/listener { Connection, EndReason }
import ./memory { Memory, Room }
import ./quick_clip
import ./refusal { Refusal }
import ./request { ClipCount, ClipList }
import ./slope { bytes_for_fades }
import ./storage { await_room_or_release }
import ./studio { Shared }
import ./track { Track }
import ./watchers { Watchers }

// The most memory that a clip takes while its track is read and built, and a source's name too.
const bytes_per_clip = 400
const bytes_per_name = 1000

// The track is built outside the studio, which other clients use meanwhile.
pub fn replace_track(edit connection: Connection, name: Str, count: ClipCount)
    fails EndReason | Refusal {
  room = Memory.open(:storing)
  list = read_clips(edit connection, count, room)
  mix = shared_state.read(Shared, studio => studio.mix_of(list))
  await_room_or_release(room, bytes_for_clips(list) + bytes_for_fades(mix))
  track = Frozen.of(Track(mix))
  shared_state.change(Shared, (studio, _) => studio.set_track(name, list, track))
  Watchers.note_edit(name)
}

fn bytes_for_clips(list: ClipList) -> Size {
  list.clips.size * bytes_per_clip + list.numbers.size * bytes_per_name
}

// If the clips don't fit, the rest are still read, so that the next request can be.
fn read_clips(edit connection: Connection, count: ClipCount, room: Room) -> ClipList {
  var list = ClipList(), left: Int = count
  loop {
    await_room_or_release(room, bytes_for_clips(list), left * bytes_per_clip) catch refusal {
      list = ClipList()
      for _ in 0..left { _ = connection.read_line(request.max_line_size) }
      fail refusal
    }

    if left == 0 { break }
    var used = 0
    while left > 0 and quick_clip.read(connection.buffered()[used..]) is some(found) {
      list.add(found.source, found.edits)
      used += found.size
      left -= 1
    }

    connection.skip(used)
    if left == 0 { continue }

    // The next line is unusual, or hasn't all arrived.
    line = connection.read_line(request.max_line_size)
    if request.parse_clip(line) is some(parsed) { list.add(parsed.source, parsed.edits) }
    left -= 1
  }

  if list.clips.size < count { fail Refusal.bad_clip }
  list
}
