import ./model
import ./request

test "a track is refused if its source was forgotten while it was built" {
  var studio = Studio {}, list = ClipList()
  line = request.parse_clip("take 0 1 0 1 forward 1") else panic("it's a clip")
  list.add(line.source, line.edits)
  studio.add_source("take", model.source_of([1]))
  track = Frozen.of(Track(studio.mix_of(list)))

  studio.forget_source("take")
  if each(false, true) { studio.add_source("take", model.source_of([2])) }
  expect studio.set_track("drums", list, track) fails :no_such_source
  expect studio.track("drums") fails :no_such_track
}
