// What the workstation has supplied, which all connections share.
import shared_state { SharedState, Table, Visitor }
import ./clip { Clip }
import ./refusal { Refusal }
import ./request { ClipLine }
import ./source { Source }
import ./track { Track }

pub shared port Shared = SharedState<Studio>

pub type Studio {
  sources: Table<Text, Frozen<Source>> = Table(),
  tracks: Table<Text, Frozen<Track>> = Table(),
}

fn Studio.visit_tables(edit self, edit visitor: Visitor) {
  @sources.visit(edit visitor)
  @tracks.visit(edit visitor)
}

pub fn new() -> SharedState<Studio> { shared_state.new(Studio {}, Studio.visit_tables) }

pub fn Studio.add_source(edit self, name: Str, take source: Frozen<Source>) fails Refusal {
  if @sources.has(name) { fail :source_exists }
  @sources.put(name, source)
}

// Adds a track, or replaces all of its clips.
pub fn Studio.set_track(edit self, name: Str, lines: [ClipLine]) fails Refusal {
  var clips = List<Clip>()
  for line in lines {
    source = @sources.get(line.source) else fail :no_such_source
    clips.push(Clip(source, line.edits))
  }

  @tracks.put(name, Frozen.of(Track(clips)))
}

// A call keeps the track that it gets here, so later edits don't change it halfway.
pub fn Studio.track(self, name: Str) -> Frozen<Track> fails Refusal {
  @tracks.get(name) else fail :no_such_track
}
