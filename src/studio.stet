// What the workstation has supplied, which all connections share.
import shared_state { SharedState, Table, Visitor }
import ./clip { Clip }
import ./mix { Mix }
import ./refusal { Refusal }
import ./request { ClipList }
import ./source { Source }
import ./track { Track }

pub shared port Shared = SharedState<Studio>

data TrackEntry { track: Frozen<Track>, source_names: Set<Text> }

pub type Studio {
  sources: Table<Text, Frozen<Source>> = Table(),
  tracks: Table<Text, TrackEntry> = Table(),
}

fn Studio.visit_tables(edit self, edit visitor: Visitor) {
  @sources.visit(edit visitor)
  @tracks.visit(edit visitor)
}

pub fn new() -> SharedState<Studio> { shared_state.new(Studio {}, Studio.visit_tables) }

pub fn Studio.add_source(edit self, name: Str, take source: Frozen<Source>) fails Refusal {
  claim if (old @sources).has(name) {
    fails :source_exists and identical(self, old self)
  } else {
    succeeds and @sources.get(name) == source
  }

  if @sources.has(name) { fail :source_exists }
  @sources.put(name, source)
}

// A source that's in use stays, so that a name in a track always means the sound that's drawn.
pub fn Studio.forget_source(edit self, name: Str) fails Refusal {
  if not @sources.has(name) { fail :no_such_source }
  if @tracks.any((_, entry) => entry.source_names.has(name)) { fail :source_in_use }
  @sources.remove(name)
}

// Looks up the sources of some clips, and checks that they make a track.
pub fn Studio.mix_of(self, list: ClipList) -> Mix fails Refusal {
  claim if succeeds { is_permutation(result.clips, list.clips) }

  // Sources are numbered as they first appear, so the first clip that's wrong decides the refusal.
  var sources = List<Frozen<Source>>()
  for Clip { source, edits } in list.clips {
    if source == sources.size {
      sources.push(@sources.get(list.numbers.key_at(source)) else fail :no_such_source)
    }

    if edits.kept.to > sources[source].size { fail :outside_source }
  }

  Mix(sources, list.clips)
}

// Adds a track that was built from `mix_of`, or replaces all of its clips. It's refused if one of
// its sources was forgotten meanwhile, even if other sound now has that name.
pub fn Studio.set_track(edit self, name: Str, list: ClipList, track: Frozen<Track>) fails Refusal {
  proved require is_permutation(track.mix.clips, list.clips)

  // **A track has the clips that were sent, each with the source that it names.**
  claim if succeeds {
    @tracks.get(name) is some(entry)
      and is_permutation(entry.track.mix.clips, list.clips)
      and every clip in list.clips {
        list.name_of(clip) is some(source)
          and @sources.get(source) == entry.track.mix.sources.get(clip.source)
      }
  }

  claim if fails { identical(self, old self) }
  claim every other: Text {
    other == name or identical(@tracks.get(other), (old @tracks).get(other))
  }

  // A source that hasn't changed is the same frozen value, so its samples aren't compared.
  for i, source in track.mix.sources {
    if @sources.get(list.numbers.key_at(i)) != source { fail :no_such_source }
  }

  @tracks.put(name, TrackEntry { track, source_names: Set.of(list.numbers.keys()) })
}

pub fn Studio.forget_track(edit self, name: Str) fails Refusal {
  if not @tracks.has(name) { fail :no_such_track }
  @tracks.remove(name)
}

// A call keeps the track that it gets here, so later edits don't change it halfway.
pub fn Studio.track(self, name: Str) -> Frozen<Track> fails Refusal {
  claim if @tracks.get(name) is some(entry) {
    succeeds and result == entry.track
  } else {
    fails :no_such_track
  }

  @tracks.get(name)?.track else fail :no_such_track
}
