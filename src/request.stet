// Parses the lines that a client sends. Every number's range is checked here.
import ./clip { Clip, Direction, Edits, Position, Span, fades_fit }
import ./extent { Extent }
import ./fade { Fade, Length, Shape, no_fade }
import ./gain { Factor, Gain }
import ./hunt { Hold, Hunt }
import ./pcm
import ./picture { Columns, Picture }
import ./source { SampleCount }
import ./view { View }

pub const max_line_size = 64 << 10
pub const max_name_size = 128
const max_clips = 100_000

// Only a view has more words than a clip with two fades, which has 13.
const max_words = 14

pub type Id = Int where 1 <= it
pub type Name = Text where 1 <= it.size <= max_name_size
pub type ClipCount = Int where 0 <= it <= max_clips

pub data Request { id: Id, command: Command }

pub type Command =
  | source(name: Name, format: pcm.Format, count: SampleCount)
  | track(name: Name, count: ClipCount)
  | forget_source(Name)
  | forget_track(Name)
  | draw(track: Name, picture: Picture)
  | hunt(track: Name, hunt: Hunt)
  | cancel(Id)
  | view(ViewLine)
  | watch
  | bad_arguments

// A view may name thousands of tracks, which take many times their line's memory once they're
// parsed. So that's left to whoever carries it out, who can count them first.
pub type ViewLine { text: Str }

const words_before_tracks = 4  // ID view FROM TO

pub fn ViewLine.track_count(self) -> Int { @text.words().count() - words_before_tracks }

// Returns none if its arguments are bad.
pub fn ViewLine.parse(self) -> View? {
  words = @text.words().list()
  [_, _, from, to, ..] = words else return none
  var tracks = Set<Text>()
  for name in words[words_before_tracks..] { tracks.add(try Name.of(name)) }
  View { span: try parse_span(from, to), tracks }
}

// One of the lines that follow a `track` request.
pub data ClipLine { source: Name, edits: Edits }

// The clips of a `track` request. A clip's source is the number that its name has here.
pub type ClipList {
  pub readonly numbers: Map<Text, Size> = Map(),
  pub readonly clips: List<Clip> = [],
  last_name: Text = "",
  last_number: Size = 0,
}
  claim every i, entry in @numbers.entry_list() { entry.value == i }
  claim @last_name.is_empty() or @numbers.get(@last_name) == @last_number
  claim every clip in @clips { clip.source < @numbers.size }

pub fn ClipList.new() -> ClipList { ClipList {} }

// The name of a clip's source.
pub spec fn ClipList.name_of(self, clip: Clip) -> Text? {
  @numbers.entry_list().get(clip.source)?.key
}

pub fn ClipList.add(edit self, source: Str, edits: Edits) {
  require not source.is_empty()

  // **A clip keeps the source that its line names,** and so do those before it.
  claim @clips.size == old @clips.size + 1 and (old @clips).is_prefix_of(@clips)
  claim @clips[@clips.size - 1].edits == edits and @name_of(@clips[@clips.size - 1]) == source
  claim every clip in old @clips { @name_of(clip) == (old self).name_of(clip) }

  if source != @last_name {
    @last_number = @numbers.get_or_insert(source, @numbers.size)
    @last_name = source
  }

  @clips.push(Clip { source: @last_number, edits })
}

// A list of all of a long line's words would take many times the line's memory.
fn first_words(text: Str) -> List<Str> {
  var words = List<Str>()
  for word in text.words() {
    if words.size == max_words { break }
    words.push(word)
  }

  words
}

// Returns none if the line isn't a request, or doesn't say how much follows it.
pub fn parse(line: [u8]) -> Request? {
  text = try line.utf8()
  words = first_words(text)
  id = try Id.of(try (try words.first()).to_int())
  command: Command = match words[1..] {
    ["source", name, format, count] => :source(
      try Name.of(name),
      try pcm.Format.from_name(format),
      try SampleCount.of(try count.to_int()),
    )
    ["track", name, count] => :track(try Name.of(name), try ClipCount.of(try count.to_int()))
    ["forget", ..] => parse_forget(words[2..]) else :bad_arguments
    ["draw", ..] => parse_draw(words[2..]) else :bad_arguments
    ["hunt", ..] => parse_hunt(words[2..]) else :bad_arguments
    ["cancel", ..] => parse_cancel(words[2..], id) else :bad_arguments
    ["view", ..] => :view(ViewLine { text })
    ["watch"] => :watch
    ["watch", ..] => :bad_arguments
    else => return none
  }

  Request { id, command }
}

fn parse_forget(words: [Str]) -> Command? {
  match words {
    ["source", name] => :forget_source(try Name.of(name))
    ["track", name] => :forget_track(try Name.of(name))
    else => none
  }
}

fn parse_draw(words: [Str]) -> Command? {
  [name, from, to, columns] = words else return none
  picture = Picture {
    span: try parse_span(from, to),
    columns: try Columns.of(try columns.to_int()),
  }

  :draw(try Name.of(name), picture)
}

fn parse_hunt(words: [Str]) -> Command? {
  [name, from, to, low, high, hold] = words else return none
  allowed = Extent { low: try low.to_int(), high: try high.to_int() }
  if allowed.low > allowed.high { return none }
  hunt = Hunt { span: try parse_span(from, to), allowed, hold: try Hold.of(try hold.to_int()) }
  :hunt(try Name.of(name), hunt)
}

// Only an earlier request can be canceled, since a later one would be answered after all.
fn parse_cancel(words: [Str], own_id: Id) -> Command? {
  [word] = words else return none
  id = try Id.of(try word.to_int())
  if id < own_id { :cancel(id) } else { none }
}

pub fn parse_clip(line: [u8]) -> ClipLine? {
  words = first_words(try line.utf8())
  [name, from, to, kept_from, kept_to, direction, factor, ..] = words else return none
  span = try parse_span(from, to)
  (fade_in, fade_out) = try parse_fades(words[7..])
  if not fades_fit(span, fade_in, fade_out) { return none }
  edits = Edits {
    span,
    kept: try parse_span(kept_from, kept_to),
    direction: try Direction.from_name(direction),
    gain: try Gain.of(try Factor.read(factor)),
    fade_in,
    fade_out,
  }

  ClipLine { source: try Name.of(name), edits }
}

fn parse_fades(words: [Str]) -> (Fade, Fade)? {
  match words {
    [] => (no_fade, no_fade)
    ["in", length, shape] => (try parse_fade(length, shape), no_fade)
    ["out", length, shape] => (no_fade, try parse_fade(length, shape))
    ["in", in_length, in_shape, "out", out_length, out_shape] =>
      (try parse_fade(in_length, in_shape), try parse_fade(out_length, out_shape))
    else => none
  }
}

fn parse_fade(length: Str, shape: Str) -> Fade? {
  Fade { length: try Length.of(try length.to_int()), shape: try Shape.from_name(shape) }
}

fn parse_span(from_text: Str, to_text: Str) -> Span? {
  from = try Position.of(try from_text.to_int())
  to = try Position.of(try to_text.to_int())
  if from < to { Span { from, to } } else { none }
}
