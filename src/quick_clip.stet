// Reads a clip's line in place, if it's written the usual way. A track may have thousands of them.
// Any other line is left to `request.parse_clip`, which is the rule.
import ./clip { Direction, Edits, Position, Span, fades_fit }
import ./fade { Fade, Length, no_fade }
import ./gain { Factor, Gain }
import ./request { max_name_size }

const name_characters = ascii_set_where(c => c is '!'..='~')

// `size` counts the line's newline.
pub data QuickClip { source: Str, edits: Edits, size: Size }

pub inline fn read(bytes: [u8]) -> QuickClip? {
  name = bytes.span(name_characters)
  if not (1 <= name.size <= max_name_size) { return none }

  var at: Size = name.size
  span = try read_span(bytes, edit at)
  kept = try read_span(bytes, edit at)
  var direction = Direction.forward
  if bytes[at..].starts_with(" forward ") {
    at += 9
  } else if bytes[at..].starts_with(" reversed ") {
    (direction, at) = (:reversed, at + 10)
  } else {
    return none
  }

  gain = try read_gain(bytes, edit at)
  fade_in = try read_fade(bytes, edit at, " in ")
  fade_out = try read_fade(bytes, edit at, " out ")
  if not (skip(bytes, edit at, '\n') and fades_fit(span, fade_in, fade_out)) { return none }
  edits = Edits { span, kept, direction, gain, fade_in, fade_out }
  QuickClip { source: name.as_str(), edits, size: at }
}

inline fn read_fade(bytes: [u8], edit at: Size, opening: Str) -> Fade? {
  if not skip_words(bytes, edit at, opening) { return no_fade }
  length = try Length.of(try read_digits(bytes, edit at))
  if skip_words(bytes, edit at, " linear") { return Fade { length, shape: :linear } }
  if skip_words(bytes, edit at, " power") { Fade { length, shape: :power } } else { none }
}

inline fn read_span(bytes: [u8], edit at: Size) -> Span? {
  if not skip(bytes, edit at, ' ') { return none }
  from = try Position.of(try read_digits(bytes, edit at))
  if not skip(bytes, edit at, ' ') { return none }
  to = try Position.of(try read_digits(bytes, edit at))
  if from < to { Span { from, to } } else { none }
}

inline fn read_gain(bytes: [u8], edit at: Size) -> Gain? {
  sign = if skip(bytes, edit at, '-') { -1 } else { 1 }
  whole = try read_digits(bytes, edit at)
  if whole > 1000 { return none }
  var millionths = 0
  if skip(bytes, edit at, '.') {
    start = at
    millionths = try read_digits(bytes, edit at)
    if at - start > 6 { return none }
    millionths *= [1_000_000, 100_000, 10_000, 1000, 100, 10, 1][at - start]
  }

  Gain.of(Factor.units(sign * (whole * 1_000_000 + millionths)))
}

// Reads from 1 to 13 digits, which is enough for any position.
inline fn read_digits(bytes: [u8], edit at: Size) -> Int? {
  var number = 0
  start = at
  while at - start < 13 and bytes.get(at) is some(digit) and digit.is_digit() {
    number = number * 10 + Int(digit - '0')
    at += 1
  }

  if at > start { number } else { none }
}

inline fn skip(bytes: [u8], edit at: Size, wanted: u8) -> Bool {
  is_there = bytes.get(at) == wanted
  at += Int(is_there)
  is_there
}

inline fn skip_words(bytes: [u8], edit at: Size, wanted: Str) -> Bool {
  is_there = bytes[at..].starts_with(wanted)
  if is_there { at += wanted.size }
  is_there
}
