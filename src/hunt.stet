// Searches a track for overloads, using its summaries to skip what's quiet.
import ./clip { Span, max_position }
import ./extent { Extent }
import ./track { Track }

// An overload is reported together with the samples just after it, as a meter's light stays on.
// This is how many samples one report covers.
pub type Hold = Int where 1 <= it <= max_position

// A sample is an overload if it's outside `allowed`.
pub data Hunt { span: Span, allowed: Extent, hold: Hold }

// The first sample in `span` is an overload, and `extent` is that of the whole span.
pub data Overload { span: Span, extent: Extent }

pub spec fn Hunt.is_overload(self, track: Track, position: Int) -> Bool {
  track.sample_at(position) < @allowed.low or track.sample_at(position) > @allowed.high
}

pub fn Hunt.first_overload(self, track: Track) -> Overload? {
  // **No overload is missed, and none is made up.**
  tested claim every position in @span.from..(result?.span.from else @span.to) {
    not @is_overload(track, position)
  }

  tested claim if result is some(found) {
    @span.from <= found.span.from
      and @is_overload(track, found.span.from)
      and found.span.to == min(found.span.from + @hold, @span.to)
      and track.has_extent(found.extent, found.span.from, found.span.to)
  }

  // Try stretches that double in size, so that an overload that's near is found quickly.
  var from: Int = @span.from, size = 1
  while from < @span.to {
    invariant every position in @span.from..from { not @is_overload(track, position) }

    to = min(from + size, @span.to)
    if @has_overload(track, from, to) {
      start = @bisect(track, from, to)
      span = Span { from: start, to: min(start + @hold, @span.to) }
      return Overload { span, extent: track.extent(span.from, span.to) }
    }

    from = to
    size *= 2
  }

  none
}

// What's left to search once an overload has been reported.
pub fn Hunt.after(self, found: Overload) -> Hunt? {
  claim match result {
    some(rest) => rest.span.from == found.span.to
      and rest.span.to == @span.to
      and rest.allowed == @allowed
      and rest.hold == @hold
    none => found.span.to >= @span.to
  }

  if found.span.to >= @span.to { return none }
  Hunt { ..self, span: Span { from: found.span.to, to: @span.to } }
}

fn Hunt.has_overload(self, track: Track, from: Int, to: Int) -> Bool {
  require from < to
  claim result == any position in from..to { @is_overload(track, position) }

  extent = track.extent(from, to)
  extent.low < @allowed.low or extent.high > @allowed.high
}

// Returns the position of the first overload in a stretch that has one.
fn Hunt.bisect(self, track: Track, from: Int, to: Int) -> Int {
  proved require any position in from..to { @is_overload(track, position) }
  claim from <= result < to and @is_overload(track, result)
  claim every position in from..result { not @is_overload(track, position) }

  var start = from, end = to
  while end - start > 1 {
    // The first overload is always between `start` and `end`.
    invariant every position in from..start { not @is_overload(track, position) }
    invariant any position in start..end { @is_overload(track, position) }

    middle = start + (end - start) / 2
    if @has_overload(track, start, middle) { end = middle } else { start = middle }
  }

  start
}
