// Searches a track for overloads, using its summaries to skip what's quiet.
import ./clip { Span, max_position }
import ./extent { Extent }
import ./track { Track }

// An overload is reported together with the samples just after it, as a meter's light stays on.
// This is how many samples one report covers.
pub type Hold = Int where 1 <= it <= max_position

// A sample is an overload if it's outside `allowed`.
pub data Hunt { span: Span, allowed: Extent, hold: Hold }

// The first sample in `span` is an overload, and `extent` is that of the whole span.
pub data Overload { span: Span, extent: Extent }

pub spec fn Hunt.is_overload(self, track: Track, position: Int) -> Bool {
  track.sample_at(position) < @allowed.low or track.sample_at(position) > @allowed.high
}

// Whether this is the report for the hunt's first overload, or none if it has no overload.
pub spec fn Hunt.finds(self, track: Track, found: Overload?) -> Bool {
  (every position in @span.from..(found?.span.from else @span.to) {
    not @is_overload(track, position)
  })
    and if found is some(Overload { span, extent }) {
      @span.from <= span.from
        and @is_overload(track, span.from)
        and span.to == min(span.from + @hold, @span.to)
        and track.has_extent(extent, span.from, span.to)
    }
}

pub fn Hunt.first_overload(self, track: Track) -> Overload? {
  // **No overload is missed, and none is made up.**
  claim @finds(track, result)

  start = try track.first_outside(@allowed, @span.from, @span.to)
  span = Span { from: start, to: min(start + @hold, @span.to) }
  Overload { span, extent: track.extent(span.from, span.to) }
}

// What's left to search once an overload has been reported.
pub fn Hunt.after(self, found: Overload) -> Hunt? {
  claim match result {
    some(rest) => rest.span.from == found.span.to
      and rest.span.to == @span.to
      and rest.allowed == @allowed
      and rest.hold == @hold
    none => found.span.to >= @span.to
  }

  if found.span.to >= @span.to { return none }
  Hunt { ..self, span: Span { from: found.span.to, to: @span.to } }
}
