// What's on a workstation's screen.
import ./clip { Span }

pub data View { span: Span, tracks: Set<Text> }

pub fn View.shows(self, track: Str, span: Span) -> Bool {
  claim result
    == (@tracks.has(track)
      and any position in span.from..span.to { @span.from <= position < @span.to })

  @tracks.has(track) and span.from < @span.to and @span.from < span.to
}

// Whether a move from `before` to `after` leaves a stretch of a track behind. One that's off the
// screen but still ahead is kept, since it was asked for early.
pub fn has_scrolled_past(before: View, after: View, track: Str, span: Span) -> Bool {
  spec has_left = before.tracks.has(track) and not after.tracks.has(track)

  // **Scrolling** drops all that has just left the screen, and nothing that's on it.
  claim if after.shows(track, span) { not result } else if before.shows(track, span) { result }

  // What's ahead of the scrolling is kept, unless its track has left the screen.
  claim if not has_left and before.span.to <= after.span.to <= span.from { not result }
  claim if not has_left and span.to <= after.span.from <= before.span.from { not result }
  claim if not has_left and span.from < after.span.to and after.span.from < span.to { not result }

  // What's behind is dropped, even if it was never on the screen.
  claim if has_left { result }
  claim if span.to <= after.span.from and before.span.from < after.span.from { result }
  claim if after.span.to <= span.from and after.span.to < before.span.to { result }

  (before.span.from < after.span.from and span.to <= after.span.from)
    or (after.span.to < before.span.to and after.span.to <= span.from)
    or (before.tracks.has(track) and not after.tracks.has(track))
}
