# Notes

## Open questions about the spec
- **May a very large `view` get `error full`?** The ticket names only draws, hunts and `watch`. But a view
  of 13,000 tracks keeps over a megabyte, and enough of those would reset connections. So one of more than
  128 tracks can be refused, and then the old view stays and nothing is dropped.

## Rules that must always hold
1. A final column shows exactly the lowest and highest edited sample under it. Through a fade or a
   crossfade that's what I'd hear, and never an estimate.
2. A single loud click shows at every zoom, and a rough outline never hides it.
3. Sound that I trimmed out of a clip never appears in its final outline, even inside a crossfade.
4. Once my cancellation is confirmed, nothing more is sent for that call, not even `stale`.
5. What I can see is drawn before what I can't, and rough comes before exact.
6. Scrolling drops what I've scrolled past, and never what I can see.
7. A hunt misses no overload, and reports none that isn't there. It finds one that only a crossfade's
   sum makes, and none that a fade or the other clip takes away.
8. Fades never keep another client's request, or a cancel sent during draws and hunts, waiting for
   more than a second, apart from the time that a connection's own `track` requests take.
9. I'm only told that a picture is stale if its track was replaced or forgotten after that draw was
   read, and never twice.
10. If I watch, and draw again at each notice, I end up with the track as it is now, however edits and
    draws race. That holds while my latest draw is neither canceled nor refused.
11. A connection that doesn't ask to watch gets no notices, and is served as fast as if there were none.
    A watcher that isn't reading holds up nobody's edit.
12. Connections take turns, and a new one waits no longer for its replies and cancels than one that has
    been open for a while.
13. A call keeps only its own track's memory, and only until it ends.
14. Lack of memory never resets a connection without a word. Each request is carried out, or I'm told
    `full`. Idle watchers never use up the room for another connection's drawing.

## Other rules that a user would notice
- A sample is amplified and rounded, then multiplied by its fade's level and rounded again. Where two
  clips cross, the two results are added, and nothing is clipped.
- Two clips may overlap only if one both starts and ends before the other, and all that they share is
  in the first's fade-out and the second's fade-in.
- A track's fades may add up to 67,108,864 samples, and both fades of a crossfade count. Any other error
  about its clips comes before `fades_too_long`, and that comes before a `full` for its fades' memory.
- A call uses its track as it was when the request was read, fades included, even if it's then replaced
  or forgotten. So sound that was just trimmed can still arrive after the edit's `ok`, in an earlier draw.
- A connection's requests are carried out in order, so none overtakes its own `track` request.
- A draw that's `dropped` still gets its notice, after the `ok` of the view that dropped it.
- A notice waits while its connection is in the middle of an upload or a `track` request. Notices that
  are due together come in no promised order.
- Each connection orders its own calls, and connections take turns, whatever each has on its screen.
- A source can't be replaced, or forgotten while a track uses it. One whose upload is cut off isn't kept.
- A request needs spare memory while it's carried out, or it gets `error full`: a seventh more than a
  source's samples, and about 400 bytes for each clip, even to replace a track with a smaller one.
- A full server draws on one core. `no_such_track` and `too_many_calls` come before `full`.
- A watcher takes up to 512 bytes for each track that it has drawn, and keeps its room until it closes.
- A connection whose `watch` was refused isn't watching, and may ask again.
- Canceling a draw doesn't bring back the notice of the older draw that it replaced.
- Fades need another 1.5 bytes for each sample and 300 for each fade, while the old track is still kept.
  A track's memory comes back once it's replaced or forgotten, and the calls that use it have ended.
- A track takes effect, and its sources come into use, only once its fades are summarized. If another
  client forgets one of them before that, the track gets `no_such_source`.
- Sources and tracks outlast the connection that supplied them, and any client may replace or forget them.
- Until its first `view`, a connection is taken to show everything, and that first view drops nothing.
- Replies are written about 60 KB at a time, or less where they cross thousands of clips. A `cancel` or
  a `view` takes effect between writes.
- A draw whose columns have all been sent ends with `done`, even if the view then moves.
- The `ok` for a `cancel` confirms it, whether or not the call had already ended.
- A reversed clip reverses each pass, so it starts with the last sample that it keeps. Its last pass
  may be cut short.
- A client that closes only its sending side still gets the answers to its calls, and the notices that
  are due by the last of them. A request that it hadn't finished sending is ignored.
- Half a line makes no difference to when the earlier requests' replies come.
- A client may be silent between requests for as long as it likes. It's disconnected if it stops for a
  minute in the middle of a request, or leaves replies unread for that long.
- A shutdown doesn't promise to finish calls.
