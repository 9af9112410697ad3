# Notes

## Rules that must always hold
1. A final column shows exactly the lowest and highest edited sample under it. Through a fade or a
   crossfade that's what I'd hear, and never an estimate.
2. A single loud click shows at every zoom, and a rough outline never hides it.
3. Sound that I trimmed out of a clip never appears in its final outline, even inside a crossfade.
4. Once my cancellation is confirmed, nothing more is sent for that call, not even `stale`.
5. What I can see is drawn before what I can't, and rough comes before exact.
6. Scrolling drops what I've scrolled past, and never what I can see.
7. A hunt misses no overload, and reports none that isn't there. It finds one that only a crossfade's
   sum makes, and none that a fade or the other clip takes away.
8. Fades never keep another client's request, or a cancel sent during draws and hunts, waiting for
   more than a second, apart from the time that a connection's own `track` requests take.
9. I'm only told that a picture is stale if its track was replaced or forgotten after that draw was
   read, and never twice.
10. If I watch, and draw again at each notice, I end up with the track as it is now, however edits and
    draws race. That holds while my latest draw is neither canceled nor refused.
11. A connection that doesn't ask to watch gets no notices, and is served as fast as if there were none.
    A watcher that isn't reading holds up nobody's edit.
12. Connections take turns, whatever each has on its screen, and a new one waits no longer for its
    replies and cancels than one that has been open for a while.
13. A track's memory comes back once it's replaced or forgotten and the calls that use it have ended.
    Calls on other tracks never keep it.
14. Lack of memory never resets a connection without a word. Each request is carried out, or I'm told
    `full`. Idle watchers never use up the room for another connection's drawing.

## Other rules that a user would notice
**Sources and tracks**
- Sources and tracks outlast the connection that supplied them, and any client may forget them or replace
  a track.
- A source can't be replaced, or forgotten while a track uses it.
- A track takes effect, and its sources come into use, only once its fades are summarized. If another
  client forgets one of them before that, the track gets `no_such_source`.
- Both fades of a crossfade count toward a track's total. Any other error about its clips comes before
  `fades_too_long`, and that comes before a `full` for its fades' memory.
- A reversed clip reverses each pass, so it starts with the last sample that it keeps. Its last pass
  may be cut short.

**Calls and notices**
- A call uses its track as it was when the request was read, fades included, even if it's then replaced
  or forgotten. So sound that was just trimmed can still arrive after the edit's `ok`, in an earlier draw.
- Until its first `view`, a connection is taken to show everything.
- Replies are written about 60 KB at a time, or less where they cross thousands of clips. A `cancel` or
  a `view` takes effect between writes.
- A draw whose columns have all been sent ends with `done`, even if the view then moves.
- The `ok` for a `cancel` confirms it, whether or not the call had already ended.
- A draw that's `dropped` still gets its notice, after the `ok` of the view that dropped it.
- Notices that are due together come in no promised order.

**Memory**
- A request needs spare memory while it's carried out, or it gets `error full`. A source needs a seventh
  more than its samples. A track needs about 400 bytes for each clip, 300 for each fade and 1.5 for each
  faded sample, even to replace a larger one, which is kept meanwhile.
- A view of more than 128 tracks may get `error full`, which comes before `bad_arguments`. The old view
  then stays, and nothing is dropped.
- For a call, `no_such_track` and `too_many_calls` come before `full`.
- A full server draws on one core.
- A watcher takes up to 512 bytes for each track that it has drawn, and keeps its room until it closes.

**Connections**
- A connection's requests are carried out in order, so none overtakes its own `track` request.
- A request that's never finished is ignored, so a source whose upload is cut off isn't kept. Half a
  request's line doesn't delay the replies to earlier requests.
- A client that closes only its sending side still gets the answers to its calls, and the notices that
  are due by the last of them.
- A client may be silent between requests for as long as it likes. It's disconnected if it stops for a
  minute in the middle of a request, or leaves replies unread for that long.
- A shutdown doesn't promise to finish calls.
