# Notes

## Open questions about the spec
- **May clips on one track overlap?** The spec lists trimming, repeating, reversing and amplifying,
  and not mixing. The extremes of a sum can't be worked out from summaries, so a track whose clips
  overlap is refused. A workstation draws a crossfade as two tracks.
- **What is an amplified integer sample?** Here it's the sample times the gain, rounded to the
  nearest integer, with halves away from zero. It isn't clipped, or there would be no overload to find.
- **What is an overload?** The spec gives no level, so each hunt names the lowest and highest sample
  that it allows.
- **When has a request been scrolled past?** Here it's when the view moves on and leaves its stretch
  behind, or its track leaves the screen. What's still ahead of the scrolling is kept.
- **Is a hunt visible once it has searched past the screen?** Here it isn't. Only what it has left to
  search counts, so it then waits for the hunts that can still report something on the screen.
- **Should an edit end the draws of that track that are under way?** Here it doesn't: they finish with
  the old clips. So sound that was just trimmed can still arrive after the edit's `ok`, in a draw that
  was asked for before it. A workstation has to cancel those draws, or ignore them.
- **Should one client's visible tracks go before another's hidden ones?** Here they don't. Each
  connection orders its own calls, and connections take turns.
- **Who may connect, and is anything saved?** The spec has no accounts, and the workstation has the
  originals. So the server listens only on this machine, and keeps everything in memory.

## Rules that must always hold
1. A final column shows exactly the lowest and highest edited sample under it.
2. A single loud click shows at every zoom, and a rough outline never hides it.
3. Sound that I trimmed out of a clip never appears in its final outline.
4. Once my cancellation is confirmed, nothing more is sent for that call.
5. What I can see is drawn before what I can't, and rough comes before exact.
6. Scrolling drops what I've scrolled past, and never what I can see.
7. A hunt misses no overload, and reports none that isn't there.

## Other rules that a user would notice
- A call uses its track as it was when the request was read, even if it's then replaced or forgotten.
- A source can't be replaced, or forgotten while a track uses it. One whose upload is cut off isn't kept.
- A request needs spare memory while it's carried out, or it gets `error full`: a seventh more than a
  source's samples, and about 400 bytes for each clip, even to replace a track with a smaller one. A
  full server still draws, on one core, and still forgets.
- Sources and tracks outlast the connection that supplied them, and any client may replace or forget them.
- Until its first `view`, a connection is taken to show everything, and that first view drops nothing.
- Replies are written about 60 KB at a time, or less where they cross thousands of clips. A `cancel` or
  a `view` takes effect between writes.
- A draw whose columns have all been sent ends with `done`, even if the view then moves.
- The `ok` for a `cancel` confirms it, whether or not the call had already ended.
- A reversed clip reverses each pass, so it starts with the last sample that it keeps. Its last pass
  may be cut short.
- A client that closes only its sending side still gets the answers to its calls. A request that it
  hadn't finished sending is ignored.
- A client may be silent between requests for as long as it likes. It's disconnected if it stops for a
  minute in the middle of a request, or leaves replies unread for that long.
- A shutdown doesn't promise to finish calls.
