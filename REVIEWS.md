# Reviews

## 2027-01-08, a second look, at a5b9fa8
Two more bugs, both about memory, and one broken rule for the owner to decide. None gives a wrong outline,
overload or notice. All were seen in the built server, on four cores. The code hasn't changed since the
review below, whose bugs weren't tried again. `s` and `many` are as they are there.

### 1. Watchers take a full server past its limit, and connections are reset
**Input.** Start with `STET_MEMORY=256M`. Supply `s`, and 1,024 tracks with names of 128 bytes, each as
`s 0 8 0 8 forward 1`. Upload `s16` sources of 5,000,000 samples until one gets `error full`, and then
likewise of 200,000. Open 110 connections, one after another. Each sends `watch`, then `draw NAME 0 8 1`
for each track, waiting for each `done`, and stays open. Last, a connection that doesn't watch sends
`draw NAME 0 8 65536`.

**Right answer.** Every draw ends in `done`. NOTES.md says that a full server still draws, and only refuses
a watcher past its first 1,024 tracks. Failing that, a request should get `error full`.

**What happened.** In each of three runs, the last 12 watchers were reset with no `0 bye`. So was the
connection that doesn't watch, on three tries of three, though the server had been idle for 4 s. Its
draws of 2,560 columns still worked. Without `watch`, everything is answered. Unlike bug 2 below, this
needs only one call at a time, but it does need many watchers and long names: 126 watchers with names of
32 bytes were all answered. With 128 draws in each write, resets began at the 77th watcher, and on 1 GB
at the 348th.

### 2. Idle connections that have supplied a large track cause a false `full` for a few seconds
**Input.** Start with `STET_MEMORY=256M`, and supply `s`. Five connections each supply `many` under the
same name, one after another, each waiting for its answer and staying open. There are no calls.

**Right answer.** Five of `ok`. Only one copy of the track exists, and NOTES.md says that a track's memory
comes back once it's replaced. One connection can replace it 30 times in a row.

**What happened.** In each of three runs, the fifth got `error full`, and its retries were refused for 2
to 3 s. On 512 MB all five are accepted, but once `many` is forgotten, an upload of 150,000,000 `s16`
samples is refused for 2 s. It's accepted at once if the five have closed. This one is minor, since it
clears by itself.

### For the owner to decide
**Busy connections that are new don't take turns, and their cancels wait for seconds.** That breaks rule 8
in NOTES.md, and "connections take turns". It isn't counted as a bug only because it's the server
library's way of holding off new callers. It may matter more than either bug, and it's easily changed.
- **Input.** Supply `s` and `many`. Open eight connections, and on each at once send 2,000 of
  `hunt many 0 10000000 -2000 2000 1`. Keep reading, and after 1 s cancel the last hunt on each.
- **What happened.** In each of four runs, four or five of the cancels took over a second, and the slowest
  4.9 to 6.5 s. Those connections got no replies meanwhile. With four connections the slowest took 1.4 s,
  and with sixteen, of 4,000 hunts each, 12 s. If the eight are opened 7 s earlier, each takes under 0.03 s.
- **It can hit ordinary drawing.** Four new connections kept redrawing a hundred tracks with 200
  crossfades each, and two of them waited 4 s for one view. That was seen once, and not in five more runs.
- In a scratch copy with the listener's `queues_new_callers` off, all eight cancels took under 0.05 s.

### What else was tried, and was right
- 40,000 clip lines, most of them with stray or missing characters and some split across writes, against
  an independent parser. The 16,579 that both accepted played the model's samples. The only difference
  is that gains such as `.5`, `1.`, `1e0` and `0.50000000` are accepted too, which seems harmless.
- Sixty uploads in all three formats, sent in pieces of 1 to 65,537 bytes with the next request joined on,
  and read back sample by sample.
- Memory after uploads, fades and draws that were cut off by a reset, after stalled requests, and after a
  watcher drew and lost 100,000 tracks. It all came back.
- Forgetting 1,024 tracks on a full server with up to 355 watchers. Each watcher got 1,024 notices.
- Small requests beside eight clients that send fades without waiting, on one, two and four cores, and an
  upload or 100,000 clips beside four that draw or hunt through fades. None took over 0.5 s.
- The fades ticket's session, at eleven zooms: at most 0.053 s for a view, and 0.03 s to supply a track.
- A request that's split after a minute's silence, behind 70 s of the connection's own `track` requests,
  or behind unread replies. Notices don't extend the minute that half a request gets.
- Forgetting 20,000 sources among 20,000 tracks (4.6 s in all), `STET_MEMORY=32M`, `STET_CORES=16`, bad
  options, and a shutdown during an upload or a `track` request.

## 2027-01-08, at 72dd2ad
Three bugs. None gives a wrong outline, overload or notice. All were seen in the built server, on four
cores. In the inputs, `s` is an `s16` source with eight samples of 1000.

### 1. A forgotten track keeps its memory while a hunt of another track runs
**Input.** Start with `STET_MEMORY=1G`. Connection B supplies `s`, a source `big` of 200,000,000 `s16`
zeros, the track `t` as `big 0 200000000 0 200000000 forward 1`, and the track `u` as
`s 0 1000000000 0 8 forward 1`. Connection A sends this in one write, and keeps reading:

    1 draw u 0 8 65536
    2 hunt t 0 200000000 -500 500 1
    3 hunt u 0 1000000000 -500 500 1

After `2 done`, B forgets `t` and then `big`, and gets `ok` for both. B then uploads another source of
`big`'s size.

**Right answer.** `ok`. NOTES.md says that a track's memory comes back once it's forgotten and the calls
that use it have ended. Only hunt 3 is left, and it uses neither `t` nor `big`.

**What happened.** `error full`, and again 20 s later. The upload was accepted once A canceled hunt 3.
Without draw 1, it's accepted the first time. It's also refused if A sends 50 of
`draw t 0 200000000 65536` and the hunt of `u`, and cancels all the draws after their first reply.

### 2. A full server resets connections that only draw
**Input.** Start with `STET_MEMORY=256M`. Supply `s`, and `t` as `s 0 100000000 0 8 forward 1`. Upload
`s16` sources of 5,000,000 samples until one gets `error full`, and then likewise of 200,000. Forty
connections each send 4,000 of `draw t 0 1000000 2560` in one write, and read their replies.

**Right answer.** Every draw ends in `done`, since NOTES.md says that a full server still draws, and each
connection is within its 4,096 calls. Failing that, a draw should get `error full`.

**What happened.** In each of three runs, 11 to 14 connections were reset with no `0 bye`, and lost their
draws. So were 7 of 100 connections with 1,000 draws each. It takes a heavy load: 20 connections with
4,000 draws each, and 100 with 100 each, were all answered.

### 3. An unfinished last line makes a draw wait for the hunts behind it
**Input.** Supply `s`, `t` as `s 0 8 0 8 forward 1`, and a track `many` whose clip i, for i from 0 to
99,999, is `s 100i 100i+100 0 8 forward 1 in 20 power out 20 power`. In one write, a new connection sends
`1 draw t 0 8 1`, a thousand of `hunt many 0 10000000 -2000 2000 1`, and `2000 dra` with no newline. It
then closes its sending side.

**Right answer.** The draw arrives at once. Draws go before hunts, and NOTES.md says that the unfinished
request is ignored. Without `2000 dra`, it takes 3 ms.

**What happened.** The draw's `done` came after 7 s, as the last hunt ended. With 4,000 hunts, it took 21 s.

### For the owner to decide
NOTES.md or README.md names each of these. All were tried, and behave as written there.
- **A cancel can leave an old picture on the screen for good.** A watcher draws `t` as 2, draws the next
  page of `t` as 3, and cancels 3. No edit of `t` then gets a notice, though picture 2 is still showing.
  Canceling a draw that's `done` does the same. The ticket remembers a draw "whether or not it has ended".
- **A watcher isn't told when a forgotten track comes back,** as after a delete and an undo. Its redraw
  at the first notice gets `no_such_track`, and it hears nothing when the track is supplied again.
- **A stalled upload holds back its own connection's notices,** well past the ticket's 0.1 s.
- **Any program on the machine can replace or forget any track,** and forget any source that's unused.

### What else was tried, and was right
- About 2,100 random tracks, with 17,000 draws and hunts, against an independent model, on one, two and
  four cores. They had all three formats, sources that end at a page's edge, loops, reversals, extreme
  gains, crossfades, positions up to 2^40, odd names, tabs and CRLF.
- Numbers and lines at and past their limits, and names that look like HTTP.
- An `s32` source of 2^30 samples looped over 2^40 positions, and 100,000 clips from 100,000 sources.
- Four watchers that redraw at each notice, against three editors. All ended with the current tracks,
  and no notice came early or twice.
- A client beside 48 others that draw, hunt or supply the largest fades. It never waited over 0.7 s.
- Filling the server with tiny sources, tiny tracks and simultaneous uploads, and then forgetting.
- Clients that are silent, stall, trickle or read slowly for over a minute, and a shutdown during a hunt.
