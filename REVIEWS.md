# Reviews

## 2027-01-08, at 72dd2ad
Three bugs. None gives a wrong outline, overload or notice. All were seen in the built server, on four
cores. In the inputs, `s` is an `s16` source with eight samples of 1000.

### 1. A forgotten track keeps its memory while a hunt of another track runs
**Input.** Start with `STET_MEMORY=1G`. Connection B supplies `s`, a source `big` of 200,000,000 `s16`
zeros, the track `t` as `big 0 200000000 0 200000000 forward 1`, and the track `u` as
`s 0 1000000000 0 8 forward 1`. Connection A sends this in one write, and keeps reading:

    1 draw u 0 8 65536
    2 hunt t 0 200000000 -500 500 1
    3 hunt u 0 1000000000 -500 500 1

After `2 done`, B forgets `t` and then `big`, and gets `ok` for both. B then uploads another source of
`big`'s size.

**Right answer.** `ok`. NOTES.md says that a track's memory comes back once it's forgotten and the calls
that use it have ended. Only hunt 3 is left, and it uses neither `t` nor `big`.

**What happened.** `error full`, and again 20 s later. The upload was accepted once A canceled hunt 3.
Without draw 1, it's accepted the first time. It's also refused if A sends 50 of
`draw t 0 200000000 65536` and the hunt of `u`, and cancels all the draws after their first reply.

### 2. A full server resets connections that only draw
**Input.** Start with `STET_MEMORY=256M`. Supply `s`, and `t` as `s 0 100000000 0 8 forward 1`. Upload
`s16` sources of 5,000,000 samples until one gets `error full`, and then likewise of 200,000. Forty
connections each send 4,000 of `draw t 0 1000000 2560` in one write, and read their replies.

**Right answer.** Every draw ends in `done`, since NOTES.md says that a full server still draws, and each
connection is within its 4,096 calls. Failing that, a draw should get `error full`.

**What happened.** In each of three runs, 11 to 14 connections were reset with no `0 bye`, and lost their
draws. So were 7 of 100 connections with 1,000 draws each. It takes a heavy load: 20 connections with
4,000 draws each, and 100 with 100 each, were all answered.

### 3. An unfinished last line makes a draw wait for the hunts behind it
**Input.** Supply `s`, `t` as `s 0 8 0 8 forward 1`, and a track `many` whose clip i, for i from 0 to
99,999, is `s 100i 100i+100 0 8 forward 1 in 20 power out 20 power`. In one write, a new connection sends
`1 draw t 0 8 1`, a thousand of `hunt many 0 10000000 -2000 2000 1`, and `2000 dra` with no newline. It
then closes its sending side.

**Right answer.** The draw arrives at once. Draws go before hunts, and NOTES.md says that the unfinished
request is ignored. Without `2000 dra`, it takes 3 ms.

**What happened.** The draw's `done` came after 7 s, as the last hunt ended. With 4,000 hunts, it took 21 s.

### For the owner to decide
NOTES.md or README.md names each of these. All were tried, and behave as written there.
- **A cancel can leave an old picture on the screen for good.** A watcher draws `t` as 2, draws the next
  page of `t` as 3, and cancels 3. No edit of `t` then gets a notice, though picture 2 is still showing.
  Canceling a draw that's `done` does the same. The ticket remembers a draw "whether or not it has ended".
- **A watcher isn't told when a forgotten track comes back,** as after a delete and an undo. Its redraw
  at the first notice gets `no_such_track`, and it hears nothing when the track is supplied again.
- **A stalled upload holds back its own connection's notices,** well past the ticket's 0.1 s.
- **Any program on the machine can replace or forget any track,** and forget any source that's unused.

### What else was tried, and was right
- About 2,100 random tracks, with 17,000 draws and hunts, against an independent model, on one, two and
  four cores. They had all three formats, sources that end at a page's edge, loops, reversals, extreme
  gains, crossfades, positions up to 2^40, odd names, tabs and CRLF.
- Numbers and lines at and past their limits, and names that look like HTTP.
- An `s32` source of 2^30 samples looped over 2^40 positions, and 100,000 clips from 100,000 sources.
- Four watchers that redraw at each notice, against three editors. All ended with the current tracks,
  and no notice came early or twice.
- A client beside 48 others that draw, hunt or supply the largest fades. It never waited over 0.7 s.
- Filling the server with tiny sources, tiny tracks and simultaneous uploads, and then forgetting.
- Clients that are silent, stall, trickle or read slowly for over a minute, and a shutdown during a hunt.
