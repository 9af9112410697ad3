// One connection's unfinished calls. They're worked on a step at a time, most urgent first, and
// each step makes one reply.
part proofs/calls

import ./clip { Span }
import ./hunt { Hunt }
import ./picture { Picture }
import ./refusal { Refusal }
import ./reply { Reply }
import ./step { Output, Step, are_alike, end_column, have_own_tracks, lines_of }
import ./track { Track }
import ./view { View, has_scrolled_past }

pub const max_calls = 4096

// What a call has to do next.
pub type Work = rough(Picture) | exact(picture: Picture, first_column: Size) | hunt(Hunt) | finish

spec fn Work.has_columns_left(self) -> Bool {
  if self is :exact(picture, first) { first < picture.columns }
}

pub data Call { id: Int, track_name: Text, track: Frozen<Track>, work: Work }

// The picture that's still being drawn, if any.
fn Call.picture(self) -> Picture? {
  match @work {
    :rough(picture) | :exact(picture, _) => picture
    :hunt(_) | :finish => none
  }
}

// Until a client says what it shows, it's taken to show everything. A hunt's span is what it has
// left to search, so one that has got past the screen is hidden.
fn Call.is_visible(self, view: View?) -> Bool {
  span = match @work {
    :rough(picture) | :exact(picture, _) => picture.span
    :hunt(hunt) => hunt.span
    :finish => return false
  }

  (view else return true).shows(@track_name, span)
}

pub spec fn Call.is_visible_draw(self, view: View?) -> Bool {
  @picture() is some(picture)
    and (view is not some(screen) or screen.shows(@track_name, picture.span))
}

fn Call.is_scrolled_past(self, before: View?, after: View) -> Bool {
  claim if before is some(view) and @work is :rough(picture) | :exact(picture, _) {
    result == has_scrolled_past(view, after, @track_name, picture.span)
  }

  picture = @picture() else return false
  has_scrolled_past(before else return false, after, @track_name, picture.span)
}

// Ids only go up, so a late reply can't be taken for the answer to a newer request.
pub type Calls {
  pub readonly waiting: List<Call> = [],
  pub readonly latest_id: Int = 0,
  pub readonly view: View? = none,
  ranks: List<u8> = [],  // These are kept so that a step only has to look at a byte for each call.
}
  claim @ranks.size == @waiting.size and every i, call in @waiting { @ranks[i] == call.rank(@view) }
  claim every j, call in @waiting {
    call.id <= @latest_id and every i in 0..j { @waiting[i].id < call.id }
  }
  claim every call in @waiting { call.work.has_columns_left() }

  // **An ended call stays ended.**
  claim every method {
    every id: Int {
      if (old self).has_ended(id) { @has_ended(id) }
    }
  }

pub spec fn Calls.has_ended(self, id: Int) -> Bool {
  id < @latest_id and every call in @waiting { call.id != id }
}

pub fn Calls.new() -> Calls { Calls {} }

pub fn Calls.has_work(self) -> Bool { not @waiting.is_empty() }

pub fn Calls.is_waiting(self, id: Int) -> Bool {
  claim result == any call in @waiting { call.id == id }

  @waiting.get(@waiting.partition_point(call => call.id < id))?.id == id
}

// Whether there's a next step, and it needs no hunting.
pub fn Calls.is_drawing_next(self) -> Bool {
  @has_work() and @waiting[first_lowest(@ranks)].work is not :hunt(_)
}

// Whether the next step is the rough outline of more than this many columns.
pub fn Calls.is_rough_next(self, columns: Int) -> Bool {
  @has_work()
    and @waiting[first_lowest(@ranks)].work is :rough(picture)
    and picture.columns > columns
}

pub fn Calls.shrink_to_fit(edit self) {
  claim identical(self, old self)

  @waiting.shrink_to_fit()
  @ranks.shrink_to_fit()
}

// Takes note of a request's id. Returns false if it isn't higher than all before it.
pub fn Calls.admit(edit self, id: Int) -> Bool {
  claim result == (id > old @latest_id) and @latest_id == max(id, old @latest_id)
  claim @waiting == old @waiting and identical(@view, old @view)

  if id <= @latest_id { return false }
  @latest_id = id
  true
}

// Makes a call of the request that was admitted last.
pub fn Calls.start(edit self, track_name: Str, take track: Frozen<Track>, work: Work)
    fails Refusal {
  require @waiting.is_empty() or @waiting[@waiting.size - 1].id < @latest_id
  proved require work is :rough(_) | :hunt(_)
  claim @latest_id == old @latest_id and identical(@view, old @view)
  claim if old @waiting.size < 4096 {
    succeeds and @waiting == old @waiting + [Call { id: @latest_id, track_name, track, work }]
  } else {
    fails :too_many_calls and @waiting == old @waiting
  }

  if @waiting.size >= max_calls { fail :too_many_calls }
  call = Call { id: @latest_id, track_name, track, work }
  @ranks.push(call.rank(@view))
  @waiting.push(call)
}

// Ends the call of an earlier request. Returns its last reply, or none if it had already ended.
pub fn Calls.cancel(edit self, id: Int) -> Reply? {
  require id < @latest_id
  claim @has_ended(id)
  claim (result is none) == (old self).has_ended(id)
  claim if result is some(reply) { reply.id == id and reply.body is :canceled }
  claim every call in old @waiting { call.id == id or @waiting.has(call) }
  claim every call in @waiting { (old @waiting).has(call) }
  claim @latest_id == old @latest_id and identical(@view, old @view)

  index = try @waiting.find_where(call => call.id == id)
  _ = @waiting.remove(index)
  _ = @ranks.remove(index)
  Reply { id, body: :canceled }
}

// Moves the view, and returns the last reply of each draw that it has scrolled past.
pub fn Calls.scroll(edit self, take view: View) -> List<Reply> {
  // **A view drops just the draws that it has scrolled past,** and each gets its `dropped`.
  claim result == (old self).drops_for(old view) and @waiting == (old self).kept_by(old view)
  claim @view == old view

  // That rule shares `is_scrolled_past` with the code, so these say without it what's never
  // dropped.
  claim if old @view is none { @waiting == old @waiting }
  claim every call in old @waiting {
    if call.is_visible_draw(@view) or call.work is :hunt(_) | :finish { @waiting.has(call) }
  }

  dropped = @waiting.filter_map(call => {
    if call.is_scrolled_past(@view, view) { Reply { id: call.id, body: :dropped } } else { none }
  })

  @waiting.retain(call => not call.is_scrolled_past(@view, view))
  @view = view
  @ranks = @waiting.map(call => call.rank(@view))
  dropped
}

// A `dropped` for each draw that a move to this view scrolls past.
pub spec fn Calls.drops_for(self, view: View) -> [Reply] {
  @waiting
    .filter(call => call.is_scrolled_past(@view, view))
    .map(call => Reply { id: call.id, body: :dropped })
}

// All of the other calls.
pub spec fn Calls.kept_by(self, view: View) -> [Call] {
  @waiting.filter(call => not call.is_scrolled_past(@view, view))
}

pub fn Calls.step(edit self) -> Step {
  require @has_work()

  // **Calls are carried out in full,** in the order that README.md gives.
  claim (old self).gives(result, self)

  index = first_lowest(@ranks)
  (id, track) = (@waiting[index].id, copy @waiting[index].track)
  (output, rest) = advance(track.value, @waiting[index].work)
  if rest is some(work) {
    is_same_rank = work is :exact(_, _) and output is :exact(_, _)
    @waiting[index].work = work
    if not is_same_rank { @ranks[index] = @waiting[index].rank(@view) }
  } else {
    _ = @waiting.remove(index)
    _ = @ranks.remove(index)
  }

  step = Step { id, track, output }
  prove (old self).is_next(index)
  step
}

// Whether this is the queue's next step, and `after` is the queue that it leaves.
pub spec fn Calls.gives(self, step: Step, after: Calls) -> Bool {
  opaque

  after.latest_id == @latest_id
    and identical(after.view, @view)
    and any index in 0..@waiting.size { @is_next(index) and @advances(index, step, after) }
}

// Whether these are the queue's next steps, and `after` is the queue that they leave.
pub spec fn Calls.gives_all(self, steps: [Step], after: Calls) -> Bool {
  opaque

  decreases steps.size

  last = steps.last() else return identical(self, after)
  any earlier: Calls {
    @gives_all(steps[..steps.size - 1], earlier) and earlier.gives(last, after)
  }
}

// Whether some bytes are the lines of the queue's next steps, and `after` is the queue that's left.
pub spec fn Calls.sends(self, bytes: [u8], after: Calls) -> Bool {
  any steps: Steps {
    @is_drawn_as(steps, bytes, after) and steps.drawn == steps.given
  }
}

// The same, except that the lines may be of other tracks. They still have those steps' ids and
// outputs. This much holds without any trust in the other cores.
pub spec fn Calls.sends_alike(self, bytes: [u8], after: Calls) -> Bool {
  any steps: Steps { @is_drawn_as(steps, bytes, after) }
}

// `drawn` is the steps that some lines were really drawn from.
pub spec data Steps { given: List<Step>, drawn: List<Step> }

spec fn Calls.is_drawn_as(self, steps: Steps, bytes: [u8], after: Calls) -> Bool {
  @gives_all(steps.given, after)
    and bytes == lines_of(steps.drawn)
    and are_alike(steps.drawn, steps.given)
}

// Whether an id has been used, and this is its call's track if that's still waiting.
pub spec fn Calls.knows(self, id: Int, track: Frozen<Track>) -> Bool {
  id <= @latest_id and every call in @waiting { call.id != id or call.track == track }
}

// Whether each call is new, or has the track that it had in an earlier queue.
pub spec fn Calls.follows(self, earlier: Calls) -> Bool {
  earlier.latest_id <= @latest_id and every call in @waiting {
    call.id > earlier.latest_id or earlier.has_call(call.id, call.track)
  }
}

pub spec fn Calls.has_call(self, id: Int, track: Frozen<Track>) -> Bool {
  any call in @waiting { call.id == id and call.track == track }
}

// **Silence after a cancellation.** No line that's sent is that of a step for a call that had
// ended.
pub proof fn no_line_follows_the_end(first: Calls, bytes: [u8], after: Calls, id: Int) {
  require first.sends_alike(bytes, after), first.has_ended(id)
  claim any steps: Steps {
    bytes == lines_of(steps.drawn) and every step in steps.drawn { step.id != id }
  }

  prove every steps: Steps {
    if first.gives_all(steps.given, after) and are_alike(steps.drawn, steps.given) {
      every step in steps.drawn { step.id != id }
    }
  } by {
    ended_calls_are_silent(first, steps.given, after, id)
  }
}

// The most urgent call is next, and of those the oldest.
spec fn Calls.is_next(self, index: Int) -> Bool {
  require 0 <= index < @waiting.size

  every other in @waiting {
    not is_more_urgent(other, @waiting[index], @view)
      and (@waiting[index].id <= other.id or is_more_urgent(@waiting[index], other, @view))
  }
}

// Whether a step is the next of one call, which only leaves the queue with its `done`.
spec fn Calls.advances(self, index: Int, step: Step, after: Calls) -> Bool {
  require 0 <= index < @waiting.size

  call = @waiting[index]
  step.id == call.id
    and step.track == call.track
    and if step.output is :done {
      is_over(call.work, call.track.value) and after.waiting == @waiting.without(index)
    } else {
      after.waiting.get(index) is some(next)
        and carries_on(call.work, call.track.value, step.output, next.work)
        and after.waiting == @waiting.with_item_at(index, Call { ..call, work: next.work })
    }
}

simd fn first_lowest(ranks: [u8]) -> Int {
  require not ranks.is_empty()
  claim 0 <= result < ranks.size and every rank in ranks { ranks[result] <= rank }
  claim every i in 0..result { ranks[result] < ranks[i] }

  var lowest = ranks[0]
  for i, rank in ranks {
    invariant every j in 0..i { lowest <= ranks[j] }

    lowest = min(lowest, rank)
  }

  ranks.find(lowest) else panic("it's one of them")
}

fn Call.rank(self, view: View?) -> u8 { rank_of(@work, @is_visible(view)) }

// The lowest rank goes first, and the oldest call within a rank.
table rank_of(work: Work, is_visible: Bool) -> u8 {
  :finish      | _     => 0
  :rough(_)    | true  => 1
  :exact(_, _) | true  => 2
  :rough(_)    | false => 3
  :exact(_, _) | false => 4
  :hunt(_)     | true  => 5
  :hunt(_)     | false => 6
}

// A visible draw goes before any other work, and otherwise rough goes before exact.
spec fn goes_before(a: Call, b: Call, view: View?) -> Bool {
  if a.is_visible_draw(view) != b.is_visible_draw(view) {
    a.is_visible_draw(view) and b.work is not :finish
  } else {
    a.work is :rough(_) and b.work is :exact(_, _)
  }
}

// A last reply goes first, then draws and then hunts. Within those, what's visible goes before
// what's hidden, and then rough before exact.
spec fn is_more_urgent(a: Call, b: Call, view: View?) -> Bool {
  match (a.work, b.work) {
    (_, :finish) => false
    (:finish, _) => true
    (:hunt(first), :hunt(second)) => view is some(screen)
      and screen.shows(a.track_name, first.span)
      and not screen.shows(b.track_name, second.span)
    (_, :hunt(_)) => true
    (:hunt(_), _) => false
    else => goes_before(a, b, view)
  }
}

// Whether some work has just its `done` left to send.
spec fn is_over(work: Work, track: Track) -> Bool {
  match work {
    :rough(_) | :exact(_, _) => false
    :hunt(hunt) => hunt.finds(track, none)
    :finish => true
  }
}

// Whether `output` is the next reply of some work, and `rest` is all the work that follows it.
spec fn carries_on(work: Work, track: Track, output: Output, rest: Work) -> Bool {
  match work {
    :rough(picture) => output == :rough(picture) and rest == :exact(picture, 0)
    :exact(picture, first) => output == :exact(picture, first)
      and if first + 512 < picture.columns {
        rest is :exact(same, next) and same == picture and next == first + 512
      } else {
        rest is :finish
      }
    :hunt(hunt) => output is :overload(found)
      and hunt.finds(track, found)
      and if found.span.to < hunt.span.to {
        rest == :hunt(Hunt { ..hunt, span: Span { from: found.span.to, to: hunt.span.to } })
      } else {
        rest is :finish
      }
    :finish => false
  }
}

// Does one step, and returns its output and the work that's left.
fn advance(track: Track, work: Work) -> (Output, Work?) {
  claim match result.1 {
    some(rest) => carries_on(work, track, result.0, rest)
    none => result.0 is :done and is_over(work, track)
  }

  match work {
    :rough(picture) => (:rough(picture), :exact(picture, 0))
    :exact(picture, first) => {
      end = end_column(picture, first)
      rest: Work = if end < picture.columns { :exact(picture, end) } else { :finish }
      (:exact(picture, first), rest)
    }
    :hunt(hunt) => {
      found = hunt.first_overload(track) else return (:done, none)
      (:overload(found), if hunt.after(found) is some(rest) { :hunt(rest) } else { :finish })
    }
    :finish => (:done, none)
  }
}
