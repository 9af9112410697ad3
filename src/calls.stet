// One connection's unfinished calls. They're worked on a step at a time, most urgent first, and
// each step makes one reply.
import ./picture { Picture }
import ./refusal { Refusal }
import ./reply { Body, Reply }
import ./track { Track }

const max_calls = 4096
const columns_per_step = 512

// What a call has to do next.
pub type Work = rough(Picture) | exact(picture: Picture, first_column: Size) | finish

pub data Call { id: Int, track: Frozen<Track>, work: Work }

// Ids only go up, so a late reply can't be taken for the answer to a newer request.
pub type Calls { pub readonly waiting: List<Call> = [], pub readonly latest_id: Int = 0 }
  claim every j, call in @waiting {
    call.id <= @latest_id and every i in 0..j { @waiting[i].id < call.id }
  }

  // **An ended call stays ended.**
  claim every method {
    every id: Int {
      if (old self).has_ended(id) { @has_ended(id) }
    }
  }

pub spec fn Calls.has_ended(self, id: Int) -> Bool {
  id < @latest_id and every call in @waiting { call.id != id }
}

pub fn Calls.new() -> Calls { Calls {} }

pub fn Calls.has_work(self) -> Bool { not @waiting.is_empty() }

// Takes note of a request's id. Returns false if it isn't higher than all before it.
pub fn Calls.admit(edit self, id: Int) -> Bool {
  if id <= @latest_id { return false }
  @latest_id = id
  true
}

// Makes a call of the request that was admitted last.
pub fn Calls.start(edit self, take track: Frozen<Track>, work: Work) fails Refusal {
  require @waiting.is_empty() or @waiting[@waiting.size - 1].id < @latest_id

  if @waiting.size >= max_calls { fail :too_many_calls }
  @waiting.push(Call { id: @latest_id, track, work })
}

// Ends the call of an earlier request. Returns its last reply, or none if it had already ended.
pub fn Calls.cancel(edit self, id: Int) -> Reply? {
  require id < @latest_id
  claim @has_ended(id)
  claim (result is none) == (old self).has_ended(id)
  claim if result is some(reply) { reply.id == id }
  claim every call in old @waiting { call.id == id or @waiting.has(call) }

  index = try @waiting.find_where(call => call.id == id)
  _ = @waiting.remove(index)
  Reply { id, body: :canceled }
}

pub fn Calls.step(edit self) -> Reply {
  require @has_work()

  // **Silence after a cancellation.** No step is for a call that has ended.
  claim not (old self).has_ended(result.id)

  index = @waiting.find_min_by(call => rank(call.work)) else panic("there's a call")
  id = @waiting[index].id
  (body, rest) = advance(@waiting[index].track.value, @waiting[index].work)
  if rest is some(work) { @waiting[index].work = work } else { _ = @waiting.remove(index) }
  Reply { id, body }
}

// The lowest rank goes first, and the oldest call within a rank.
table rank(work: Work) -> Int {
  :finish      => 0
  :rough(_)    => 1
  :exact(_, _) => 2
}

// Does one step, and returns its reply and the work that's left.
fn advance(track: Track, work: Work) -> (Body, Work?) {
  match work {
    :rough(picture) => (:rough(picture.rough(track)), :exact(picture, 0))
    :exact(picture, first) => {
      end = min(first + columns_per_step, picture.columns)
      rest: Work = if end < picture.columns { :exact(picture, end) } else { :finish }
      (:exact(first, picture.exact(track, first, end)), rest)
    }
    :finish => (:done, none)
  }
}
