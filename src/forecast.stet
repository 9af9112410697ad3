// Has the crew draw the batches that a connection will send next, if no request changes its plans.
//
// The connection's own queue still decides every reply. A batch that was drawn early is only used
// if it has just the steps that the queue then gives, so a forecast can't change what's sent.
import ./calls { Calls, steps_are_sent, steps_have_their_tracks }
import ./crew { Crew, Ticket }
import ./lines { Drawing, Lines, Plan }
import ./memory
import ./step { Step, are_alike, write_all }

// A batch is about 60 KB of replies, or less where it crosses many clips. No request is heard while
// one is drawn, so it has to be short.
const batch_work = 4096
const batches_per_core = 3

// A wider picture's rough outline is longer than any other line. It only ever begins a batch, which
// would otherwise be twice the memory that a connection holds for it.
const wide_columns = 8192

// `drawing` is set if this connection drew the batch itself, while it waited for an earlier one.
unique type Batch { plan: Plan, ticket: Ticket, drawing: Frozen<Drawing>? = none }
  claim if @drawing is some(drawing) { drawing.steps == @plan.steps }

pub unique type Forecast {
  batches: Deque<Batch> = Deque(),
  calls: Calls = Calls(),  // The queue as it will be after those batches.
}

// Whether each id in the forecast has the track that it has in the queue.
pub spec fn Forecast.is_for(self, calls: Calls) -> Bool {
  (every batch in @batches {
    every step in batch.plan.steps { calls.knows(step.id, step.track) }
  }) and every call in @calls.waiting { calls.knows(call.id, call.track) }
}

// Whether every id in the forecast is lower than this one.
pub spec fn Forecast.predates(self, id: Int) -> Bool {
  (every batch in @batches {
    every step in batch.plan.steps { step.id < id }
  }) and every call in @calls.waiting { call.id < id }
}

// All that the proofs take on trust from the crew: it doesn't hand back a drawing of other tracks,
// such as another connection's. Ids and outputs are checked.
pub spec fn crew_keeps_tracks(calls: Calls) -> Bool {
  every Crew.collect(_) returned found {
    if found is some(drawing) {
      every step in drawing.steps { calls.knows(step.id, step.track) }
    }
  }
}

pub fn Forecast.new() -> Forecast {
  claim result.batches.is_empty() and result.calls.waiting.is_empty()

  Forecast {}
}

// Abandons the forecast. Its copy of the queue keeps each call's track in memory, so this is needed
// whenever a call ends other than in `draw_batch`.
pub fn Forecast.release_tracks(edit self) { self = Forecast() }

// Takes the next batch of draws from the queue, and returns its lines.
pub fn Forecast.draw_batch(edit self, edit calls: Calls) -> Lines {
  proved require @is_for(calls)
  claim @is_for(calls)

  // **A forecast doesn't change what's sent,** whatever requests came after it was made.
  claim (old calls).sends_alike(result.bytes(), calls)
  claim if crew_keeps_tracks(old calls) { (old calls).sends(result.bytes(), calls) }

  steps = next_batch(edit calls)
  proof steps_have_their_tracks(old calls, steps, calls)
  if @batches.pop_front() is some(batch) and are_same(batch.plan.steps, steps) {
    @extend(proof_only(calls))
    drawn = batch.drawing else @await(batch.ticket, proof_only(calls))
    if drawn is some(drawing) and are_same(drawing.steps, steps) { return :shared(drawing.bytes) }
  } else {
    @batches.clear()
    is_worth_it = calls.is_drawing_next() and Crew.helpers() > 0 and memory.has_plenty()
    @calls = if is_worth_it { calls } else { Calls() }
    @extend(proof_only(calls))
  }

  proof steps_are_sent(old calls, steps, steps, calls)
  :own(write_all(steps))
}

fn Forecast.extend(edit self, calls: ProofOnly<Calls>) {
  proved require @is_for(calls)
  claim @is_for(calls)

  depth = batches_per_core * (Crew.helpers() + 1)
  while @batches.size < depth and @calls.is_drawing_next() {
    spec earlier = @calls
    steps = next_batch(edit @calls)
    proof steps_have_their_tracks(earlier, steps, @calls)
    plan = Plan(steps)
    @batches.push_back(Batch { ticket: Crew.post(plan), plan })
  }
}

// Returns the lines that a helper drew, or none if the caller has to draw them.
fn Forecast.await(edit self, ticket: Ticket, calls: ProofOnly<Calls>) -> Frozen<Drawing>? {
  proved require @is_for(calls)
  claim @is_for(calls)
  claim if result is not none {
    any Crew.collect(_) returned found { found == result }
  }

  if Crew.claim_job(ticket.number) { return none }
  for i in 0..@batches.size {
    if Crew.has_ended(ticket.number) or not memory.has_plenty() { break }
    edit later = @batches[i]
    if Crew.claim_job(later.ticket.number) { later.drawing = later.plan.draw() }
  }

  crew.await_job(ticket)
  Crew.collect(ticket.number)
}

fn next_batch(edit calls: Calls) -> List<Step> {
  claim (old calls).gives_all(result, calls)

  var steps = List<Step>(), work = 0
  while calls.is_drawing_next() and work < batch_work {
    if not steps.is_empty() and calls.is_rough_next(wide_columns) { break }
    step = calls.step()
    work += step.work()
    steps.push(step)
  }

  steps
}

// A call keeps one track, so there's no need to compare those.
fn are_same(a: [Step], b: [Step]) -> Bool {
  claim result == are_alike(a, b)

  if a.size != b.size { return false }
  for i, step in a {
    if step.id != b[i].id or step.output != b[i].output { return false }
  }

  true
}
