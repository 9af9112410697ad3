// Has the crew draw the batches that a connection will send next, if no request changes its plans.
//
// The connection's own queue still decides every reply. A batch that was drawn early is only used
// if it has just the steps that the queue then gives, so a forecast can't change what's sent.
import ./calls { Calls, one_more_step, steps_are_sent }
import ./crew { Crew, Ticket }
import ./lines { Drawing, Lines }
import ./step { Step, write_all }

// A batch is about 60 KB of replies, which is small enough for a new request to be heard soon.
const batch_work = 4096
const batches_per_core = 3

// `drawing` is set if this connection drew the batch itself, while it waited for an earlier one.
unique type Batch { steps: List<Step>, ticket: Ticket, drawing: Frozen<Drawing>? = none }

pub unique type Forecast {
  batches: Deque<Batch> = Deque(),
  calls: Calls = Calls(),  // The queue as it will be after those batches.
}

pub fn Forecast.new() -> Forecast { Forecast {} }

// Takes the next batch of draws from the queue, and returns its lines.
pub fn Forecast.draw_batch(edit self, edit calls: Calls) -> Lines {
  // **A forecast can't change what's sent,** whatever it holds, and whatever the crew answers.
  claim (old calls).sends(result.bytes(), calls)

  steps = next_batch(edit calls)
  proof steps_are_sent(old calls, steps, calls)
  if @batches.pop_front() is some(batch) and are_same(batch.steps, steps) {
    @extend()
    drawn = batch.drawing else @await(batch.ticket)
    if drawn is some(drawing) and are_same(drawing.steps, steps) { return :shared(drawing) }
  } else {
    @batches.clear()
    @calls = if calls.is_drawing_next() and Crew.helpers() > 0 { calls } else { Calls() }
    @extend()
  }

  :own(write_all(steps))
}

fn Forecast.extend(edit self) {
  depth = batches_per_core * (Crew.helpers() + 1)
  while @batches.size < depth and @calls.is_drawing_next() {
    steps = next_batch(edit @calls)
    @batches.push_back(Batch { ticket: Crew.post(steps), steps })
  }
}

// Returns the lines that a helper drew, or none if the caller has to draw them.
fn Forecast.await(edit self, ticket: Ticket) -> Frozen<Drawing>? {
  if Crew.claim_job(ticket.number) { return none }
  for i in 0..@batches.size {
    if Crew.has_ended(ticket.number) { break }
    edit later = @batches[i]
    if Crew.claim_job(later.ticket.number) { later.drawing = Frozen.of(Drawing(later.steps)) }
  }

  crew.await_job(ticket)
  Crew.collect(ticket.number)
}

fn next_batch(edit calls: Calls) -> List<Step> {
  claim (old calls).gives_all(result, calls)

  var steps = List<Step>(), work = 0
  while calls.is_drawing_next() and work < batch_work {
    invariant (old calls).gives_all(steps, calls)

    spec earlier = calls
    step = calls.step()
    proof one_more_step(old calls, steps, earlier, step, calls)
    work += step.work()
    steps.push(step)
  }

  steps
}

// Tracks are compared last. A call keeps one Frozen, and comparing that with itself takes no time.
fn are_same(a: [Step], b: [Step]) -> Bool {
  claim result == (a == b)

  if a.size != b.size { return false }
  for i, step in a {
    if step.id != b[i].id or step.output != b[i].output or step.track != b[i].track { return false }
  }

  true
}
