// Has the crew draw the batches that a connection will send next, if no request changes its plans.
//
// The connection's own queue still decides every reply. A batch that was drawn early is only used
// if it has just the steps that the queue then gives, so a forecast can't change what's sent.
import ./calls { Calls }
import ./crew { Crew, Lines, Ticket }
import ./step { Step, write_all }

// A batch is about 60 KB of replies, which is small enough for a new request to be heard soon.
const batch_work = 4096
const batches_per_core = 3

// `lines` is set if this connection drew the batch itself, while it waited for an earlier one.
unique type Batch { steps: List<Step>, ticket: Ticket, lines: List<u8>? = none }

pub unique type Forecast {
  batches: Deque<Batch> = Deque(),
  calls: Calls = Calls(),  // The queue as it will be after those batches.
}

pub fn Forecast.new() -> Forecast { Forecast {} }

// Takes the next batch of draws from the queue, and passes its lines to `send`.
pub fn Forecast.draw_batch<E>(edit self, edit calls: Calls, send: fn([u8]) fails E) fails E {
  steps = next_batch(edit calls)
  if @batches.pop_front() is some(batch) and are_same(batch.steps, steps) {
    @extend()
    if batch.lines is some(lines) { return send(lines) }
    if @await(batch.ticket) is some(lines) { return send(lines.value) }
  } else {
    @batches.clear()
    @calls = if calls.is_drawing_next() and Crew.helpers() > 0 { calls } else { Calls() }
    @extend()
  }

  send(write_all(steps))
}

fn Forecast.extend(edit self) {
  depth = batches_per_core * (Crew.helpers() + 1)
  while @batches.size < depth and @calls.is_drawing_next() {
    steps = next_batch(edit @calls)
    @batches.push_back(Batch { ticket: Crew.post(steps), steps })
  }
}

// Returns the lines that a helper drew, or none if the caller has to draw them.
fn Forecast.await(edit self, ticket: Ticket) -> Lines? {
  if Crew.claim_job(ticket.number) { return none }
  for i in 0..@batches.size {
    if Crew.has_ended(ticket.number) { break }
    edit later = @batches[i]
    if Crew.claim_job(later.ticket.number) { later.lines = write_all(later.steps) }
  }

  crew.await_job(ticket)
  Crew.collect(ticket.number)
}

fn next_batch(edit calls: Calls) -> List<Step> {
  var steps = List<Step>(), work = 0
  while calls.is_drawing_next() and work < batch_work {
    step = calls.step()
    work += step.work()
    steps.push(step)
  }

  steps
}

// A call keeps one track, so there's no need to compare those.
fn are_same(a: [Step], b: [Step]) -> Bool {
  if a.size != b.size { return false }
  for i, step in a {
    if step.id != b[i].id or step.output != b[i].output { return false }
  }

  true
}
