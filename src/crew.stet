// The other cores, which draw batches of replies before the connections need them.
import tasks
import ./step { Step, write_all }

const posted = tasks.Notify.new()
const ended = tasks.Notify.new()

pub locked port Crew = Board {
  count_helper,
  helpers,
  post,
  claim_job,
  has_ended,
  collect,
  withdraw,
  next,
  finish,
  close,
}

pub type Lines = Frozen<List<u8>>

// A job that a helper gave up on is left for its connection to do.
type Stage = waiting(List<Step>) | begun | finished(Lines) | given_up

// A panic in one of these methods would end the server, so they ignore a job that they don't know.
pub type Board {
  helper_count: u8 = 0,
  jobs: Map<Int, Stage> = Map(),
  queue: Deque<Int> = Deque(),  // It may have jobs that were since claimed or withdrawn.
  last_number: Int = 0,
  is_closed: Bool = false,
}

pub fn Board.new() -> Board { Board {} }

// However a connection ends, its jobs are withdrawn.
pub unique type Ticket { pub readonly number: Int } cleanup Crew.withdraw(number)

fn Board.count_helper(edit self) { @helper_count = @helper_count.saturating_add(1) }

fn Board.helpers(self) -> Size { @helper_count }

fn Board.post(edit self, take steps: List<Step>) -> Ticket {
  @last_number +%= 1
  @jobs[@last_number] = :waiting(steps)
  @queue.push_back(@last_number)
  posted.wake_one()
  Ticket { number: @last_number }
}

// Takes a job back, unless a helper has begun it.
fn Board.claim_job(edit self, number: Int) -> Bool {
  if @jobs.get(number) is not some(:waiting(_) | :given_up) { return false }
  @jobs.swap_remove(number)
  true
}

fn Board.has_ended(self, number: Int) -> Bool { @jobs.get(number) is not some(:begun) }

fn Board.collect(self, number: Int) -> Lines? {
  if @jobs.get(number) is some(:finished(lines)) { lines } else { none }
}

fn Board.withdraw(edit self, number: Int) { @jobs.swap_remove(number) }

// A helper's next job, if there is one.
type Job = draw(number: Int, steps: List<Step>) | stop

fn Board.next(edit self) -> Job? {
  if @is_closed { return :stop }
  while @queue.pop_front() is some(number) {
    edit stage = @jobs.get(number) else continue
    if take replace(edit stage, :begun) is :waiting(steps) { return :draw(number, steps) }
  }

  none
}

fn Board.finish(edit self, number: Int, take lines: Lines?) {
  edit stage = @jobs.get(number) else return
  stage = if lines is some(text) { :finished(text) } else { :given_up }
  ended.derive(number).wake_all()
}

fn Board.close(edit self) {
  @is_closed = true
  posted.wake_all()
}

// Waits for a helper to end a job that it has begun, or for this task to be canceled.
pub fn await_job(ticket: Ticket) {
  _ = ended.derive(ticket.number).wait_until(forever, () => Crew.has_ended(ticket.number))
}

// Does jobs until the board is closed. A panic ends only the job.
pub fn help() {
  work_through_jobs(
    steps => tasks.isolated(() => Frozen.of(write_all(steps))) catch tasks.StopReport(_) { none }
  )
}

pub fn work_through_jobs(draw: fn([Step]) -> Lines?) {
  while posted.wait_for_item(() => Crew.next()) is :ok(:draw(number, steps)) {
    Crew.finish(number, draw(steps))
  }
}
