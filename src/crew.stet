// The other cores, which do two jobs before the connections need them done. They draw batches of
// replies, and they get pages of memory from the system, which takes as long as filling them.
import tasks
import ./lines { Drawing, Plan }
import ./memory

const posted = tasks.Notify.new()
const ended = tasks.Notify.new()
const freed = tasks.Notify.new()

pub locked port Crew = Board {
  count_helper,
  helpers,
  post,
  claim_job,
  has_ended,
  collect,
  withdraw,
  order_blanks,
  take_blank,
  cancel_blanks,
  add_blank,
  next,
  finish,
  put_down,
  jobs_in_hand,
  close,
}

// A job that a helper gave up on is left for its connection to do.
type Stage = waiting(Plan) | begun | finished(Frozen<Drawing>) | given_up

// The blank pages for one upload.
type Supply { size: Size, to_make: Size = 0, ready: Deque<List<u8>> = Deque() }

// A panic in one of these methods would end the server, so they ignore a job that they don't know.
pub type Board {
  helper_count: u8 = 0,
  jobs: Map<Int, Stage> = Map(),
  queue: Deque<Int> = Deque(),  // It may have jobs that were since claimed or withdrawn.
  in_hand: List<Int> = [],  // A helper has these jobs' tracks, even if they were since withdrawn.
  supplies: Map<Int, Supply> = Map(),
  last_number: Int = 0,
  is_closed: Bool = false,
}

pub fn Board.new() -> Board { Board {} }

// However a connection ends, its jobs are withdrawn.
pub unique type Ticket { pub readonly number: Int } cleanup Crew.withdraw(number)

fn Board.count_helper(edit self) { @helper_count = @helper_count.saturating_add(1) }

fn Board.helpers(self) -> Size { @helper_count }

fn Board.post(edit self, take plan: Plan) -> Ticket {
  @last_number +%= 1
  @jobs[@last_number] = :waiting(plan)
  @queue.push_back(@last_number)
  posted.wake_one()
  Ticket { number: @last_number }
}

// Takes a job back, unless a helper has begun it.
fn Board.claim_job(edit self, number: Int) -> Bool {
  if @jobs.get(number) is not some(:waiting(_) | :given_up) { return false }
  @jobs.swap_remove(number)
  true
}

fn Board.has_ended(self, number: Int) -> Bool { @jobs.get(number) is not some(:begun) }

fn Board.collect(self, number: Int) -> Frozen<Drawing>? {
  if @jobs.get(number) is some(:finished(drawing)) { drawing } else { none }
}

fn Board.withdraw(edit self, number: Int) { @jobs.swap_remove(number) }

fn Board.order_blanks(edit self, upload: Int, size: Size, count: u8) {
  if @helper_count == 0 { return }
  @supplies.get_or_insert(upload, Supply { size }).to_make += count
  posted.wake_one()
}

// Returns an empty list, which has room for a page if one was ready.
fn Board.take_blank(edit self, upload: Int) -> List<u8> {
  edit supply = @supplies.get(upload) else return []
  if supply.ready.pop_front() is some(page) { return page }

  // The upload gets this page for itself, so busy helpers don't run up a debt of them.
  if supply.to_make > 0 { supply.to_make -= 1 }
  []
}

fn Board.cancel_blanks(edit self, upload: Int) { @supplies.swap_remove(upload) }

fn Board.add_blank(edit self, upload: Int, take page: List<u8>) {
  page.clear()
  if edit @supplies.get(upload) is some(supply) { supply.ready.push_back(page) }
}

type Job = draw(number: Int, plan: Plan) | make_blank(upload: Int, size: Size) | stop

fn Board.next(edit self) -> Job? {
  if @is_closed { return :stop }
  while @queue.pop_front() is some(number) {
    edit stage = @jobs.get(number) else continue
    if take replace(edit stage, :begun) is :waiting(plan) {
      @in_hand.push(number)
      return :draw(number, plan)
    }
  }

  for upload, edit supply in @supplies {
    if supply.to_make > 0 {
      supply.to_make -= 1
      return :make_blank(upload, supply.size)
    }
  }

  none
}

fn Board.finish(edit self, number: Int, take drawn: Frozen<Drawing>?) {
  edit stage = @jobs.get(number) else return
  stage = if drawn is some(drawing) { :finished(drawing) } else { :given_up }
  ended.derive(number).wake_all()
}

fn Board.put_down(edit self, number: Int) {
  @in_hand.retain(other => other != number)
  freed.wake_all()
}

fn Board.jobs_in_hand(self) -> List<Int> { @in_hand }

fn Board.close(edit self) {
  @is_closed = true
  posted.wake_all()
}

// Waits for a helper to end a job that it has begun, or for this task to be canceled.
pub fn await_job(ticket: Ticket) {
  _ = ended.derive(ticket.number).wait_until(forever, () => Crew.has_ended(ticket.number))
}

// Waits until the helpers have let go of the tracks that they're drawing now.
pub fn await_jobs_in_hand() {
  numbers = Crew.jobs_in_hand()
  _ = freed.wait_until(forever, () => not Crew.jobs_in_hand().any(number => numbers.has(number)))
}

// Does jobs until the board is closed. A panic ends only the job. Lines that are drawn early wait
// in memory, so none are if that's short.
pub fn help() {
  work_through_jobs(plan => {
    if not memory.has_plenty() { return none }
    tasks.isolated(() => plan.draw()) catch tasks.StopReport(_) { none }
  })
}

pub fn work_through_jobs(draw: fn(Plan) -> Frozen<Drawing>?) {
  while take posted.wait_for_item(() => Crew.next()) is :ok(job) {
    match take job {
      :draw(number, plan) => {
        Crew.finish(number, draw(plan))
        _ = take plan
        Crew.put_down(number)
      }
      :make_blank(upload, size) => Crew.add_blank(upload, blank_page(size))
      :stop => return
    }
  }
}

// Writing one byte makes the system provide the whole huge page around it.
fn blank_page(size: Size) -> List<u8> {
  var page = List<u8>()
  page.reserve_exact(size)
  page.push(0)
  page
}
