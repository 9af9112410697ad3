import ./fixtures { silent_track }
import ./step { Step }

with Crew = Board()

// Does what a helper would, and returns the number of blank pages that it made.
fn make_blanks() -> Int {
  var count = 0
  while Crew.next() is some(:make_blank(upload, size)) {
    Crew.add_blank(upload, blank_page(size))
    count += 1
  }

  count
}

test "no blank page is made for one that an upload had to get for itself, or after it has ended" {
  Crew.count_helper()
  Crew.order_blanks(1, 100, 6)
  for _ in 0..4 { expect Crew.take_blank(1).is_empty() }
  expect make_blanks() == 2
  expect Crew.take_blank(1).is_empty()

  Crew.order_blanks(1, 100, 6)
  Crew.cancel_blanks(1)
  expect make_blanks() == 0
}

type Action = post | begin | finish(u8) | give_up(u8) | claim_job(u8) | withdraw(u8)
type Progress = posted | begun | drawn | given_up | gone

// The proofs of what's sent suppose this. Each job's step has its own id, by which it's told apart.
test "a ticket only ever collects the drawing of its own plan" (actions: List<Action>) {
  track = silent_track()
  var tickets = List<Ticket>(), model = List<Progress>(), in_hand = List<(Int, Plan)>()
  for action in [Action.post, :post, :post, :begin, :begin, :finish(1)] + actions {
    match action {
      :post => {
        tickets.push(Crew.post(Plan([Step { id: model.size, track, output: :done }])))
        model.push(:posted)
      }
      :begin => if model.find(:posted) is some(job) {
        :draw(number, plan) = (Crew.next() else :stop) else panic("a job was lost")
        expect plan.steps[0].id == job
        in_hand.push((number, plan))
        model[job] = :begun
      }
      :finish(n) | :give_up(n) => if not in_hand.is_empty() {
        (number, plan) = in_hand.remove(Int(n) % in_hand.size)
        Crew.finish(number, if action is :finish(_) { plan.draw() } else { none })
        edit progress = model[plan.steps[0].id]
        if progress is :begun {
          progress = if action is :finish(_) { :drawn } else { :given_up }
        }
      }
      :claim_job(n) => {
        job = Int(n) % model.size
        is_free = model[job] is :posted | :given_up
        expect Crew.claim_job(tickets[job].number) == is_free
        if is_free { model[job] = :gone }
      }
      :withdraw(n) => {
        Crew.withdraw(tickets[Int(n) % model.size].number)
        model[Int(n) % model.size] = :gone
      }
    }

    for job, ticket in tickets {
      expect Crew.has_ended(ticket.number) == (model[job] is not :begun)
      expect Crew.collect(ticket.number).map(drawing => drawing.steps[0].id)
        == if model[job] is :drawn { job } else { none }
    }
  }
}
