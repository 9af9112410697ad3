// What holds of a run of steps.
part of calls

pub proof fn steps_are_sent(first: Calls, given: [Step], drawn: [Step], after: Calls) {
  require first.gives_all(given, after), are_alike(drawn, given)
  claim first.sends_alike(lines_of(drawn), after)
  claim if every step in drawn { first.knows(step.id, step.track) } {
    first.sends(lines_of(drawn), after)
  }

  claim if drawn == given { first.sends(lines_of(drawn), after) }

  steps_have_their_tracks(first, given, after)
}

pub proof fn steps_have_their_tracks(first: Calls, steps: [Step], after: Calls) {
  require first.gives_all(steps, after)
  decreases steps.size
  claim every step in steps { first.has_call(step.id, step.track) }
  claim after.latest_id == first.latest_id
    and every call in after.waiting { first.has_call(call.id, call.track) }
  claim have_own_tracks(steps)

  if steps.last() is some(last) {
    prove every earlier: Calls {
      if first.gives_all(steps[..steps.size - 1], earlier) and earlier.gives(last, after) {
        (every step in steps { first.has_call(step.id, step.track) })
          and after.latest_id == first.latest_id
          and every call in after.waiting { first.has_call(call.id, call.track) }
      }
    } by {
      steps_have_their_tracks(first, steps[..steps.size - 1], earlier)
    }
  }
}

// However many steps follow, none is for a call that had ended.
proof fn ended_calls_are_silent(first: Calls, steps: [Step], after: Calls, id: Int) {
  require first.gives_all(steps, after), first.has_ended(id)
  decreases steps.size
  claim after.has_ended(id) and every step in steps { step.id != id }

  if steps.last() is some(last) {
    prove every earlier: Calls {
      if first.gives_all(steps[..steps.size - 1], earlier) and earlier.gives(last, after) {
        after.has_ended(id) and every step in steps { step.id != id }
      }
    } by {
      ended_calls_are_silent(first, steps[..steps.size - 1], earlier, id)
    }
  }
}

pub proof fn sending_keeps_calls(first: Calls, bytes: [u8], after: Calls) {
  require first.sends_alike(bytes, after)
  claim after.follows(first) by {
    prove every steps: Steps {
      if first.gives_all(steps.given, after) { after.follows(first) }
    } by {
      steps_have_their_tracks(first, steps.given, after)
    }
  }

  claim every id: Int {
    if first.has_ended(id) { after.has_ended(id) }
  }
}
