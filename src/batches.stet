// Turns a queue's next steps into the lines of one write. Requests are heard between batches.
import ./calls { Calls, sending_keeps_calls, steps_are_sent }
import ./forecast { Forecast, crew_keeps_tracks }
import ./lines { Lines }
import ./step { Step, lines_of }

// A batch of overloads ends at either of these, so that new requests and other clients get a turn.
const batch_bytes = 64 << 10
const batch_time = 1ms

pub fn take_next(edit calls: Calls, edit forecast: Forecast) -> Lines {
  proved require forecast.is_for(calls)
  claim forecast.is_for(calls) and calls.follows(old calls)
  claim (old calls).sends_alike(result.bytes(), calls)
  claim if crew_keeps_tracks(old calls) { (old calls).sends(result.bytes(), calls) }

  lines = if calls.is_drawing_next() {
    forecast.draw_batch(edit calls)
  } else {
    hunt_batch(edit calls)
  }

  proof sending_keeps_calls(old calls, lines.bytes(), calls)

  // A forecast only follows draws. It would keep the tracks of any hunts in memory after they end.
  if not calls.is_drawing_next() { forecast.release_tracks() }
  lines
}

fn hunt_batch(edit calls: Calls) -> Lines {
  claim (old calls).sends_alike(result.bytes(), calls)
  claim (old calls).sends(result.bytes(), calls)

  var out = List<u8>()
  spec var steps = List<Step>()
  start = Clock.monotonic()
  while calls.has_work() and out.size < batch_bytes and Clock.monotonic() - start < batch_time {
    invariant (old calls).gives_all(steps, calls) and out == lines_of(steps)

    step = calls.step()
    step.reply().write(edit out)
    spec steps = steps + [step]
  }

  proof steps_are_sent(old calls, steps, steps, calls)
  :own(out)
}
