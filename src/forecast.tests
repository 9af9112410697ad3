import random
import tasks
import ./clip { Span }
import ./crew { Board }
import ./fixtures { clip_at, silent_track, start_draw, track_of }
import ./model
import ./track { Track }
import ./view { View }

with Crew = Board()

// Starts a draw, cancels one or moves the view.
fn make_request(edit rng: random.Rng, edit calls: Calls, track: Frozen<Track>) {
  (name, from) = ("track-{rng.below(2)}", rng.below(20))
  span = Span { from, to: from + 1 + rng.below(20) }
  match rng.below(6) {
    0 => {
      expect calls.admit(calls.latest_id + 1)
      _ = calls.cancel(rng.below(calls.latest_id))
    }
    1 => {
      expect calls.admit(calls.latest_id + 1)
      _ = calls.scroll(View { span, tracks: Set.of([name]) })
    }
    else => start_draw(edit calls, track, span, 1 + rng.below(9), name)
  }
}

// Makes requests between batches, and checks each batch against one that's drawn with no forecast.
fn play_client(seed: Int, track: Frozen<Track>) {
  var rng = random.new(seed), calls = Calls(), forecast = Forecast()
  for _ in 0..60 { make_request(edit rng, edit calls, track) }
  var requests_left = 3
  while calls.has_work() {
    var plain = copy calls
    expected = write_all(next_batch(edit plain))
    expect forecast.draw_batch(edit calls).bytes() == expected
    expect calls.waiting.size == plain.waiting.size
    if requests_left > 0 and rng.below(2) == 0 {
      requests_left -= 1
      make_request(edit rng, edit calls, track)
    }

    _ = tasks.yield_now()
  }
}

test "clients that share the helpers get their own replies, in order, as their plans change" {
  helpers = each(0, 1, 2)
  for _ in 0..helpers { Crew.count_helper() }
  tracks = List.filled_by(2, n => {
    var rng = random.new(n + 1)
    Frozen.of(model.example(edit rng).track)
  })

  seed = each(10, 20)
  _ = tasks.all(
    () => {
      tasks.each_index(2, n => play_client(seed + n, tracks[n]))
      Crew.close()
    },
    () => tasks.each_index(helpers, _ => crew.help()),
  )
}

test "a batch that a helper has begun is waited for, and drawn here if the helper gives up" {
  gives_up = each(false, true)
  Crew.count_helper()
  _ = tasks.all(
    () => {
      play_client(1, silent_track())
      Crew.close()
    },
    () => crew.work_through_jobs(plan => {
      _ = tasks.sleep(5ms)
      if gives_up { none } else { plan.draw() }
    }),
  )
}

test "lines that a helper drew for other steps aren't sent" {
  Crew.count_helper()
  var jobs = 0
  _ = tasks.all(
    () => crew.work_through_jobs(plan => {
      jobs += 1
      Plan(plan.steps.map(step => Step { ..step, id: step.id + 1 })).draw()
    }),
    () => {
      play_client(1, silent_track())
      Crew.close()
    },
  )
  expect jobs > 0
}

// Only the tracks tell these clients' steps apart.
test "clients that make the same requests of different tracks each get their own lines" {
  helpers = each(1, 2)
  for _ in 0..helpers { Crew.count_helper() }
  tracks = List.filled_by(3, n => track_of([i32(n)], [clip_at(0, 40)]))
  _ = tasks.all(
    () => {
      tasks.each_index(3, n => play_client(10, tracks[n]))
      Crew.close()
    },
    () => tasks.each_index(helpers, _ => crew.help()),
  )
}

// Each clip plays one sample, and the next starts where it ends.
fn track_of_clips(count: Size) -> Frozen<Track> {
  track_of([1, 2], List.filled_by(count, at => clip_at(at, at + 1, kept: Span { from: 0, to: 2 })))
}

test "requests are heard after each outline of a track that has very many clips" {
  track = track_of_clips(20_000)
  var calls = Calls()
  for _ in 0..16 {
    start_draw(edit calls, track, Span { from: 0, to: 20_000 }, columns: 100)
  }

  expect next_batch(edit calls).size == 1
}

// The columns that a step writes, and the clips that it has to visit, counted one by one.
fn columns_and_clips(step: Step) -> (Int, Int) {
  (picture, first, end, columns) = match step.output {
    :rough(picture) => (picture, 0, Int(picture.columns), picture.columns.ceil_div(16))
    :exact(picture, first) => {
      columns = min(512, picture.columns - first)
      (picture, Int(first), first + columns, columns)
    }
    :overload(_) | :done => return (0, 0)
  }

  (from, to) = (picture.column_start(first), picture.column_end(end - 1))
  (
    columns,
    step.track.mix.clips.count(clip => from < clip.edits.span.to and clip.edits.span.from < to),
  )
}

test "a batch ends once it has 4,096 columns or has crossed 4,096 clips" {
  var rng = random.new(each(0..8)), calls = Calls()
  tracks = [10, 1500, 6000].map(count => track_of_clips(count))
  for _ in 0..20 {
    from = rng.below(1 << rng.below(13))
    span = Span { from, to: from + 1 + rng.below(8000) }
    start_draw(edit calls, tracks[rng.below(3)], span, columns: 1 + rng.below(1 << rng.below(14)))
  }

  while calls.has_work() {
    steps = next_batch(edit calls)
    expect not steps.is_empty()
    costs = steps[..steps.size - 1].map(step => columns_and_clips(step))
    expect costs.sum(((columns, _)) => columns) < 4096
    expect costs.sum(((_, clips)) => clips) < 4096
  }
}

test "a batch has at most 4,608 columns, however wide its pictures are" (widths: List<u16>) {
  track = track_of_clips(1)
  var calls = Calls()
  for width in [u16(64_000), 65_535] + widths.first_items(20) {
    start_draw(edit calls, track, columns: 1 + Int(width))
  }

  while calls.has_work() {
    expect next_batch(edit calls).sum(step => columns_and_clips(step).0) <= 4608
  }
}
