import random
import ./fade { Fade, max_length }
import ./fixtures { clip_at, mix_of }
import ./model

test "a summary measures and searches any stretch of its slope" (seed: u32) {
  var rng = random.new(seed)
  example = model.example(edit rng, has_fades: true)
  mix = example.track.mix
  for summary in summarize_all(mix) {
    Slope { from: start, to: end, .. } = summary.slope
    expect summary.extent(mix, start, end) == model.extent_of(example.samples[start..end])
    for _ in 0..5 {
      from = start + rng.below(end - start)
      to = from + 1 + rng.below(end - from)
      samples = example.samples[from..to]
      expect summary.extent(mix, from, to) == model.extent_of(samples)

      allowed = model.extent_of(samples[..1 + rng.below(samples.size)])
      expect summary.first_outside(mix, allowed, from, to)
        == samples
          .find_where(sample => not (allowed.low <= sample <= allowed.high))
          .map(at => from + at)
    }
  }
}

// Each clip fades in and out over ten positions, and shares four with the next.
fn chain(count: Size) -> Mix {
  fade = Fade { length: 10, shape: :linear }
  clips = List.filled_by(count, n => clip_at(20 * n, 20 * n + 24, fade_in: fade, fade_out: fade))
  mix_of([1000], clips)
}

test "a crossfade is in just one slope" {
  expect slopes_of(chain(2)) == [
    Slope { clip: 0, from: 0, to: 10 },
    Slope { clip: 0, from: 14, to: 24 },
    Slope { clip: 1, from: 24, to: 30 },
    Slope { clip: 1, from: 34, to: 44 },
  ]
}

test "summaries from several jobs are kept in order" {
  mix = chain(job_work / 75)
  expect jobs_of(slopes_of(mix)).size == 2
  expect summarize_all(mix).map(summary => summary.slope) == slopes_of(mix)
}

test "the longest fade is shared out in short jobs" {
  longest = Fade { length: max_length, shape: :power }
  jobs = jobs_of(slopes_of(mix_of([1000], [clip_at(5, 5 + max_length, fade_out: longest)])))
  expect jobs.map(job => job.sum(slope => slope.to - slope.from)) == List.filled(16, job_work)
}
