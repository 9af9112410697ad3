import ./clip { Span }
import ./fade { Fade, Length, max_length }
import ./model

fn steady(from: Int, to: Int, fade_in: Length, fade_out: Length) -> Clip {
  edits = Edits {
    span: Span { from, to },
    kept: Span { from: 0, to: 1 },
    direction: :forward,
    gain: 1,
    fade_in: Fade { length: fade_in, shape: :linear },
    fade_out: Fade { length: fade_out, shape: :power },
  }

  Clip { source: 0, edits }
}

fn mix_of(clips: [Clip]) -> Mix { Mix([model.source_of([7])], clips) }

test "clips may cross within their fades, in any order" {
  other = each(steady(17, 30, 3, 0), steady(19, 21, 2, 0), steady(0, 12, 0, 9), steady(9, 11, 0, 1))
  expect mix_of([other, steady(10, 20, 2, 3)]).clips.size == 2
  expect mix_of([steady(10, 20, 2, 3), other]).clips.size == 2
}

test "any other overlap is refused" {
  other = each(
    steady(16, 30, 4, 0),  // It starts before the fade-out.
    steady(17, 30, 2, 0),  // Its fade-in ends too soon.
    steady(17, 20, 3, 0),  // They end together.
    steady(17, 19, 2, 0),  // It's inside.
    steady(10, 12, 0, 2),  // They start together.
    steady(17, 21, 0, 4),  // It's fading the wrong way.
  )
  expect mix_of([other, steady(10, 20, 2, 3)]) fails :clips_overlap
  expect mix_of([steady(10, 20, 2, 3), other]) fails :clips_overlap
}

test "three clips can't share a position" {
  expect mix_of([
    steady(0, 9, 0, 9),
    steady(2, 12, 7, 3),
    steady(8, 20, 12, 0),
  ]) fails :clips_overlap
}

test "both fades of a crossfade count toward the limit, which is checked last" {
  most =
    List.filled_by(8, n => steady(n * max_length, (n + 2) * max_length, max_length, max_length))
  expect mix_of(most).clips.size == 8
  expect mix_of(most + [steady(1 << 30, 1 << 31, 0, 1)]) fails :fades_too_long
  expect mix_of(most + [steady(5, 6, 0, 1)]) fails :clips_overlap
}
