import ./fade { Fade, Length, max_length }
import ./fixtures { clip_at, mix_of }

fn fading(from: Int, to: Int, in_length: Length, out_length: Length) -> Clip {
  fade_in = Fade { length: in_length, shape: :linear }
  fade_out = Fade { length: out_length, shape: :power }
  clip_at(from, to, fade_in: fade_in, fade_out: fade_out)
}

test "clips without fades may not overlap" {
  other = each(clip_at(0, 6), clip_at(5, 9), clip_at(6, 7), clip_at(8, 20), clip_at(0, 20))
  expect mix_of([7], [clip_at(5, 9), clip_at(30, 31), other]) fails :clips_overlap
}

test "clips may cross within their fades, in any order" {
  other = each(fading(17, 30, 3, 0), fading(19, 21, 2, 0), fading(0, 12, 0, 9), fading(9, 11, 0, 1))
  expect mix_of([7], [other, fading(10, 20, 2, 3)]).clips.size == 2
  expect mix_of([7], [fading(10, 20, 2, 3), other]).clips.size == 2
}

test "any other overlap is refused" {
  other = each(
    fading(16, 30, 4, 0),  // It starts before the fade-out.
    fading(17, 30, 2, 0),  // Its fade-in ends too soon.
    fading(17, 20, 3, 0),  // They end together.
    fading(17, 19, 2, 0),  // It's inside.
    fading(10, 12, 0, 2),  // They start together.
    fading(17, 21, 0, 4),  // It's fading the wrong way.
  )
  expect mix_of([7], [other, fading(10, 20, 2, 3)]) fails :clips_overlap
  expect mix_of([7], [fading(10, 20, 2, 3), other]) fails :clips_overlap
}

test "three clips can't share a position" {
  expect mix_of(
    [7],
    [fading(0, 9, 0, 9), fading(2, 12, 7, 3), fading(8, 20, 12, 0)],
  ) fails :clips_overlap
}

test "both fades of a crossfade count toward the limit, which is checked last" {
  most =
    List.filled_by(8, n => fading(n * max_length, (n + 2) * max_length, max_length, max_length))
  expect mix_of([7], most).clips.size == 8
  expect mix_of([7], most + [fading(1 << 30, 1 << 31, 0, 1)]) fails :fades_too_long
  expect mix_of([7], most + [fading(5, 6, 0, 1)]) fails :clips_overlap
}
