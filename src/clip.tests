import ./extent { Extent }
import ./fixtures { clip_at, mix_of }
import ./track { Track }

// The clip is at 100 to 108, and keeps 1, 2, 3 from between two clicks.
fn looped(direction: Direction, gain: Gain) -> Track {
  Track(mix_of([99, 1, 2, 3, -99], [clip_at(100, 108, Span { from: 1, to: 4 }, direction, gain)]))
}

fn samples_of(clip: Track) -> List<Int> {
  List.filled_by(8, i => clip.extent(100 + i, 101 + i).low)
}

test "a clip repeats what it keeps, and its last pass may be cut short" {
  expect samples_of(looped(:forward, 1)) == [1, 2, 3, 1, 2, 3, 1, 2]
  expect samples_of(looped(:reversed, 1)) == [3, 2, 1, 3, 2, 1, 3, 2]
  expect samples_of(looped(:forward, -1.5)) == [-2, -3, -5, -2, -3, -5, -2, -3]
}

test "every stretch has the extent of its samples" {
  clip = looped(each(Direction.all), each(1, -1.5, 0))
  for from in 0..8 {
    for to in from + 1..=8 {
      sorted = samples_of(clip)[from..to].sorted()
      expect clip.extent(100 + from, 100 + to)
        == Extent { low: sorted[0], high: sorted[to - from - 1] }
    }
  }
}

test "a clip can't keep more than its source has" {
  expect mix_of([1, 2], [clip_at(0, 3, kept: Span { from: 0, to: 3 })]) fails :outside_source
}
