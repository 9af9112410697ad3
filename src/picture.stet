// Which samples are under each column of the screen, and the outline that they make.
import ./clip { Span }
import ./extent { Outline }
import ./track { Track }

pub const max_columns = 65_536
pub const rough_width = 16  // The number of columns that share one extent in a rough outline.

pub type Columns = Int where 1 <= it <= max_columns

// A stretch of a track, spread over some columns.
pub data Picture { span: Span, columns: Columns }

pub fn Picture.column_start(self, column: Int) -> Int {
  require 0 <= column <= @columns

  @span.from + column * (@span.to - @span.from) / @columns
}

// A column ends where the next one starts. If there are more columns than samples, that may leave
// it none, and it then shows the sample that it starts in.
pub fn Picture.column_end(self, column: Int) -> Int {
  require 0 <= column < @columns
  claim @span.from <= @column_start(column) < result <= @span.to

  max(@column_start(column + 1), @column_start(column) + 1)
}

// Returns the final outline of the columns from `first` up to `end`.
pub fn Picture.exact(self, track: Track, first: Int, end: Int) -> Outline {
  require 0 <= first <= end <= @columns

  // **Exact columns.** Each has the lowest and the highest edited sample under it.
  tested claim result.size() == end - first
  tested claim every i in 0..end - first {
    track.has_extent(result.at(i), @column_start(first + i), @column_end(first + i))
  }

  if first == end { return Outline.empty(0) }
  starts = @column_starts(first, 1, end - first + 1)
  if not @repeats_samples() { return track.outline(starts) }

  // Each column has one sample, so measure those and share them out.
  from = starts[0]
  samples = track.outline(List.filled_by(starts[end - first - 1] - from + 2, i => from + i))
  var numbers = List.filled(2 * (end - first), 0)
  for i, start in starts[..end - first] {
    numbers.chunk(i, 2).copy_from(samples.numbers.chunk(start - from, 2))
  }

  Outline { numbers }
}

fn Picture.repeats_samples(self) -> Bool { @span.to - @span.from < @columns }

// Returns where `count` columns start, from `first` on and `step` apart. Each lane carries its
// remainder forward, so there's no division for a column.
simd fn Picture.column_starts(self, first: Int, step: Int, count: Size) -> List<Int> {
  require 0 <= first, 1 <= step <= rough_width, count >= 1, first + (count - 1) * step <= @columns
  tested claim result == List.filled_by(count, i => @column_start(first + i * step))

  (size, columns) = (@span.to - @span.from, @columns)
  var starts = [0; 8], remainders = [0; 8]
  for k in 0..8 {
    share = (first + k * step) * size
    (starts[k], remainders[k]) = (@span.from + share / columns, share % columns)
  }

  // Nothing here comes near to wrapping, since a position has 40 bits.
  (stride, spare) = (8 * step * size / columns, 8 * step * size % columns)
  var all = List<Int>()
  all.reserve(count + 16)
  all.grow_by(count.round_up(8), 0)
  for at in 0..all.size / 8 {
    edit part = all.chunk(at, 8)
    for k in 0..8 { part[k] = starts[k] }
    for k in 0..8 { remainders[k] = remainders[k] +% spare }
    for k in 0..8 {
      starts[k] = starts[k] +% stride +% if remainders[k] >= columns { 1 } else { 0 }
    }

    for k in 0..8 {
      remainders[k] = remainders[k] -% if remainders[k] >= columns { columns } else { 0 }
    }
  }

  all.truncate(count)
  all
}

// Returns an outline with one extent for each `rough_width` columns, so it takes a fraction of the
// work and the bytes.
pub fn Picture.rough(self, track: Track) -> Outline {
  // **Rough outlines hide nothing.** Each extent covers every sample under its columns.
  tested claim result.size() == @columns.ceil_div(rough_width)
  tested claim every column in 0..@columns {
    every position in @column_start(column)..@column_end(column) {
      result.at(column / rough_width).low
        <= track.sample_at(position)
        <= result.at(column / rough_width).high
    }
  }

  if @repeats_samples() { return @rough_with_repeats(track) }
  var edges = @column_starts(0, rough_width, @columns.ceil_div(rough_width))
  edges.push(@span.to)
  track.outline(edges)
}

// A group's last sample may be in the groups after it too, so it's measured by itself.
fn Picture.rough_with_repeats(self, track: Track) -> Outline {
  starts = @column_starts(0, rough_width, @columns.ceil_div(rough_width))
  var lasts = if @columns >= rough_width {
    @column_starts(rough_width - 1, rough_width, @columns / rough_width)
  } else {
    List<Int>()
  }

  lasts.grow_to(starts.size, @span.to - 1)

  // A group has its first part and its last sample, and at most one part between those.
  var edges = List<Int>(), parts = List<(Int, Int)>()
  edges.push(@span.from)
  for i, start in starts {
    first = edges.size - if edges[edges.size - 1] == start { 1 } else { 2 }
    for edge in [lasts[i], lasts[i] + 1] {
      if edge > edges[edges.size - 1] { edges.push(edge) }
    }

    parts.push((first, edges.size - 2))
  }

  measured = track.outline(edges)
  var outline = Outline.empty(parts.size)
  for group, (first, last) in parts {
    for part in first..=last { outline.widen(group, measured.at(part)) }
  }

  outline
}

spec fn Picture.column_of(self, position: Int) -> Int {
  ((position - @span.from + 1) * @columns - 1) / (@span.to - @span.from)
}

// **No click is lost.** At any zoom, each sample in the stretch is under some column.
pub proof fn no_sample_falls_between_columns(picture: Picture, position: Int) {
  require picture.span.from <= position < picture.span.to

  spec column = picture.column_of(position)
  claim 0 <= column < picture.columns
  claim picture.column_start(column) <= position < picture.column_end(column)
}
