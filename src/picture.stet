// Which samples are under each column of the screen, and the outline that they make.
part proofs/picture

import ./clip { Span }
import ./extent { Extent, Outline }
import ./track {
  Track, are_edges, extent_has_extremes, extremes_are_samples, same_sound_has_same_extremes,
}

pub const max_columns = 65_536
pub const rough_width = 16  // The number of columns that share one extent in a rough outline.

pub type Columns = Int where 1 <= it <= max_columns

// A stretch of a track, spread over some columns.
pub data Picture { span: Span, columns: Columns }

pub fn Picture.column_start(self, column: Int) -> Int {
  require 0 <= column <= @columns
  claim result == @edge(column)

  @span.from + column * (@span.to - @span.from) / @columns
}

// A column ends where the next one starts. If there are more columns than samples, that may leave
// it none, and it then shows the sample that it starts in.
pub fn Picture.column_end(self, column: Int) -> Int {
  require 0 <= column < @columns
  claim @span.from <= @column_start(column) < result <= @span.to
  claim result
    == if @edge(column) < @edge(column + 1) { @edge(column + 1) } else { @edge(column) + 1 }

  max(@column_start(column + 1), @column_start(column) + 1)
}

// Returns the final outline of the columns from `first` up to `end`.
pub fn Picture.exact(self, track: Track, first: Int, end: Int) -> Outline {
  require 0 <= first <= end <= @columns

  // **Exact columns.** Each has the lowest and the highest edited sample under it.
  claim result.numbers.size == 2 * (end - first)
  claim every i in 0..end - first { @is_exact(track, first + i, result.at(i)) }

  if first == end { return Outline.empty(0) }
  starts = @column_starts(first, 1, end - first + 1)
  if @repeats_samples() { return @exact_with_repeats(track, first, starts) }
  track.outline(starts)
}

// Whether an extent has exactly the lowest and the highest edited sample under a column.
pub spec fn Picture.is_exact(self, track: Track, column: Int, extent: Extent) -> Bool {
  0 <= column < @columns and track.has_extent(extent, @column_start(column), @column_end(column))
}

// The lowest and the highest edited sample under each column from `first` up to `end`.
pub spec fn Picture.exact_numbers(self, track: Track, first: Int, end: Int) -> [Int] {
  opaque

  claim result.size == max(2 * (end - first), 0)
  claim every k in 0..result.size { result[k] == @column_extreme(track, first + k / 2, k % 2) }

  range_list(0, 2 * (end - first)).map(k => @column_extreme(track, first + k / 2, k % 2))
}

spec fn Picture.column_extreme(self, track: Track, column: Int, side: Int) -> Int {
  opaque

  if 0 <= column < @columns {
    track.extreme(side, @column_start(column), @column_end(column))
  } else {
    0
  }
}

// Each column has one sample, so this measures those and shares them out.
fn Picture.exact_with_repeats(self, track: Track, first: Int, starts: [Int]) -> Outline {
  proved require @repeats_samples(), starts.size >= 2, @are_starts(first, 1, starts)
  claim result.numbers.size == 2 * (starts.size - 1)
  claim every i in 0..starts.size - 1 { @is_exact(track, first + i, result.at(i)) }

  (from, count) = (starts[0], starts.size - 1)
  prove every i in 0..count {
    from <= starts[i] <= starts[count - 1] and @column_end(first + i) == starts[i] + 1
  } by {
    starts_rise(self, first + i, first + count - 1)
    starts_rise(self, first + i, first + i + 1)
  }

  edges = List.filled_by(starts[count - 1] - from + 2, i => from + i)
  samples = track.outline(edges)
  var numbers = List.filled(2 * count, 0)
  for i, start in starts[..count] {
    numbers.chunk(i, 2).copy_from(samples.numbers.chunk(start - from, 2))
  }

  Outline { numbers }
}

fn Picture.repeats_samples(self) -> Bool { @span.to - @span.from < @columns }

// Returns where `count` columns start, from `first` on and `step` apart. Each lane carries its
// remainder forward, so there's no division for a column.
simd fn Picture.column_starts(self, first: Int, step: Int, count: Size) -> List<Int> {
  require 0 <= first, 1 <= step <= rough_width, count >= 1, first + (count - 1) * step <= @columns
  claim result.size == count and @are_starts(first, step, result)

  (size, columns) = (@span.to - @span.from, @columns)
  var starts = [0; 8], remainders = [0; 8]
  for k in 0..8 {
    share = (first + k * step) * size
    (starts[k], remainders[k]) = (@span.from + share / columns, share % columns)
  }

  (stride, spare) = (8 * step * size / columns, 8 * step * size % columns)
  var all = List<Int>()
  all.reserve(count + 16)
  all.grow_by(count.round_up(8), 0)
  for at in 0..all.size / 8 {
    invariant every k in 0..8 {
      @is_divided(first + (8 * at + k) * step, starts[k], remainders[k])
    }

    invariant every i in 0..8 * at { all[i] == @edge(first + i * step) }

    edit part = all.chunk(at, 8)
    for k in 0..8 { part[k] = starts[k] }

    spec (earlier, left) = (starts, remainders)
    add_strides(edit starts, edit remainders, stride, spare, columns)
    prove every k in 0..8 {
      @is_divided(first + (8 * (at + 1) + k) * step, starts[k], remainders[k])
    } by {
      dividing_carries(
        self,
        first + (8 * at + k) * step,
        8 * step,
        earlier[k],
        left[k],
        starts[k],
        remainders[k],
      )
    }
  }

  all.truncate(count)
  all
}

// Nothing here comes near to wrapping, since a position has 40 bits.
inline fn add_strides(
  edit starts: [Int; 8],
  edit remainders: [Int; 8],
  stride: Int,
  spare: Int,
  columns: Int,
) {
  claim every k in 0..8 {
    is_carried(
      (old starts)[k],
      (old remainders)[k],
      stride,
      spare,
      columns,
      starts[k],
      remainders[k],
    )
  }

  for k in 0..8 { remainders[k] = remainders[k] +% spare }
  for k in 0..8 {
    starts[k] = starts[k] +% stride +% if remainders[k] >= columns { 1 } else { 0 }
  }

  for k in 0..8 {
    remainders[k] = remainders[k] -% if remainders[k] >= columns { columns } else { 0 }
  }
}

// Returns an outline with one extent for each `rough_width` columns, so it takes a fraction of the
// work and the bytes.
pub fn Picture.rough(self, track: Track) -> Outline {
  // **Rough outlines hide nothing,** and show nothing that isn't under their columns.
  claim result.numbers.size == 2 * @columns.ceil_div(rough_width)
  claim every group in 0..@columns.ceil_div(rough_width) {
    @is_rough(track, group, result.at(group))
  }

  if @repeats_samples() { return @rough_with_repeats(track) }
  groups = @columns.ceil_div(rough_width)
  var edges = @column_starts(0, rough_width, groups)
  proof starts_are_edges(self, 0, rough_width, edges)

  edges.push(@span.to)
  track.outline(edges)
}

// Whether an extent has exactly the lowest and the highest edited sample under a group of columns.
pub spec fn Picture.is_rough(self, track: Track, group: Int, extent: Extent) -> Bool {
  0 <= group * rough_width < @columns
    and track.has_extent(extent, @group_start(group), @group_end(group))
}

// The lowest and the highest edited sample under each group of columns.
pub spec fn Picture.rough_numbers(self, track: Track) -> [Int] {
  opaque

  claim result.size == 2 * @columns.ceil_div(rough_width)
  claim every k in 0..result.size { result[k] == @group_extreme(track, k / 2, k % 2) }

  range_list(0, 2 * @columns.ceil_div(rough_width)).map(k => @group_extreme(track, k / 2, k % 2))
}

spec fn Picture.group_extreme(self, track: Track, group: Int, side: Int) -> Int {
  opaque

  if 0 <= group * rough_width < @columns {
    track.extreme(side, @group_start(group), @group_end(group))
  } else {
    0
  }
}

spec fn Picture.group_start(self, group: Int) -> Int {
  require 0 <= group * rough_width < @columns

  @column_start(group * rough_width)
}

spec fn Picture.group_end(self, group: Int) -> Int {
  require 0 <= group * rough_width < @columns

  @column_end(@last_in_group(group))
}

spec fn Picture.last_in_group(self, group: Int) -> Int {
  min((group + 1) * rough_width, @columns) - 1
}

// A group's last sample may be in the groups after it too, so it's measured by itself.
fn Picture.rough_with_repeats(self, track: Track) -> Outline {
  proved require @repeats_samples()
  claim result.numbers.size == 2 * @columns.ceil_div(rough_width)
  claim every group in 0..@columns.ceil_div(rough_width) {
    @is_rough(track, group, result.at(group))
  }

  starts = @column_starts(0, rough_width, @columns.ceil_div(rough_width))
  var lasts = if @columns >= rough_width {
    @column_starts(rough_width - 1, rough_width, @columns / rough_width)
  } else {
    List<Int>()
  }

  lasts.grow_to(starts.size, @span.to - 1)
  prove every g in 0..starts.size {
    starts[g] == @group_start(g)
      and lasts[g] + 1 == @group_end(g)
      and lasts[g] == @edge(@last_in_group(g))
  } by {
    starts_rise(self, @last_in_group(g), @last_in_group(g) + 1)
  }

  prove are_groups(starts, lasts) by {
    prove every g in 0..starts.size { is_group(starts, lasts, g) } by {
      starts_rise(self, g * rough_width, @last_in_group(g))
      if g > 0 { starts_rise(self, g * rough_width - 1, g * rough_width) }
    }
  }

  (edges, parts) = cut_groups(starts, lasts)
  spec cuts = edges
  measured = track.outline(edges)
  var outline = Outline.empty(parts.size)
  for group, (first, last) in parts {
    invariant outline.numbers.size == 2 * parts.size
      and every g in 0..group { @is_rough(track, g, outline.at(g)) }

    extent = join_parts(measured, first, last, proof_only(track), proof_only(cuts))
    (outline.numbers[2 * group], outline.numbers[2 * group + 1]) = (extent.low, extent.high)
  }

  outline
}

// Returns edges that cut the groups into parts, and each group's first and last part. A group has
// its first part and its last sample, and at most one part between those.
fn cut_groups(starts: [Int], lasts: [Int]) -> (List<Int>, List<(Int, Int)>) {
  proved require are_groups(starts, lasts)
  claim are_edges(result.0)
    and result.1.size == starts.size
    and are_parts(result.0, result.1, starts, lasts)

  var edges: List<Int> = [starts[0]], parts = List<(Int, Int)>()
  for i, start in starts {
    invariant if i == 0 {
      edges == [starts[0]]
    } else {
      edges.size >= 2
        and edges[edges.size - 2] == lasts[i - 1]
        and edges[edges.size - 1] == lasts[i - 1] + 1
    }

    first = edges.size - if edges[edges.size - 1] == start { 1 } else { 2 }
    if lasts[i] > edges[edges.size - 1] { edges.push(lasts[i]) }
    if lasts[i] == edges[edges.size - 1] { edges.push(lasts[i] + 1) }
    parts.push((first, edges.size - 2))
  }

  (edges, parts)
}

fn join_parts(
  measured: Outline,
  first: Int,
  last: Int,
  track: ProofOnly<Track>,
  edges: ProofOnly<List<Int>>,
) -> Extent {
  proved require 0 <= first <= last < edges.size - 1, measured.numbers.size == 2 * (edges.size - 1)
  proved require every i in 0..edges.size - 1 {
    track.has_extent(measured.at(i), edges[i], edges[i + 1])
  }

  claim track.has_extent(result, edges[first], edges[last + 1])

  var extent = measured.at(first)
  for part in first + 1..last + 1 { extent = extent.union(measured.at(part)) }

  extent
}

pub spec fn Picture.column_of(self, position: Int) -> Int {
  ((position - @span.from + 1) * @columns - 1) / (@span.to - @span.from)
}

// At any zoom, each sample in the stretch is under some column.
pub proof fn no_sample_falls_between_columns(picture: Picture, position: Int) {
  require picture.span.from <= position < picture.span.to

  spec column = picture.column_of(position)
  claim 0 <= column < picture.columns
  claim picture.column_start(column) <= position < picture.column_end(column)
}

// **No click is lost.** Each sample is within its column's numbers, in any part that has the
// column, and within those of the rough outline.
pub proof fn every_sample_shows(
  picture: Picture,
  track: Track,
  position: Int,
  first: Int,
  end: Int,
) {
  spec column = picture.column_of(position)

  require picture.span.from <= position < picture.span.to, first <= column < end

  spec (exact, at) = (picture.exact_numbers(track, first, end), 2 * (column - first))
  spec (rough, group) = (picture.rough_numbers(track), column / rough_width)
  claim exact[at] <= track.sample_at(position) <= exact[at + 1]
  claim rough[2 * group] <= track.sample_at(position) <= rough[2 * group + 1]

  no_sample_falls_between_columns(picture, position)
  extremes_are_samples(track, picture.column_start(column), picture.column_end(column))
  starts_rise(picture, group * rough_width, column)
  starts_rise(picture, column, picture.last_in_group(group))
  extremes_are_samples(track, picture.group_start(group), picture.group_end(group))
}

// **Nothing is made up.** Each of a column's two numbers is an edited sample under it.
pub proof fn only_samples_show(picture: Picture, track: Track, first: Int, end: Int, k: Int) {
  require 0 <= first, end <= picture.columns, 0 <= k < 2 * (end - first)

  spec column = first + k / 2
  claim any position in picture.column_start(column)..picture.column_end(column) {
    picture.exact_numbers(track, first, end)[k] == track.sample_at(position)
  }

  extremes_are_samples(track, picture.column_start(column), picture.column_end(column))
}

// **Trimmed sound never shows.** Whatever the trimmed samples are, the numbers are the same.
pub proof fn trimmed_sound_never_shows(picture: Picture, a: Track, b: Track, first: Int, end: Int) {
  require a.keeps_same_sound(b)
  claim picture.exact_numbers(a, first, end) == picture.exact_numbers(b, first, end)
  claim picture.rough_numbers(a) == picture.rough_numbers(b)

  prove every k in 0..2 * (end - first) {
    picture.column_extreme(a, first + k / 2, k % 2)
      == picture.column_extreme(b, first + k / 2, k % 2)
  } by {
    column = first + k / 2
    if 0 <= column < picture.columns {
      same_sound_has_same_extremes(
        a,
        b,
        k % 2,
        picture.column_start(column),
        picture.column_end(column),
      )
    }
  }
}
