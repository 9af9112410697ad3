// Which samples are under each column of the screen, and the outline that they make.
import ./clip { Span }
import ./extent { Extent }
import ./track { Track }

pub const max_columns = 65_536

pub type Columns = Int where 1 <= it <= max_columns

// A stretch of a track, spread over some columns.
pub data Picture { span: Span, columns: Columns }

pub fn Picture.column_start(self, column: Int) -> Int {
  require 0 <= column <= @columns

  @span.from + column * (@span.to - @span.from) / @columns
}

// A column ends where the next one starts. If there are more columns than samples, that may leave
// it none, and it then shows the sample that it starts in.
pub fn Picture.column_end(self, column: Int) -> Int {
  require 0 <= column < @columns
  claim @span.from <= @column_start(column) < result <= @span.to

  max(@column_start(column + 1), @column_start(column) + 1)
}

// Returns the final outline of the columns from `first` up to `end`.
pub fn Picture.exact(self, track: Track, first: Int, end: Int) -> List<Extent> {
  require 0 <= first <= end <= @columns

  // **Exact columns.** Each has the lowest and the highest edited sample under it.
  claim result.size == end - first
  claim every i, extent in result {
    track.has_extent(extent, @column_start(first + i), @column_end(first + i))
  }

  List.filled_by(end - first, i => track.extent(@column_start(first + i), @column_end(first + i)))
}

spec fn Picture.column_of(self, position: Int) -> Int {
  ((position - @span.from + 1) * @columns - 1) / (@span.to - @span.from)
}

// **No click is lost.** At any zoom, each sample in the stretch is under some column.
pub proof fn no_sample_falls_between_columns(picture: Picture, position: Int) {
  require picture.span.from <= position < picture.span.to

  spec column = picture.column_of(position)
  claim 0 <= column < picture.columns
  claim picture.column_start(column) <= position < picture.column_end(column)
}
