// Which samples are under each column of the screen, and the outline that they make.
import ./clip { Span }
import ./extent { Extent }
import ./track { Track }

pub const max_columns = 65_536
pub const rough_width = 16  // The number of columns that share one extent in a rough outline.

pub type Columns = Int where 1 <= it <= max_columns

// A stretch of a track, spread over some columns.
pub data Picture { span: Span, columns: Columns }

pub fn Picture.column_start(self, column: Int) -> Int {
  require 0 <= column <= @columns

  @span.from + column * (@span.to - @span.from) / @columns
}

// A column ends where the next one starts. If there are more columns than samples, that may leave
// it none, and it then shows the sample that it starts in.
pub fn Picture.column_end(self, column: Int) -> Int {
  require 0 <= column < @columns
  claim @span.from <= @column_start(column) < result <= @span.to

  max(@column_start(column + 1), @column_start(column) + 1)
}

// Returns the final outline of the columns from `first` up to `end`.
pub fn Picture.exact(self, track: Track, first: Int, end: Int) -> List<Extent> {
  require 0 <= first <= end <= @columns

  // **Exact columns.** Each has the lowest and the highest edited sample under it.
  claim result.size == end - first
  claim every i, extent in result {
    track.has_extent(extent, @column_start(first + i), @column_end(first + i))
  }

  List.filled_by(end - first, i => track.extent(@column_start(first + i), @column_end(first + i)))
}

// Returns an outline with one extent for each `rough_width` columns, so it takes a fraction of the
// work and the bytes.
pub fn Picture.rough(self, track: Track) -> List<Extent> {
  // **Rough outlines hide nothing.** Each extent covers every sample under its columns.
  claim result.size == @columns.ceil_div(rough_width)
  claim every column in 0..@columns {
    every position in @column_start(column)..@column_end(column) {
      result[column / rough_width].low
        <= track.sample_at(position)
        <= result[column / rough_width].high
    }
  }

  List.filled_by(@columns.ceil_div(rough_width), group => @group_extent(track, group))
}

fn Picture.group_extent(self, track: Track, group: Int) -> Extent {
  require 0 <= group * rough_width < @columns
  claim every column in group * rough_width..min((group + 1) * rough_width, @columns) {
    every position in @column_start(column)..@column_end(column) {
      result.low <= track.sample_at(position) <= result.high
    }
  }

  first = group * rough_width
  last = min(first + rough_width, @columns) - 1
  prove every column in first..=last {
    @column_start(first) <= @column_start(column) and @column_end(column) <= @column_end(last)
  } by {
    columns_are_in_order(self, column, last)
  }

  track.extent(@column_start(first), @column_end(last))
}

proof fn columns_are_in_order(picture: Picture, left: Int, right: Int) {
  require 0 <= left <= right < picture.columns
  claim picture.column_start(left) <= picture.column_start(right)
  claim picture.column_end(left) <= picture.column_end(right)
}

spec fn Picture.column_of(self, position: Int) -> Int {
  ((position - @span.from + 1) * @columns - 1) / (@span.to - @span.from)
}

// **No click is lost.** At any zoom, each sample in the stretch is under some column.
pub proof fn no_sample_falls_between_columns(picture: Picture, position: Int) {
  require picture.span.from <= position < picture.span.to

  spec column = picture.column_of(position)
  claim 0 <= column < picture.columns
  claim picture.column_start(column) <= position < picture.column_end(column)
}
