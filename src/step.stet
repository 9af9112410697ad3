// One reply of a call. An outline isn't drawn until its reply is asked for, so any core can do
// that.
import ./hunt { Overload }
import ./picture { Picture, rough_width }
import ./reply { Body, Reply }
import ./track { Track }

const columns_per_step = 512

pub type Output =
  | rough(Picture)
  | exact(picture: Picture, first_column: Size)
  | overload(Overload)
  | done

pub data Step { id: Int, track: Frozen<Track>, output: Output }

// Where the columns of one `exact` reply end.
pub fn end_column(picture: Picture, first_column: Size) -> Int {
  min(first_column + columns_per_step, picture.columns)
}

pub fn Step.reply(self) -> Reply {
  claim result.id == @id
  tested claim has_true_columns(result.body, @track.value, @output)

  body: Body = match @output {
    :rough(picture) => :rough(picture.rough(@track.value))
    :exact(picture, first) =>
      :exact(first, picture.exact(@track.value, first, end_column(picture, first)))
    :overload(found) => :overload(found)
    :done => :done
  }

  Reply { id: @id, body }
}

// Returns the lines of some steps from one queue, in which an id always has the same track.
// Neighboring parts of an outline are drawn as one, which is
// faster.
pub fn write_all(steps: [Step]) -> List<u8> {
  var out = List<u8>(), done = 0
  out.reserve(20 * steps.sum(step => step.work()) + 4096)
  while steps.get(done) is some(step) {
    done += 1
    :exact(picture, first) = step.output else {
      step.reply().write(edit out)
      continue
    }

    var end = end_column(picture, first)
    while steps.get(done) is some(next)
        and next.id == step.id
        and next.output == :exact(picture, end) {
      end = end_column(picture, end)
      done += 1
    }

    for i, part in picture.exact(step.track.value, first, end).numbers
        .chunks(2 * columns_per_step) {
      reply.write_exact(edit out, step.id, first + i * columns_per_step, part)
    }
  }

  out
}

// Roughly how long a step takes, counted in columns. Even a narrow outline may cross many clips.
pub fn Step.work(self) -> Int {
  match @output {
    :rough(picture) => max(picture.columns / rough_width, 256)
    :exact(picture, first) => max(end_column(picture, first) - first, 128)
    :overload(_) | :done => 2
  }
}

spec fn has_true_columns(body: Body, track: Track, output: Output) -> Bool {
  :exact(first, outline) = body else return output is not :exact(_, _)
  :exact(picture, next) = output else return false
  first == next and first + outline.size() <= picture.columns and every i in 0..outline.size() {
    track.has_extent(outline.at(i), picture.column_start(first + i), picture.column_end(first + i))
  }
}
