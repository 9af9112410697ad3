// One reply of a call. An outline isn't drawn until its reply is asked for, so any core can do
// that.
import ./extent { Outline }
import ./hunt { Overload }
import ./picture { Picture, exact_has_numbers, numbers_split, rough_has_numbers, rough_width }
import ./reply { Body, Reply, exact_line_of, line_of }
import ./track { Track }

const columns_per_step = 512

pub type Output =
  | rough(Picture)
  | exact(picture: Picture, first_column: Size)
  | overload(Overload)
  | done

pub data Step { id: Int, track: Frozen<Track>, output: Output }

// Where the columns of one `exact` reply end.
pub fn end_column(picture: Picture, first_column: Size) -> Int {
  min(first_column + columns_per_step, picture.columns)
}

// The line that a client should get for a step. It's defined by the track's edited samples alone.
pub spec fn Step.line(self) -> [u8] {
  opaque

  match @output {
    :rough(picture) => line_of(@id, " rough", picture.rough_numbers(@track.value))
    :exact(picture, first) => exact_line_of(
      @id,
      first,
      picture.exact_numbers(@track.value, first, min(first + 512, picture.columns)),
    )
    :overload(Overload { span, extent }) =>
      line_of(@id, " overload", [span.from, span.to, extent.low, extent.high])
    :done => line_of(@id, " done", [])
  }
}

pub spec fn lines_of(steps: [Step]) -> [u8] { steps.flat_map(step => step.line()) }

pub fn Step.reply(self) -> Reply {
  claim result.id == @id and result.line() == @line()

  body: Body = match @output {
    :rough(picture) => {
      outline = picture.rough(@track.value)
      proof rough_has_numbers(picture, @track.value, outline)
      :rough(outline)
    }
    :exact(picture, first) =>
      :exact(first, exact_outline(picture, @track.value, first, end_column(picture, first)))
    :overload(found) => :overload(found)
    :done => :done
  }

  Reply { id: @id, body }
}

fn exact_outline(picture: Picture, track: Track, first: Int, end: Int) -> Outline {
  claim result.numbers == picture.exact_numbers(track, first, end)

  outline = picture.exact(track, first, end)
  proof exact_has_numbers(picture, track, first, end, outline)
  outline
}

// Whether two lists of steps have the same ids and outputs. Comparing tracks would take too long.
pub spec fn are_alike(a: [Step], b: [Step]) -> Bool {
  a.size == b.size and every i in 0..a.size { a[i].id == b[i].id and a[i].output == b[i].output }
}

// Whether an id always has the same track, as it does in the steps of one queue.
pub spec fn have_own_tracks(steps: [Step]) -> Bool {
  every a in steps {
    every b in steps { a.id != b.id or a.track == b.track }
  }
}

// Neighboring parts of an outline are drawn as one, which is faster.
pub fn write_all(steps: [Step]) -> List<u8> {
  proved require have_own_tracks(steps)

  // **The lines that are written are those of the steps,** each once and in order.
  claim result == lines_of(steps)

  var out = List<u8>(), done: Size = 0
  out.reserve(20 * steps.sum(step => step.width()) + 4096)
  while steps.get(done) is some(step) {
    invariant done <= steps.size and out == lines_of(steps[..done])

    :exact(picture, first) = step.output else {
      step.reply().write(edit out)
      done += 1
      continue
    }

    count = count_parts(steps[done..], picture, first)
    end = min(first + count * columns_per_step, picture.columns)
    numbers = exact_outline(picture, step.track.value, first, end).numbers
    for i in 0..count {
      invariant out == lines_of(steps[..done + i])

      (from, to) = (first + i * columns_per_step, end_column(picture, first + i * columns_per_step))
      reply.write_exact(edit out, step.id, from, numbers[2 * (from - first)..2 * (to - first)])
      proof numbers_split(picture, step.track.value, first, end, from, to)
      proof unfold steps[done + i].line()
    }

    done += count
  }

  out
}

// Counts the steps that carry on one call's outline, from the first.
fn count_parts(steps: [Step], picture: Picture, first: Size) -> Size {
  proved require steps.size > 0, steps[0].output == :exact(picture, first)
  claim 1 <= result <= steps.size and every i in 0..result {
    is_part(steps[i], steps[0], picture, first + i * columns_per_step)
  }

  var count: Size = 1
  while steps.get(count) is some(next)
      and is_part(next, steps[0], picture, first + count * columns_per_step) {
    count += 1
  }

  count
}

fn is_part(step: Step, leader: Step, picture: Picture, column: Int) -> Bool {
  step.id == leader.id and step.output is :exact(own, first) and own == picture and first == column
}

// Roughly how long a step takes, counted in columns or in the clips that it crosses.
pub fn Step.work(self) -> Int {
  (from, to) = match @output {
    :rough(picture) => (Int(picture.span.from), Int(picture.span.to))
    :exact(picture, first) =>
      (picture.column_start(first), picture.column_end(end_column(picture, first) - 1))
    :overload(_) | :done => return @width()
  }

  max(@width(), @track.most_clips_in(from, to))
}

// The columns in a step's line. A narrow outline counts as more, since any takes time to set up.
fn Step.width(self) -> Int {
  match @output {
    :rough(picture) => max(picture.columns.ceil_div(rough_width), 256)
    :exact(picture, first) => max(end_column(picture, first) - first, 128)
    :overload(_) | :done => 2
  }
}
