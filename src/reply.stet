// The lines that the server sends. Each begins with the id of the request that it answers.
import ./digits { spaced, write_numbers }
import ./extent { Outline }
import ./hunt { Overload }
import ./refusal { Refusal }

pub data Reply { id: Int, body: Body }

pub type Body =
  | ok
  | error(Refusal)
  | rough(Outline)
  | exact(first_column: Int, outline: Outline)
  | overload(Overload)
  | done
  | canceled
  | dropped
  | stale

// Why the server is closing a connection. That answers no request, so its id is 0.
pub type Goodbye = bad_request | bad_id | too_long | too_slow | full | shutdown

pub fn Goodbye.line(self) -> Text { "0 bye {@name}\n" }

pub spec fn line_of(id: Int, words: [u8], numbers: [Int]) -> [u8] {
  opaque

  signed_decimal(id) + words + spaced(numbers) + "\n"
}

pub spec fn exact_line_of(id: Int, first_column: Int, numbers: [Int]) -> [u8] {
  line_of(id, " exact " + signed_decimal(first_column), numbers)
}

pub spec fn Reply.line(self) -> [u8] {
  match @body {
    :ok => line_of(@id, " ok", [])
    :error(why) => line_of(@id, " error " + why.name, [])
    :rough(outline) => line_of(@id, " rough", outline.numbers)
    :exact(first_column, outline) => exact_line_of(@id, first_column, outline.numbers)
    :overload(Overload { span, extent }) =>
      line_of(@id, " overload", [span.from, span.to, extent.low, extent.high])
    :done => line_of(@id, " done", [])
    :canceled => line_of(@id, " canceled", [])
    :dropped => line_of(@id, " dropped", [])
    :stale => line_of(@id, " stale", [])
  }
}

pub fn Reply.write(self, edit out: List<u8>) {
  claim out == old out + @line()

  match @body {
    :ok => write_line(edit out, @id, " ok", [])
    :error(why) => write_line(edit out, @id, " error {why.name}", [])
    :rough(outline) => write_line(edit out, @id, " rough", outline.numbers)
    :exact(first_column, outline) => write_exact(edit out, @id, first_column, outline.numbers)
    :overload(Overload { span, extent }) =>
      write_line(edit out, @id, " overload", [span.from, span.to, extent.low, extent.high])
    :done => write_line(edit out, @id, " done", [])
    :canceled => write_line(edit out, @id, " canceled", [])
    :dropped => write_line(edit out, @id, " dropped", [])
    :stale => write_line(edit out, @id, " stale", [])
  }
}

pub fn write_exact(edit out: List<u8>, id: Int, first_column: Int, numbers: [Int]) {
  claim out == old out + exact_line_of(id, first_column, numbers)

  write_line(edit out, id, " exact {first_column}", numbers)
}

fn write_line(edit out: List<u8>, id: Int, words: Str, numbers: [Int]) {
  claim out == old out + line_of(id, words, numbers)

  out.extend_number(id, 10)
  out.extend(words)
  write_numbers(edit out, numbers)
  out.push('\n')
}
