// The lines that the server sends. Each begins with the id of the request that it answers.
import ./digits { write_numbers }
import ./extent { Outline }
import ./hunt { Overload }
import ./refusal { Refusal }

pub data Reply { id: Int, body: Body }

pub type Body =
  | ok
  | error(Refusal)
  | rough(Outline)
  | exact(first_column: Int, outline: Outline)
  | overload(Overload)
  | done
  | canceled
  | dropped

// Appends the reply's line.
pub fn Reply.write(self, edit out: List<u8>) {
  match @body {
    :ok => write_line(edit out, @id, " ok", [])
    :error(why) => write_line(edit out, @id, " error {why.name}", [])
    :rough(outline) => write_line(edit out, @id, " rough", outline.numbers)
    :exact(first_column, outline) => write_exact(edit out, @id, first_column, outline.numbers)
    :overload(Overload { span, extent }) =>
      write_line(edit out, @id, " overload", [span.from, span.to, extent.low, extent.high])
    :done => write_line(edit out, @id, " done", [])
    :canceled => write_line(edit out, @id, " canceled", [])
    :dropped => write_line(edit out, @id, " dropped", [])
  }
}

pub fn write_exact(edit out: List<u8>, id: Int, first_column: Int, numbers: [Int]) {
  write_line(edit out, id, " exact {first_column}", numbers)
}

fn write_line(edit out: List<u8>, id: Int, words: Str, numbers: [Int]) {
  out.extend_number(id, 10)
  out.extend(words)
  write_numbers(edit out, numbers)
  out.push('\n')
}
