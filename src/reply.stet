// The lines that the server sends. Each begins with the id of the request that it answers.
import ./digits { write_pairs }
import ./extent { Extent }
import ./hunt { Overload }
import ./refusal { Refusal }

pub data Reply { id: Int, body: Body }

pub type Body =
  | ok
  | error(Refusal)
  | rough(List<Extent>)
  | exact(first_column: Int, extents: List<Extent>)
  | overload(Overload)
  | done
  | canceled
  | dropped

// Appends the reply's line.
pub fn Reply.write(self, edit out: List<u8>) {
  out.extend_number(@id, 10)
  match @body {
    :ok => out.extend(" ok")
    :error(why) => out.extend(" error {why.name}")
    :rough(extents) => {
      out.extend(" rough")
      write_pairs(edit out, extents)
    }
    :exact(first_column, extents) => {
      out.extend(" exact ")
      out.extend_number(first_column, 10)
      write_pairs(edit out, extents)
    }
    :overload(Overload { span, extent }) => {
      out.extend(" overload")
      write_pairs(edit out, [Extent { low: span.from, high: span.to }, extent])
    }
    :done => out.extend(" done")
    :canceled => out.extend(" canceled")
    :dropped => out.extend(" dropped")
  }

  out.push('\n')
}
