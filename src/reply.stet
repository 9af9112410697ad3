// The lines that the server sends. Each begins with the id of the request that it answers.
import ./extent { Extent }
import ./hunt { Overload }
import ./refusal { Refusal }

pub data Reply { id: Int, body: Body }

pub type Body =
  | ok
  | error(Refusal)
  | rough(List<Extent>)
  | exact(first_column: Int, extents: List<Extent>)
  | overload(Overload)
  | done
  | canceled
  | dropped

pub fn Reply.line(self) -> Text {
  match @body {
    :ok => "{@id} ok\n"
    :error(why) => "{@id} error {why.name}\n"
    :rough(extents) => "{@id} rough{pairs(extents)}\n"
    :exact(first_column, extents) => "{@id} exact {first_column}{pairs(extents)}\n"
    :overload(Overload { span, extent }) =>
      "{@id} overload {span.from} {span.to}{pairs([extent])}\n"
    :done => "{@id} done\n"
    :canceled => "{@id} canceled\n"
    :dropped => "{@id} dropped\n"
  }
}

fn pairs(extents: [Extent]) -> Text {
  var text = ""
  for extent in extents { text.add(" {extent.low} {extent.high}") }
  text
}
