// Parses the lines that a client sends. Every number's range is checked here.
import ./pcm
import ./source

pub const max_line_size = 64 << 10
const max_name_size = 128

pub type Id = Int where 1 <= it
pub type Name = Text where 1 <= it.size <= max_name_size
pub type SampleCount = Int where 1 <= it <= source.max_samples

pub data Request { id: Id, command: Command }

pub type Command = | source(name: Name, format: pcm.Format, count: SampleCount)

// Returns none if the line isn't a request.
pub fn parse(line: [u8]) -> Request? {
  words = (try line.utf8()).words().list()
  id = try Id.of(try (try words.first()).to_int())
  command: Command = match words[1..] {
    ["source", name, format, count] => :source(
      try Name.of(name),
      try pcm.Format.from_name(format),
      try SampleCount.of(try count.to_int()),
    )
    else => return none
  }

  Request { id, command }
}
