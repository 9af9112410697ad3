import random
import ./request { ClipLine }

fn check_against_the_rule(line: [u8]) {
  bytes = concat([line, "\nnext 0 1 0 1 forward 1\n"])
  found = read(bytes) else return
  expect bytes.find('\n') == found.size - 1
  expect request.parse_clip(bytes[..found.size - 1])
    == ClipLine { source: found.source, edits: found.edits }
}

const usual_lines: List<Text> = [
  "a 0 1 0 1 forward 1",
  "take-1 48000 1099511627776 7 90 reversed -0.5",
  "x 5 6 1 3 forward 1000.000000",
  "x 05 6 1 3 reversed -999.000001",
  "x 5 6 1 3 forward -0",
  "x 0 19 1 3 forward 1 in 9 linear out 10 power",
  "x 0 9000000 1 3 reversed 0.5 in 4194304 power",
  "x 5 6 1 3 forward 1 out 0 linear",
]

test "a usual line is read here, and only once it has all arrived" {
  line = each(usual_lines)
  expect read("{line}\n") is not none
  check_against_the_rule(line)
  for size in 0..=line.size { expect read(line.bytes[..size]) is none }
}

test "a damaged line is left alone, or read as the rule reads it" (seed: u32) {
  var rng = random.new(seed)
  for usual in usual_lines {
    var line = copy usual.bytes
    for _ in 0..=rng.below(2) {
      byte = rng.choice("0019 .-+e\t\r\n\u{e9}".bytes) else ' '
      at = rng.below(line.size)
      match rng.below(3) {
        0 => line.insert(at, byte)
        1 => line[at] = byte
        else => _ = line.remove(at)
      }
    }

    check_against_the_rule(line)
  }
}

test "a name that's too long is left alone" {
  expect read("{"n".repeat(max_name_size)} 0 1 0 1 forward 1\n") is not none
  expect read("{"n".repeat(max_name_size + 1)} 0 1 0 1 forward 1\n") is none
}
