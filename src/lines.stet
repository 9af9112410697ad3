// Replies that are ready to send, with the steps that they answer.
import ./step { Step, lines_of, write_all }

// Whichever core drew these, and whenever, the bytes are the true lines of the steps.
pub type Drawing { pub readonly steps: List<Step>, pub readonly bytes: List<u8> }
  claim @bytes == lines_of(@steps)

pub fn Drawing.new(take steps: List<Step>) -> Drawing {
  claim result.steps == steps

  Drawing { bytes: write_all(steps), steps }
}

// Bytes that are sent as soon as they're written aren't frozen, since that would copy them.
pub type Lines = own(List<u8>) | shared(Frozen<Drawing>)

pub fn Lines.bytes(self) -> [u8] {
  match self {
    :own(bytes) => bytes
    :shared(drawing) => drawing.bytes
  }
}
