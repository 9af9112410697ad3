// Replies that are ready to send, with the steps that they answer.
import ./step { Step, have_own_tracks, lines_of, write_all }

// Some steps from one queue, which any core may draw.
pub type Plan { pub readonly steps: List<Step> }
  claim have_own_tracks(@steps)

pub fn Plan.new(take steps: List<Step>) -> Plan {
  proved require have_own_tracks(steps)
  claim result.steps == steps

  Plan { steps }
}

// Whichever core drew these, and whenever, the bytes are the true lines of the steps.
pub type Drawing { pub readonly steps: List<Step>, pub readonly bytes: Frozen<List<u8>> }
  claim @bytes.value == lines_of(@steps)

pub fn Plan.draw(self) -> Frozen<Drawing> {
  claim result.steps == @steps

  Frozen.of(Drawing { steps: @steps, bytes: Frozen.of(write_all(@steps)) })
}

// Bytes that are sent as soon as they're written aren't frozen, since that would copy them.
// These have no steps, so a client that's slow to read them keeps no track in memory.
pub type Lines = own(List<u8>) | shared(Frozen<List<u8>>)

pub fn Lines.bytes(self) -> [u8] {
  match self {
    :own(bytes) => bytes
    :shared(bytes) => bytes.value
  }
}
