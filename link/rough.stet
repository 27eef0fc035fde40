// A rough version that's waiting for the radio.
import ../codec/stream
import ../window_id { WindowId }
import ./packet { Offset }

// It has its own copy of the stream's start, so that it's sent even if the store evicts its window,
// or never held it. The checksum is its samples', which is how a release names a recording.
pub data Rough { id: WindowId, checksum: u32, bytes: List<u8>, sent: Offset = 0 }
  where sent < bytes.size <= stream.max_size

// How much of it has been sent once this piece of detail has. The bytes are compared because the
// piece may be from a later recording with the same id.
pub fn Rough.sent_after(self, from: Offset, piece: [u8]) -> Offset {
  to = min(from + piece.size, @bytes.size)
  if from <= @sent < to and piece[@sent - from..to - from] == @bytes[@sent..to] {
    to
  } else {
    @sent
  }
}
