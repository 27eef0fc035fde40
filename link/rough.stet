// A rough version that's waiting for the radio.
import ../codec/stream
import ../window_id { WindowId }
import ./packet { Message, Offset }

// It has its own copy of the stream's start, so that it's sent even if the store evicts its window,
// or never held it. The checksum is its samples', which is how a release names a recording.
pub data Rough { id: WindowId, checksum: u32, bytes: List<u8>, sent: Offset = 0 }
  where sent < bytes.size <= stream.max_size

pub data NextPiece { message: Message, is_last: Bool }

// Returns a piece with its next bytes, or none if not one would fit in `room`. If that's its last
// piece, it's left as it was, for its line to drop.
pub fn Rough.next_piece(edit self, room: Size) -> NextPiece? {
  claim if result is some(next) {
    (old self).goes_on_in(next.message)
      and next.message.fits(room)
      and next.message.body is :piece(from, piece)
      and next.is_last == (from + piece.size == @bytes.size)
      and self
        == if next.is_last { old self } else { Rough { ..old self, sent: from + piece.size } }
  } else {
    self == old self and room < packet.min_room
  }

  from = @sent
  to = try packet.piece_end(@id, from, @bytes.size, room)
  is_last = to == @bytes.size
  if not is_last { @sent = to }
  NextPiece { message: Message { id: @id, body: :piece(from, @bytes[from..to].list()) }, is_last }
}

// How much of it has been sent once this piece of detail has. The bytes are compared because the
// piece may be from a later recording with the same id.
pub fn Rough.sent_after(self, from: Offset, piece: [u8]) -> Offset {
  // It only skips bytes that the piece has, and skips all that it can of its own stream.
  claim @sent <= result <= @bytes.size
  claim every at in @sent..result { piece.get(at - from) == @bytes[at] }
  claim every whole: List<u8> {
    if @bytes.is_prefix_of(whole)
        and appears_at(whole, piece, from)
        and from <= @sent < from + piece.size {
      result == min(from + piece.size, @bytes.size)
    }
  }

  to = min(from + piece.size, @bytes.size)
  if from <= @sent < to and piece[@sent - from..to - from] == @bytes[@sent..to] {
    to
  } else {
    @sent
  }
}

// Whether this message is a piece with the rough version's next bytes.
pub spec fn Rough.goes_on_in(self, message: Message) -> Bool {
  message.id == @id
    and message.body is :piece(from, piece)
    and from == @sent
    and 0 < piece.size <= @bytes.size - from
    and piece == @bytes[from..from + piece.size]
}

// What's left waiting once the last of these has been sent up to this offset.
pub spec fn after_sending(versions: [Rough], to: Int) -> [Rough] {
  last = versions.last() else return []
  versions[..versions.size - 1]
    + if 0 <= to < last.bytes.size { [Rough { ..last, sent: to }] } else { [] }
}

// What's left waiting once this piece of their window's detail has been sent.
pub spec fn after_detail(versions: [Rough], from: Offset, piece: List<u8>) -> [Rough] {
  versions
    .filter(rough => rough.sent_after(from, piece) < rough.bytes.size)
    .map(rough => Rough { ..rough, sent: min(rough.sent_after(from, piece), rough.bytes.size - 1) })
}
