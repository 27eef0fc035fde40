// The observers' end of the link, which collects pieces and draws the best trace that they allow.
import ../codec/stream { Corrupt, Trace }
import ../store/store { Marking }
import ../window_id { WindowId }
import ./assembly { Assembly }
import ./packet { Message, Rejected }

pub type Post { windows: Map<WindowId, Assembly> }

// What a packet told the post: a piece of a window has arrived, or the station doesn't have it.
pub type News = piece(WindowId) | not_held(WindowId)

// The most bytes that the radio can send in one packet.
pub type Room = Int where packet.min_room <= it <= 1 << 56

pub fn Post.new() -> Post { Post { windows: Map() } }

pub fn Post.receive(edit self, bytes: [u8]) -> News fails Rejected {
  message = packet.decode(bytes)
  id = message.id
  match message.body {
    :piece(from, piece) => {
      if not @windows.get_or_insert(id, Assembly.new()).add(from, piece) { fail :conflict(id) }
      :piece(id)
    }
    :not_held => :not_held(id)
    :request(_) | :mark(_) | :release => fail :wrong_direction
  }
}

// Decodes what has arrived of a window. Returns none if its start hasn't.
pub fn Post.trace(self, id: WindowId) -> Trace? fails Corrupt {
  stream.decode((try @windows.get(id)).prefix())
}

// Returns a packet that asks for what's missing of a window, or none if nothing is. With `up_to`,
// it only asks for that many bytes from the window's start, which is a better trace for less of the
// link. If the gaps don't all fit in `room`, it asks for the earliest.
//
// Nothing is sent again unasked, so if a window is still rough when the link falls idle, ask again.
pub fn Post.request(
  self,
  id: WindowId,
  up_to: Size = stream.max_size,
  room: Room = 255,
) -> List<u8>? fails Corrupt {
  end = min(up_to, @exact_bytes(id) else stream.max_size)
  var gaps = if @windows.get(id) is some(window) {
    window.gaps(end)
  } else {
    Assembly.new().gaps(end)
  }

  if gaps.is_empty() { return none }
  gaps.truncate(packet.spans_that_fit(id, gaps, room))
  packet.encode(Message { id, body: :request(gaps) })
}

// How many bytes make a window exact, with its rough version. Returns none if its start hasn't
// come.
pub fn Post.exact_bytes(self, id: WindowId) -> Size? fails Corrupt {
  stream.full_size((try @windows.get(id)).prefix())
}

// Returns a packet that has the station mark a window as an event, or take the mark off.
pub fn Post.mark(self, id: WindowId, marking: Marking) -> List<u8> {
  packet.encode(Message { id, body: :mark(marking) })
}

// Returns a packet that lets the station drop a window, or none unless its trace here is exact.
// Without this, old events would fill the store for good.
pub fn Post.release(self, id: WindowId) -> List<u8>? fails Corrupt {
  // The station's copy is only given up for a trace that has passed its checksum.
  claim (succeeds and result is not none) == (@trace(id) returns some(:exact(_)))
  claim if succeeds and result is some(bytes) {
    bytes == packet.encode(Message { id, body: :release })
  }

  if @trace(id) is not some(:exact(_)) { return none }
  packet.encode(Message { id, body: :release })
}

// Drops all that has arrived of a window. The post keeps every window until this is called.
pub fn Post.forget(edit self, id: WindowId) { @windows.swap_remove(id) }
