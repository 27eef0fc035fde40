// The observers' end of the link, which collects pieces and draws the best trace that they allow.
import ../codec/stream { Corrupt, Trace }
import ../window_id { WindowId }
import ./assembly { Assembly }
import ./packet { Rejected }

pub type Post { windows: Map<WindowId, Assembly> }

// What a packet told the post: a piece of a window has arrived, or the station doesn't have it.
pub type News = piece(WindowId) | not_held(WindowId)

pub fn Post.new() -> Post { Post { windows: Map() } }

pub fn Post.receive(edit self, bytes: [u8]) -> News fails Rejected {
  message = packet.decode(bytes)
  id = message.id
  match message.body {
    :piece(from, piece) => {
      if not @windows.get_or_insert(id, Assembly.new()).add(from, piece) { fail :conflict(id) }
      :piece(id)
    }
    :not_held => :not_held(id)
    :request(_) | :mark(_) | :release => fail :wrong_direction
  }
}

// Decodes what has arrived of a window. Returns none if its start hasn't.
pub fn Post.trace(self, id: WindowId) -> Trace? fails Corrupt {
  stream.decode((try @windows.get(id)).prefix())
}

// Drops all that has arrived of a window. The post keeps every window until this is called.
pub fn Post.forget(edit self, id: WindowId) { @windows.swap_remove(id) }
