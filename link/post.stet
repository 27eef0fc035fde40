// The observers' end of the link, which collects pieces and draws the best trace that they allow.
import ../codec/stream { Corrupt, Trace }
import ../marking { Marking }
import ../window_id { WindowId }
import ./assembly { Assembly }
import ./packet { Hole, Message, Rejected }

pub type Post { windows: Map<WindowId, Assembly> }

// What a packet told the post: a piece of a window has arrived, or the station didn't have it when
// it answered a request or an order. Otherwise an order is answered with the window's marking as it
// stood then, and the time of the newest order that the station had obeyed for it, if any.
pub type News = piece(WindowId) | not_held(WindowId) | marking(WindowId, Marking, u32?)

// The most bytes that the radio can send in one packet.
pub type Room = Int where packet.min_room <= it <= 1 << 56

// Whether the byte at this offset of a window has arrived.
pub spec fn Post.has(self, id: WindowId, at: Int) -> Bool {
  @windows.get(id) is some(window) and window.has(at)
}

// Whether all that has arrived of a window is from this stream.
pub spec fn Post.agrees_with(self, id: WindowId, whole: [u8]) -> Bool {
  if @windows.get(id) is some(window) { window.is_part_of(whole) }
}

pub fn Post.new() -> Post {
  claim every id: WindowId { not result.windows.has(id) }

  Post { windows: Map() }
}

pub fn Post.receive(edit self, bytes: [u8]) -> News fails Rejected {
  claim never panics

  // It gains the bytes of a piece that it accepts, and never loses any.
  claim every id: WindowId {
    every at: Int {
      @has(id, at)
        == ((old self).has(id, at) or (succeeds and packet.decode(bytes).carries(id, at)))
    }
  }

  // A packet changes no window but its own.
  claim every id: WindowId {
    (succeeds and packet.decode(bytes).id == id)
      or identical(@windows.get(id), (old @windows).get(id))
  }

  // The pieces of one stream are accepted in any order, however often they come.
  claim if packet.decode(bytes) returns message and message.body is :piece(from, piece) {
    every whole: List<u8> {
      if (old self).agrees_with(message.id, whole) and appears_at(whole, piece, from) {
        succeeds and result == :piece(message.id) and @agrees_with(message.id, whole)
      }
    }
  }

  // The caller hears just what the station said.
  claim if packet.decode(bytes) returns message {
    match message.body {
      :piece(_, _) => fails or result == :piece(message.id)
      :not_held => succeeds and result == :not_held(message.id)
      :marking(marking, time) => succeeds and result == :marking(message.id, marking, time)
      :request(_) | :mark(_, _) | :release(_) | :catch_up(_) => fails
    }
  } else {
    fails
  }

  message = packet.decode(bytes)
  id = message.id
  match message.body {
    :piece(from, piece) => {
      if not @windows.get_or_insert(id, Assembly.new()).add(from, piece) { fail :conflict(id) }
      :piece(id)
    }
    :not_held => :not_held(id)
    :marking(marking, time) => :marking(id, marking, time)
    :request(_) | :mark(_, _) | :release(_) | :catch_up(_) => fail :wrong_direction
  }
}

// Decodes what has arrived of a window. Returns none if its start hasn't.
pub fn Post.trace(self, id: WindowId) -> Trace? fails Corrupt {
  claim never panics

  // Once every byte of a stream has come, that very stream is what's decoded.
  claim every whole: List<u8> {
    if not whole.is_empty()
        and @agrees_with(id, whole)
        and (every at in 0..whole.size { @has(id, at) }) {
      if stream.decode(whole) returns trace { succeeds and result == trace }
    }
  }

  stream.decode((try @windows.get(id)).prefix())
}

// Returns a packet that asks for what's missing of a window, or none if nothing is. With `up_to`,
// it only asks for that many bytes from the window's start, which is a better trace for less of the
// link. If the gaps don't all fit in `room`, it asks for the earliest.
//
// Nothing is sent again unasked, so if a window is still rough when the link falls idle, ask again.
pub fn Post.request(
  self,
  id: WindowId,
  up_to: Size = stream.max_size,
  room: Room = 255,
) -> List<u8>? fails Corrupt {
  claim never panics
  claim if succeeds {
    end = min(up_to, @exact_bytes(id) else stream.max_size)
    (result is none) == every at in 0..end { @has(id, at) }
  }

  // It asks for nothing that has arrived, and leaves out no gap before the last that it asks for.
  claim if succeeds and result is some(bytes) {
    message = packet.decode(bytes)
    message.id == id
      and message.body is :request(spans)
      and spans.last() is some(last)
      and last.to <= up_to
      and every at: Int {
        packet.covers(spans, at) == (0 <= at < last.to and not @has(id, at))
      }
  }

  // It asks for all that it lacks of the real stream. Only a full packet leaves out any gaps, and
  // the last that it asks for is still whole.
  claim every whole: List<u8> {
    if stream.has_true_header(whole) and @agrees_with(id, whole) {
      end = min(up_to, whole.size)
      succeeds
        and if result is some(bytes) {
          packet.decode(bytes).body is :request(spans)
            and spans.last() is some(last)
            and (last.to >= end or @has(id, last.to))
            and (bytes.size > room - packet.max_span_size
              or every at in last.to..end { @has(id, at) })
        } else {
          every at in 0..end { @has(id, at) }
        }
    }
  }

  claim if succeeds and result is some(bytes) { bytes.size <= room }

  end = min(up_to, @exact_bytes(id) else stream.max_size)
  var gaps = if @windows.get(id) is some(window) {
    window.gaps(end)
  } else {
    Assembly.new().gaps(end)
  }

  if gaps.is_empty() { return none }

  count = packet.spans_that_fit(id, gaps, room)
  proof packet.first_spans_cover(gaps, count)
  gaps.truncate(count)
  packet.encode(Message { id, body: :request(gaps) })
}

// How many bytes make a window exact, with its rough version. Returns none if its start hasn't
// come.
pub fn Post.exact_bytes(self, id: WindowId) -> Size? fails Corrupt {
  claim every whole: List<u8> {
    if stream.has_true_header(whole) and @agrees_with(id, whole) {
      has_start = every at in 0..min(stream.max_header_size, whole.size) { @has(id, at) }
      succeeds and (result == whole.size or (result is none and not has_start))
    }
  }

  stream.full_size((try @windows.get(id)).prefix())
}

// The runs of a sensor's minutes that have no trace, from `first` to `last` with both included. The
// latest comes first.
pub fn Post.holes(self, sensor: u32, first: u32, last: u32) -> List<Hole> {
  claim every minute: u32 {
    packet.has_minute(result, minute)
      == (first <= minute <= last and not @has_trace(WindowId { sensor, minute }))
  }

  // No run is cut in two.
  claim packet.descend_from(last + 1, result)
  claim every i in 1..result.size { result[i].last + 1 < result[i - 1].first }

  var drawn = @windows.keys()
  drawn.retain(id => id.sensor == sensor and first <= id.minute <= last and @has_trace(id))
  drawn.sort_by(id => id.minute)

  var holes = List<Hole>(), top = Int(last)
  for i, id in reverse drawn {
    invariant top == if i == drawn.size { Int(last) } else { Int(drawn[i].minute) - 1 }
    invariant packet.descend_from(last + 1, holes) and every hole in holes { hole.first > top + 1 }
    invariant every minute: u32 {
      packet.has_minute(holes, minute)
        == (top < minute <= last and not drawn.has(WindowId { sensor, minute }))
    }

    if id.minute < top { holes.push(Hole { first: id.minute + 1, last: u32(top) }) }
    top = Int(id.minute) - 1
  }

  if first <= top { holes.push(Hole { first, last: u32(top) }) }
  holes
}

// Returns a packet that asks for the rough versions of the windows in those holes, or none if there
// are no holes. If they don't all fit in `room`, it names the latest, so make another when the link
// falls idle.
pub fn Post.catch_up(self, sensor: u32, first: u32, last: u32, room: Room = 255) -> List<u8>? {
  claim never panics
  claim (result is none) == @holes(sensor, first, last).is_empty()

  // It names the latest holes, each whole, and only a full packet leaves any out.
  claim if result is some(bytes) {
    all = @holes(sensor, first, last)
    message = packet.decode(bytes)
    message.id.sensor == sensor
      and message.body is :catch_up(named)
      and not named.is_empty()
      and named.is_prefix_of(all)
      and bytes.size <= room
      and (named.size == all.size or bytes.size > room - packet.max_hole_size)
  }

  var holes = @holes(sensor, first, last)
  id = WindowId { sensor, minute: (try holes.first()).last }
  holes.truncate(packet.holes_that_fit(id, holes, room))
  packet.encode(Message { id, body: :catch_up(holes) })
}

// The header settles this, so nothing is decoded. A corrupt window counts, since sending its rough
// version again wouldn't mend it.
fn Post.has_trace(self, id: WindowId) -> Bool {
  claim result == not (@trace(id) returns none)

  (@exact_bytes(id) catch _ { return true }) is not none
}

// Returns an order, which is a packet that has the station mark a window as an event, or take the
// mark off. Its time comes from a clock that all observers share, such as seconds since 1970.
pub fn Post.mark(self, id: WindowId, marking: Marking, time: u32) -> List<u8> {
  claim packet.decode(result) == Message { id, body: :mark(marking, time) }
  claim result.size <= packet.min_room

  packet.encode(Message { id, body: :mark(marking, time) })
}

// Returns a packet that lets the station drop a window, or none unless its trace here is exact.
// Without this, old events would fill the store for good.
pub fn Post.release(self, id: WindowId) -> List<u8>? fails Corrupt {
  claim never panics

  // The station's copy is only given up for a trace that has passed its checksum.
  claim (succeeds and result is not none) == (@trace(id) returns some(:exact(_)))
  claim if succeeds and result is some(bytes) {
    @trace(id) is some(:exact(samples))
      and packet.decode(bytes) == Message { id, body: :release(stream.checksum(samples)) }
  }

  some(:exact(samples)) = @trace(id) else return none
  packet.encode(Message { id, body: :release(stream.checksum(samples)) })
}

// Drops all that has arrived of a window. The post keeps every window until this is called.
pub fn Post.forget(edit self, id: WindowId) {
  claim not @windows.has(id)
  claim every other: WindowId {
    other == id or identical(@windows.get(other), (old @windows).get(other))
  }

  @windows.swap_remove(id)
}
