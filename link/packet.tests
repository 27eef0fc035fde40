import crc
import ../codec/stream
import ../marking { Marking }
import ../window_id { WindowId }

const sample_id = WindowId { sensor: 3, minute: 300 }

fn sealed(contents: [u8]) -> List<u8> {
  contents.list() + crc.crc32c(0, contents).le_bytes().list()
}

test "the format, worked by hand" {
  expect encode(Message { id: sample_id, body: :piece(200, [7, 8]) })
    == sealed([1, 3, 0xac, 2, 0xc8, 1, 7, 8])
  spans: List<Span> = [Span { from: 5, to: 9 }, Span { from: 20, to: 21 }]
  expect encode(Message { id: sample_id, body: :request(spans) })
    == sealed([3, 3, 0xac, 2, 5, 4, 11, 1])
  expect encode(Message { id: sample_id, body: :release(0x0a0b_0c0d) })
    == sealed([6, 3, 0xac, 2, 13, 12, 11, 10])
  expect encode(Message { id: sample_id, body: :not_held }) == sealed([2, 3, 0xac, 2])
  (body, kind) = each((Body.mark(:event, 0x0102), 4), (Body.mark(:unmarked, 0x0102), 5))
  expect encode(Message { id: sample_id, body }) == sealed([u8(kind), 3, 0xac, 2, 2, 1, 0, 0])
}

test "an answer's format, worked by hand" {
  (marking, kind) = each((Marking.event, u8(7)), (Marking.unmarked, u8(8)))
  expect encode(Message { id: sample_id, body: :marking(marking, none) })
    == sealed([kind, 3, 0xac, 2])
  expect encode(Message { id: sample_id, body: :marking(marking, 0x0102) })
    == sealed([kind, 3, 0xac, 2, 2, 1, 0, 0])
}

test "a piece reads back, and has the predicted size" (id: WindowId, at: Offset, bytes: List<u8>) {
  message = Message { id, body: :piece(at, bytes) }
  expect encode(message).size == piece_overhead(id, at) + bytes.size
  if bytes.is_empty() or at + bytes.size > stream.max_size {
    expect decode(encode(message)) fails :damaged
  } else {
    expect decode(encode(message)) == message
  }
}

test "an order, a release or a notice reads back" (id: WindowId, time: u32, checksum: u32) {
  notice = Message { id, body: :not_held }
  expect decode(encode(notice)) == notice and encode(notice).size == frame_size(id)
  for body in [Body.mark(:event, time), :mark(:unmarked, time), :release(checksum)] {
    message = Message { id, body }
    expect decode(encode(message)) == message and encode(message).size == frame_size(id) + 4
  }
}

test "an answer reads back, and fits the least room" (id: WindowId, marking: Marking, time: u32?) {
  message = Message { id, body: :marking(marking, time) }
  expect decode(encode(message)) == message and encode(message).size <= min_room
}

test "a request takes as many spans as fit" (id: WindowId, edges: List<Offset>, spare: u8) {
  var sorted = edges.sorted()
  sorted.dedup()
  spans = List.filled_by(sorted.size / 2, i => Span { from: sorted[2 * i], to: sorted[2 * i + 1] })
  room = min_room + spare % 20
  count = spans_that_fit(id, spans, room)
  message = Message { id, body: :request(spans[..count].list()) }
  expect encode(message).size <= room and decode(encode(message)) == message
  if count < spans.size {
    expect count >= 1
    expect encode(Message { id, body: :request(spans[..count + 1].list()) }).size > room
  }
}

test "a catch-up's format, worked by hand" {
  holes: List<Hole> = [Hole { first: 298, last: 300 }, Hole { first: 0, last: 290 }]
  expect encode(Message { id: sample_id, body: :catch_up(holes) })
    == sealed([9, 3, 0xac, 2, 0, 2, 7, 0xa2, 2])
}

test "a catch-up takes as many holes as fit" (sensor: u32, edges: List<u32>, spare: u8) {
  var sorted = edges.sorted().reversed()
  sorted.dedup()
  holes =
    List.filled_by(sorted.size / 2, i => Hole { first: sorted[2 * i + 1], last: sorted[2 * i] })
  id = WindowId { sensor, minute: u32.max_value() }
  room = min_room + spare % 20
  count = holes_that_fit(id, holes, room)
  message = Message { id, body: :catch_up(holes[..count].list()) }
  expect encode(message).size <= room and decode(encode(message)) == message
  if count < holes.size {
    expect encode(Message { id, body: :catch_up(holes[..count + 1].list()) }).size > room
  }
}

test "a catch-up with half a hole, or one that goes below minute 0, is rejected" {
  expect decode(sealed([9, 1, 5, 0])) fails :damaged
  expect decode(sealed([9, 1, 5, 6, 0])) fails :damaged
  expect decode(sealed([9, 1, 5, 0, 6])) fails :damaged
  expect decode(sealed([9, 1, 5, 0, 5, 0, 0])) fails :damaged
}

test "the least room is enough for the largest numbers" {
  id = WindowId { sensor: u32.max_value(), minute: u32.max_value() }
  expect spans_that_fit(id, [Span { from: stream.max_size / 2, to: stream.max_size }], min_room)
    == 1
  expect piece_overhead(id, stream.max_size) < min_room
  expect encode(Message { id, body: :mark(:event, u32.max_value()) }).size <= min_room
  expect encode(Message { id, body: :release(u32.max_value()) }).size <= min_room
}

test "a packet that's cut short, or has a bit flipped, is rejected" {
  packet = encode(Message { id: sample_id, body: :piece(200, [7, 8, 9]) })
  for size in 0..packet.size { expect decode(packet[..size]) fails :damaged }
  for bit in 0..packet.size * 8 {
    var damaged = copy packet
    damaged[bit / 8] ^= u8(1) << (bit % 8)
    expect decode(damaged) fails :damaged
  }
}

test "nonsense is rejected even if its checksum is right" {
  expect decode(sealed([])) fails :damaged
  expect decode(sealed([10, 1, 1])) fails :damaged
  expect decode(sealed([7, 1, 1, 0])) fails :damaged
  expect decode(sealed([8, 1, 1, 0, 0, 0, 0, 0])) fails :damaged
  expect decode(sealed([each(u8(4), 5), 1, 1])) fails :damaged
  expect decode(sealed([6, 1, 1])) fails :damaged
  expect decode(sealed([6, 1, 1, 0])) fails :damaged
  expect decode(sealed([6, 1, 1, 0, 0, 0, 0, 0])) fails :damaged
  expect decode(sealed([6, 0x80, 0x80, 0x80, 0x80, 0x10, 1, 0, 0, 0, 0])) fails :damaged
  expect decode(sealed([3, 1, 1, 5])) fails :damaged
  expect decode(sealed([3, 1, 1, 5, 0])) fails :damaged
  expect decode(sealed([3, 1, 1, 1, 0x80, 0x80, 0x80, 0x08])) fails :damaged
}
