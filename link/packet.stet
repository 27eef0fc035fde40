// The packets that cross the radio link. Each stands alone, so any may be lost, repeated or late.
//
//   1 byte    its kind
//   varint    the sensor
//   varint    the minute
//   …         for a piece, a varint offset into the window's stream, and the bytes from there on
//             for a request, a pair of varints for each span: the bytes skipped, and those wanted
//             for an order to mark or unmark, its time, in 4 bytes and little-endian order
//             for an answer with a marking, the newest obeyed order's time likewise, or nothing
//             for a release, the 4 bytes of checksum that end the window's stream
//             for a catch-up, a pair of varints for each hole, counting down from the minute above:
//             the minutes skipped, and those in the hole less one
//   4 bytes   the CRC-32C of all that, in little-endian order
part proofs/packet

import crc
import cursor
import leb128
import ../codec/stream
import ../marking { Marking }
import ../window_id { WindowId }

// This much room is enough for any order, answer or release, a request for one span, a catch-up for
// one hole, or a piece with a byte in it.
pub const min_room = 23

// The most that one span adds to a request.
pub const max_span_size = 8

// The most that one hole adds to a catch-up.
pub const max_hole_size = 10

const checksum_size = 4

pub type Offset = Int where 0 <= it <= stream.max_size

// The bytes of a stream from one offset up to another.
pub data Span { from: Offset, to: Offset } where from < to

pub spec fn are_in_order(spans: [Span]) -> Bool {
  every i in 1..spans.size { spans[i - 1].to <= spans[i].from }
}

pub spec fn covers(spans: [Span], at: Int) -> Bool {
  any span in spans { span.from <= at < span.to }
}

// An unbroken run of one sensor's minutes for which the post has no trace, with both ends included.
pub data Hole { first: u32, last: u32 } where first <= last

// Whether these holes are before the minute `end`, and go from the latest to the earliest.
pub spec fn descend_from(end: Int, holes: [Hole]) -> Bool {
  (every hole in holes { hole.last < end }) and every j in 0..holes.size {
    every i in 0..j { holes[j].last < holes[i].first }
  }
}

pub spec fn has_minute(holes: [Hole], minute: Int) -> Bool {
  any hole in holes { hole.first <= minute <= hole.last }
}

pub data Message { id: WindowId, body: Body }

// Whether this is a piece that has the byte at this offset of a window.
pub spec fn Message.carries(self, id: WindowId, at: Int) -> Bool {
  @id == id and @body is :piece(from, bytes) and from <= at < from + bytes.size
}

// Whether this is a well-formed piece or :not_held, whose packet takes at most this many bytes.
pub spec fn Message.fits(self, room: Int) -> Bool {
  is_well_formed(self) and match @body {
    :piece(from, bytes) => piece_overhead(@id, from) + bytes.size <= room
    :not_held => frame_size(@id) <= room
    :marking(_, _) | :request(_) | :mark(_, _) | :release(_) | :catch_up(_) => false
  }
}

// The station sends the first three, and the post sends the rest. A request's spans are in order.
// `mark` is an order with its time, and `marking` answers it, with the time of the newest that was
// obeyed. A release has the checksum of the samples that the post has, since an id may be used
// twice. A catch-up's id has the sensor, and a minute that its holes go down from.
pub type Body =
  | piece(Offset, List<u8>)
  | not_held
  | marking(Marking, u32?)
  | request(List<Span>)
  | mark(Marking, u32)
  | release(u32)
  | catch_up(List<Hole>)

// What `decode` accepts, and so all that it's worth encoding.
pub spec fn is_well_formed(message: Message) -> Bool {
  match message.body {
    :piece(offset, bytes) => 0 < bytes.size <= stream.max_size - offset
    :request(spans) => are_in_order(spans)
    :catch_up(holes) => descend_from(message.id.minute + 1, holes)
    :not_held | :marking(_, _) | :mark(_, _) | :release(_) => true
  }
}

// Why one end of the link ignored a packet. A conflict is a piece or a release of one recording,
// when that end has another under the same id.
pub type Rejected = damaged | wrong_direction | conflict(WindowId)

pub Rejected is Shown {
  fn text(self) -> Text {
    match self {
      :damaged => "the packet is damaged"
      :wrong_direction => "the packet is meant for the other end of the link"
      :conflict(id) => "the packet is for a different recording of {id}"
    }
  }
}

// The size of a packet with nothing in its body.
pub fn frame_size(id: WindowId) -> Size {
  1 + varint_size(id.sensor) + varint_size(id.minute) + checksum_size
}

// The size of a piece's packet, apart from the stream's own bytes.
pub fn piece_overhead(id: WindowId, offset: Offset) -> Size { frame_size(id) + varint_size(offset) }

// Where a piece has to end to fit in `room`, or none if not one byte would.
pub fn piece_end(id: WindowId, from: Offset, to: Offset, room: Size) -> Offset? {
  claim if result is some(end) { end == to or piece_overhead(id, from) + end - from == room }

  space = room - piece_overhead(id, from)
  if space > 0 { min(to, from + space) } else { none }
}

// How many of a request's spans fit in a packet of this size.
pub fn spans_that_fit(id: WindowId, spans: [Span], room: Size) -> Size {
  proved require are_in_order(spans)
  claim result <= spans.size
  claim if room >= min_room and not spans.is_empty() { result > 0 }
  claim result == 0 or frame_size(id) + spans_bytes(0, spans[..result]).size <= room
  claim result == spans.size
    or frame_size(id) + spans_bytes(0, spans[..result]).size > room - max_span_size

  var size = frame_size(id), end = 0
  for count, span in spans {
    invariant end == if count == 0 { 0 } else { spans[count - 1].to }
    invariant size == frame_size(id) + spans_bytes(0, spans[..count]).size
    invariant count == 0 or size <= room

    proof one_more_span(0, spans[..count], span)
    size += varint_size(span.from - end) + varint_size(span.to - span.from)
    if size > room { return count }
    end = span.to
  }

  spans.size
}

// How many of a catch-up's holes fit in a packet of this size.
pub fn holes_that_fit(id: WindowId, holes: [Hole], room: Size) -> Size {
  proved require descend_from(id.minute + 1, holes)
  claim result <= holes.size
  claim if room >= min_room and holes.first()?.last == id.minute { result > 0 }
  claim result == 0 or frame_size(id) + holes_bytes(id.minute + 1, holes[..result]).size <= room
  claim result == holes.size
    or frame_size(id) + holes_bytes(id.minute + 1, holes[..result]).size > room - max_hole_size

  var size = frame_size(id), end = Int(id.minute) + 1
  for count, hole in holes {
    invariant end == if count == 0 { id.minute + 1 } else { holes[count - 1].first }
    invariant size == frame_size(id) + holes_bytes(id.minute + 1, holes[..count]).size
    invariant count == 0 or size <= room

    proof one_more_hole(id.minute + 1, holes[..count], hole)
    size += varint_size(end - 1 - hole.last) + varint_size(hole.last - hole.first)
    if size > room { return count }
    end = hole.first
  }

  holes.size
}

table varint_size(number: Size) -> Size {
  0..=0x7f               => 1
  0x80..=0x3fff          => 2
  0x4000..=0x1f_ffff     => 3
  0x20_0000..=0xfff_ffff => 4
  else                   => 5
}

table kind_of(body: Body) -> u8 {
  :piece(_, _)           => 1
  :not_held              => 2
  :request(_)            => 3
  :mark(:event, _)       => 4
  :mark(:unmarked, _)    => 5
  :release(_)            => 6
  :marking(:event, _)    => 7
  :marking(:unmarked, _) => 8
  :catch_up(_)           => 9
}

fn put_varint(edit packet: List<u8>, number: u32) {
  claim packet.size == old packet.size + varint_size(number)
  claim packet == old packet + leb128.encoding(number)

  leb128.put(edit packet, number)
}

pub fn encode(message: Message) -> List<u8> {
  proved require if message.body is :request(spans) { are_in_order(spans) }
  proved require if message.body is :catch_up(holes) { descend_from(message.id.minute + 1, holes) }

  // The other end reads just what this one meant.
  claim if is_well_formed(message) { decode(result) == message }

  claim if message.body is :piece(offset, bytes) {
    result.size == piece_overhead(message.id, offset) + bytes.size
  }

  claim if message.body is :request(spans) {
    result.size == frame_size(message.id) + spans_bytes(0, spans).size
  }

  claim if message.body is :catch_up(holes) {
    result.size == frame_size(message.id) + holes_bytes(message.id.minute + 1, holes).size
  }

  claim if message.body is :not_held { result.size == frame_size(message.id) }
  claim if message.body is :mark(_, _) | :marking(_, _) { result.size <= min_room }

  var packet: List<u8> = [kind_of(message.body)]
  put_varint(edit packet, message.id.sensor)
  put_varint(edit packet, message.id.minute)
  match message.body {
    :piece(offset, bytes) => {
      put_varint(edit packet, u32(offset))
      packet.extend(bytes)
    }
    :request(spans) => put_spans(edit packet, spans)
    :catch_up(holes) => put_holes(edit packet, message.id.minute, holes)
    :mark(_, time) | :marking(_, some(time)) => packet.put_le32(time)
    :release(checksum) => packet.put_le32(checksum)
    :not_held | :marking(_, none) => {}
  }

  packet.put_le32(crc.crc32c(0, packet))
  packet
}

fn put_spans(edit packet: List<u8>, spans: [Span]) {
  proved require are_in_order(spans)
  claim packet == old packet + spans_bytes(0, spans)

  var end = 0
  for i, span in spans {
    invariant packet + spans_bytes(end, spans[i..]) == old packet + spans_bytes(0, spans)

    put_varint(edit packet, u32(span.from - end))
    put_varint(edit packet, u32(span.to - span.from))
    end = span.to
  }
}

fn put_holes(edit packet: List<u8>, top: u32, holes: [Hole]) {
  proved require descend_from(top + 1, holes)
  claim packet == old packet + holes_bytes(top + 1, holes)

  var end = Int(top) + 1
  for i, hole in holes {
    invariant packet + holes_bytes(end, holes[i..]) == old packet + holes_bytes(top + 1, holes)

    put_varint(edit packet, u32(end - 1 - hole.last))
    put_varint(edit packet, hole.last - hole.first)
    end = hole.first
  }
}

pub fn decode(packet: [u8]) -> Message fails Rejected {
  claim never panics
  claim if succeeds { is_well_formed(result) }

  // A packet is only accepted if it has the checksum that it ends with.
  claim if succeeds {
    packet.le32(packet.size - 4) == crc.crc32c(0, packet[..packet.size - 4])
  }

  claim every message: Message {
    if is_well_formed(message) and is_packet_of(packet, message) { succeeds and result == message }
  }

  contents = packet.slice(0, packet.size - checksum_size) else fail :damaged
  if packet.le32(contents.size) != crc.crc32c(0, contents) { fail :damaged }

  var input = cursor.new(contents)
  kind = input.u8() catch _ { fail :damaged }
  sensor = u32(read_up_to(edit input, u32.max_value()))
  minute = u32(read_up_to(edit input, u32.max_value()))
  body: Body = match kind {
    1 => read_piece(edit input)
    2 => :not_held
    3 => :request(read_spans(edit input))
    4 => :mark(:event, read_le32(edit input))
    5 => :mark(:unmarked, read_le32(edit input))
    6 => :release(read_le32(edit input))
    7 => :marking(:event, read_optional_time(edit input))
    8 => :marking(:unmarked, read_optional_time(edit input))
    9 => :catch_up(read_holes(edit input, minute))
    else => fail :damaged
  }

  if not input.is_at_end() { fail :damaged }
  Message { id: WindowId { sensor, minute }, body }
}

fn read_up_to(edit input: cursor.Cursor, limit: Size) -> Size fails Rejected {
  claim if succeeds {
    result <= limit and input.remaining() < (old input).remaining()
  }

  claim every number: Size {
    if number <= limit and (old input.rest).starts_with(leb128.encoding(number)) {
      succeeds and result == number and old input.rest == leb128.encoding(number) + input.rest
    }
  }

  number = input.varint_size() catch _ { fail :damaged }
  if number > limit { fail :damaged }
  number
}

fn read_le32(edit input: cursor.Cursor) -> u32 fails Rejected {
  input.le32() catch _ { fail :damaged }
}

fn read_optional_time(edit input: cursor.Cursor) -> u32? fails Rejected {
  if input.is_at_end() { none } else { read_le32(edit input) }
}

fn read_piece(edit input: cursor.Cursor) -> Body fails Rejected {
  claim every offset: Offset {
    every bytes: List<u8> {
      if 0 < bytes.size <= stream.max_size - offset
          and old input.rest == leb128.encoding(offset) + bytes {
        succeeds and result == :piece(offset, bytes) and input.rest.is_empty()
      }
    }
  }

  offset = read_up_to(edit input, stream.max_size)
  bytes = input.bytes(input.remaining()) catch _ { fail :damaged }
  if bytes.is_empty() or bytes.size > stream.max_size - offset { fail :damaged }
  :piece(offset, bytes.list())
}

fn read_spans(edit input: cursor.Cursor) -> List<Span> fails Rejected {
  claim if succeeds { are_in_order(result) and input.rest.is_empty() }
  claim every sent: List<Span> {
    if are_in_order(sent) and old input.rest == spans_bytes(0, sent) { succeeds and result == sent }
  }

  var spans = List<Span>(), end: Offset = 0
  while not input.is_at_end() {
    invariant are_in_order(spans) and end == (spans.last()?.to else 0)
    invariant every sent: List<Span> {
      if are_in_order(sent) and old input.rest == spans_bytes(0, sent) {
        spans.is_prefix_of(sent) and input.rest == spans_bytes(end, sent[spans.size..])
      }
    }

    from = end + read_up_to(edit input, stream.max_size - end)
    end = from + read_up_to(edit input, stream.max_size - from)
    if end == from { fail :damaged }
    spans.push(Span { from, to: end })
  }

  spans
}

fn read_holes(edit input: cursor.Cursor, top: u32) -> List<Hole> fails Rejected {
  claim if succeeds { descend_from(top + 1, result) and input.rest.is_empty() }
  claim every sent: List<Hole> {
    if descend_from(top + 1, sent) and old input.rest == holes_bytes(top + 1, sent) {
      succeeds and result == sent
    }
  }

  var holes = List<Hole>(), end = Int(top) + 1
  while not input.is_at_end() {
    invariant end == if holes.last() is some(hole) { Int(hole.first) } else { top + 1 }
    invariant every sent: List<Hole> {
      if descend_from(top + 1, sent) and old input.rest == holes_bytes(top + 1, sent) {
        holes.is_prefix_of(sent) and input.rest == holes_bytes(end, sent[holes.size..])
      }
    }

    if end == 0 { fail :damaged }
    last = end - 1 - read_up_to(edit input, end - 1)
    end = last - read_up_to(edit input, last)
    holes.push(Hole { first: u32(end), last: u32(last) })
  }

  holes
}
