// The format, as the bytes that each message has to have. `encode` is proved to write them, and
// `decode` to read them back.
part of packet

spec fn is_packet_of(packet: [u8], message: Message) -> Bool {
  size = packet.size - 4
  size >= 0
    and packet[..size] == contents_of(message)
    and packet.le32(size) == crc.crc32c_of(0, packet[..size])
}

spec fn contents_of(message: Message) -> List<u8> {
  [kind_of(message.body)]
    + leb128.encoding(message.id.sensor)
    + leb128.encoding(message.id.minute)
    + body_bytes(message)
}

spec fn body_bytes(message: Message) -> List<u8> {
  match message.body {
    :piece(offset, bytes) => leb128.encoding(offset) + bytes
    :request(spans) => spans_bytes(0, spans)
    :catch_up(holes) => holes_bytes(message.id.minute + 1, holes)
    :mark(_, time) | :marking(_, some(time)) => time.le_bytes().list()
    :release(checksum) => checksum.le_bytes().list()
    :not_held | :marking(_, none) => []
  }
}

// The bytes of the spans that follow one that ended at `end`.
spec fn spans_bytes(end: Int, spans: [Span]) -> List<u8> {
  claim result.is_empty() == spans.is_empty()

  first = spans.first() else return []
  leb128.encoding(max(first.from - end, 0))
    + leb128.encoding(first.to - first.from)
    + spans_bytes(first.to, spans[1..])
}

proof fn one_more_span(end: Int, spans: [Span], next: Span) {
  claim spans_bytes(end, spans + [next])
    == spans_bytes(end, spans) + spans_bytes(spans.last()?.to else end, [next])

  if spans.first() is some(first) { one_more_span(first.to, spans[1..], next) }
}

pub proof fn first_spans_cover(spans: [Span], count: Int) {
  require are_in_order(spans), 0 < count <= spans.size
  claim every at: Int {
    covers(spans[..count], at) == (covers(spans, at) and at < spans[count - 1].to)
  }
}

// The bytes of the holes that follow one whose first minute was `end`.
spec fn holes_bytes(end: Int, holes: [Hole]) -> List<u8> {
  claim result.is_empty() == holes.is_empty()

  hole = holes.first() else return []
  leb128.encoding(max(end - 1 - hole.last, 0))
    + leb128.encoding(hole.last - hole.first)
    + holes_bytes(hole.first, holes[1..])
}

proof fn one_more_hole(end: Int, holes: [Hole], next: Hole) {
  claim holes_bytes(end, holes + [next])
    == holes_bytes(end, holes)
      + holes_bytes(if holes.last() is some(hole) { Int(hole.first) } else { end }, [next])

  if holes.first() is some(hole) { one_more_hole(hole.first, holes[1..], next) }
}
