// Choosing the next packet for the radio.
part of station

// The order of sending. If the message whose turn it is doesn't fit, nothing goes in its place.
fn Station.next_message(edit self, room: Size) -> Message? {
  claim sends_in_order(old self, self, result, room)
  claim differ_only_in_lines(old self, self) and still_owes_unsent_bytes(old self, self, none)
  claim keeps_to_its_streams(old self, self)
  claim if result is some(message) { message.fits(room) or packet.encode(message).size <= room }

  if @live.size() > 0 { return @live.next_piece(room) }
  if @answers.first() is some(id) { return @next_answer(id, room) }
  if @late.first_event() is some(id) { return @late.next_piece(id, room) }
  if @next_request() is some((id, span)) { return @serve_request(id, span, room) }
  @late.next_piece(try @late.first(), room)
}

// Returns the next packet to send, of at most `room` bytes. Returns none if there's nothing to
// send, or too little room for it.
pub fn Station.next_packet(edit self, room: Size) -> List<u8>? {
  // The exception is a SortedMap's limit of 2^48 entries, which sending can't reach. It only puts
  // an entry in where it has just taken one out: when a request ends and its window's rank changes,
  // and when a reused id's earlier rough version takes over among the events. But the prover can't
  // rule the limit out for `put`, even if it's told that the map has under 1,000 entries.
  claim never panics except [sorted.SortedMap.count_one_more]

  spec sent = if result is some(bytes) { some(packet.decode(bytes)) } else { none }
  claim if result is some(bytes) { bytes.size <= room and packet.decode(bytes) succeeds }
  claim sends_in_order(old self, self, sent, room)
  claim still_owes_unsent_bytes(old self, self, sent)
  claim if sent is some(message) { (old self).is_truthful(message) }
  claim if sent is some(message) { (old self).delays_no_event(message) }
  claim if sent is some(message) { (old self).refuses_nothing_it_has(message) }

  message = try @next_message(room)

  // An observer may have asked for a window before all of its rough version had come, so any piece
  // counts toward a request.
  if message.body is :piece(from, piece) {
    @cross_off(message.id, Span { from, to: from + piece.size })
  }

  prove packet.is_well_formed(message)
  prove packet.decode(packet.encode(message)) == message and packet.encode(message).size <= room
  packet.encode(message)
}

fn Station.next_answer(edit self, id: WindowId, room: Size) -> Message? {
  claim identical(self, Station { ..old self, answers: @answers })

  body: Body = match @marking(id) {
    some(marking) => :marking(marking, @store.newest_order(id)?.time)
    none => :not_held
  }

  message = Message { id, body }
  if packet.encode(message).size > room { return none }
  @answers.remove(id)
  message
}

// The request whose turn it is, with the next bytes that it wants. One that only wants what's past
// its stream's end is dropped when its turn comes. A post that hasn't heard the size may send one.
fn Station.next_request(edit self) -> (WindowId, Span)? {
  claim differ_only_in_requests(old self, self) and only_drops_bytes_past_end(old self, self)
  claim result == @requests.first()
  claim if result is some((id, span)) {
    (old self).has_turn(id) and span.from < @end_of(id)
  } else {
    (old self).owes_no_detail()
  }

  while @requests.first() is some((id, span)) {
    decreases @requests.size()
    invariant differ_only_in_requests(old self, self) and only_drops_bytes_past_end(old self, self)

    if span.from < @end_of(id) { return (id, span) }
    @put_request(id, [])
  }

  none
}

// A late rough version has its own bytes, which are all that's left of a window that isn't held.
fn Station.serve_request(edit self, id: WindowId, span: Span, room: Size) -> Message? {
  proved require span.from < @end_of(id)
    and every at in span.from..span.to { @requests.wants(id, at) }
  claim differ_only_in_lines(old self, self) and still_owes_unsent_bytes(old self, self, none)
  claim identical(@live, old @live) and identical(@answers, old @answers)
  claim if result is some(message) {
    message.id == id and (old self).serves_request(message, @late) and message.fits(room)
  } else {
    identical(self, old self) and room < packet.min_room
  }

  if @marking(id) is not none { return @next_detail(id, span, room) }
  if @late.has(id) { return @late.next_piece(id, room) }
  @next_refusal(id, room)
}

fn Station.next_detail(edit self, id: WindowId, span: Span, room: Size) -> Message? {
  proved require @store.stream_size(id) is some(size) and span.from < size

  to = try packet.piece_end(id, span.from, min(span.to, @end_of(id)), room)
  piece = @store.read(id, span.from, to)
  @late.cross_off(id, span.from, piece)
  Message { id, body: :piece(span.from, piece) }
}

fn Station.next_refusal(edit self, id: WindowId, room: Size) -> Message? {
  if room < packet.frame_size(id) { return none }
  @put_request(id, [])
  Message { id, body: :not_held }
}

// What's wanted past a stream's end goes too, or it would keep an answered request in line.
fn Station.cross_off(edit self, id: WindowId, sent: Span) {
  claim differ_only_in_requests(old self, self)
    and requests.keeps_others(old @requests, @requests, id)
  claim every at: Int {
    is_owed = (old @requests).wants(id, at) and not (sent.from <= at < sent.to)
    @requests.wants(id, at) == (is_owed and at < (@store.stream_size(id) else stream.max_size))
  }

  if @requests.has(id) {
    @put_request(id, @requests.left_after(id, sent, @end_of(id)))
  }
}
