// Choosing the next packet for the radio.
part of station

// Returns the next packet to send, of at most `room` bytes. Returns none if there's nothing to
// send, or too little room for it.
pub fn Station.next_packet(edit self, room: Size) -> List<u8>? {
  // The exception is the same as in `receive`. Sending only moves entries, and adds none.
  claim never panics except [sorted.SortedMap.count_one_more]
  claim if result is some(bytes) { bytes.size <= room and packet.decode(bytes) succeeds }

  // While a live rough version is waiting, nothing else is sent.
  claim if (old @live).size() > 0 and result is some(bytes) {
    (old self).sends_live(packet.decode(bytes), @live)
  } else {
    identical(@live, old @live)
  }

  // It waits for nothing but room.
  claim if (old @live).size() > 0 and room >= packet.min_room { result is not none }

  // Next comes the answer that's been owed longest, and only sending it takes it out of line.
  claim if (old @live).size() == 0
      and (old @answers).waiting().first() is some(id)
      and result is some(bytes) {
    packet.decode(bytes).id == id
      and (old self).is_true_answer(packet.decode(bytes))
      and @answers.waiting() == (old @answers).waiting()[1..]
      and identical(@requests, old @requests)
  } else {
    identical(@answers, old @answers)
  }

  // No packet calls a window an event unless it's held as one.
  claim if result is some(bytes) and packet.decode(bytes).body is :marking(:event, _) {
    @marking(packet.decode(bytes).id) == :event
  }

  // Otherwise an event's late rough version goes. Then a request is served, and another late one
  // only goes once no request has anything to get.
  claim if (old @live).size() == 0
      and (old @answers).waiting().is_empty()
      and result is some(bytes) {
    message = packet.decode(bytes)
    is_first_late = (old @late).first() == message.id and late.sends_next(old @late, @late, message)
    if any id: WindowId { (old @late).has(id) and @marking(id) == :event } {
      @marking(message.id) == :event and is_first_late
    } else {
      (old self).serves_request(message, @late) or ((old self).owes_no_detail() and is_first_late)
    }
  } else {
    identical(@late, old @late)
  }

  // However long the outage was, only the present, answers and other events keep a quake waiting.
  claim every id: WindowId {
    if (old self).is_waiting(id) and @marking(id) == :event and result is some(bytes) {
      message = packet.decode(bytes)
      if message.body is :piece(_, _) {
        ((old @live).first() is some(rough) and rough.goes_on_in(message))
          or (@marking(message.id) == :event
            and (old @late).versions(message.id).last() is some(rough)
            and rough.goes_on_in(message))
      }
    }
  }

  // Only the present, answers and other events keep an event's requested detail waiting.
  claim every id: WindowId {
    if not (old self).owes_nothing_for(id)
        and @marking(id) == :event
        and (old @live).size() == 0
        and (old @answers).waiting().is_empty()
        and result is some(bytes) {
      @marking(packet.decode(bytes).id) == :event
    }
  }

  // A request is never turned down while the station has anything of its window to send.
  claim if (old @answers).waiting().is_empty()
      and result is some(bytes)
      and packet.decode(bytes).body is :not_held {
    id = packet.decode(bytes).id
    @marking(id) is none and not (old self).is_waiting(id)
  }

  claim if result is some(bytes) {
    still_owes_unsent_bytes(old self, self, packet.decode(bytes))
  } else {
    still_owes_unsent_bytes(old self, self, none)
  }

  claim if result is some(bytes) {
    message = packet.decode(bytes)
    every whole: List<u8> {
      if (old self).agrees_with(message.id, whole) and message.body is :piece(from, piece) {
        appears_at(whole, piece, from)
      }
    }
  }

  // Given room, the station only falls silent when it owes nothing.
  claim if result is none and room >= packet.min_room {
    @answers.waiting().is_empty()
      and @requests.first() is none
      and every id: WindowId { not @is_waiting(id) }
  }

  message = try @next_message(room)

  // An observer may have asked for a window before all of its rough version had come, so any piece
  // counts toward a request.
  if message.body is :piece(from, piece) {
    @cross_off(message.id, Span { from, to: from + piece.size })
  }

  prove packet.is_well_formed(message)
  prove packet.decode(packet.encode(message)) == message and packet.encode(message).size <= room
  packet.encode(message)
}

// The order of sending. If the message whose turn it is doesn't fit, nothing goes in its place.
fn Station.next_message(edit self, room: Size) -> Message? {
  if @live.size() > 0 { return @live.next_piece(room) }
  if @answers.first() is some(id) { return @next_answer(id, room) }
  if @late.first_event() is some(id) { return @late.next_piece(id, room) }
  if @next_request() is some((id, span)) { return @serve_request(id, span, room) }
  @late.next_piece(try @late.first(), room)
}

spec fn Station.is_true_answer(self, message: Message) -> Bool {
  match message.body {
    :marking(marking, time) =>
      @marking(message.id) == marking and time == @store.newest_order(message.id)?.time
    :not_held => @marking(message.id) is none
    :piece(_, _) | :request(_) | :mark(_, _) | :release(_) | :catch_up(_) => false
  }
}

// The message has the next bytes of the first live rough version in line. However slow the link is,
// a live event only waits for newer live events, and any other live window only for live events and
// newer live windows.
spec fn Station.sends_live(self, message: Message, live_after: Live) -> Bool {
  @live.first_serial() is some(first)
    and @live.at(first) is some(rough)
    and live.sends_first(@live, live_after, message)
    and every serial: Int {
      if @live.at(serial) is some(other) {
        (@marking(rough.id) == :event, first) >= (@marking(other.id) == :event, serial)
      }
    }
}

// The message is for the request whose turn it is. If its window isn't held, that gets any late
// rough version. Otherwise a piece has only bytes that were asked for, as the store was given them.
spec fn Station.serves_request(self, message: Message, late_after: Late) -> Bool {
  @has_turn(message.id)
    and if @marking(message.id) is none and @late.has(message.id) {
      late.sends_next(@late, late_after, message)
    } else {
      @is_owed(message) and sends_detail(@late, late_after, message)
    }
}

// Requests for events go first, and each kind in the order that they came.
spec fn Station.has_turn(self, id: WindowId) -> Bool {
  @requests.has(id) and every other: WindowId {
    if other != id and not @owes_nothing_for(other) {
      if (@marking(id) == :event) == (@marking(other) == :event) {
        @requests.came_before(id, other)
      } else {
        @marking(id) == :event
      }
    }
  }
}

spec fn Station.is_owed(self, message: Message) -> Bool {
  match message.body {
    :piece(from, piece) => @store.contents(message.id) is some(whole)
      and appears_at(whole, piece, from)
      and every at in from..from + piece.size { @requests.wants(message.id, at) }
    :not_held => @marking(message.id) is none
    :marking(_, _) | :request(_) | :mark(_, _) | :release(_) | :catch_up(_) => false
  }
}

// All that's wanted of a window is past the end of its stream, which is held.
spec fn Station.owes_nothing_for(self, id: WindowId) -> Bool {
  every at: Int {
    if @requests.wants(id, at) { @store.stream_size(id) is some(size) and at >= size }
  }
}

spec fn Station.owes_no_detail(self) -> Bool {
  every id: WindowId { @owes_nothing_for(id) }
}

// Late rough versions skip what the message carries for them, and nothing else.
spec fn sends_detail(before: Late, after: Late, message: Message) -> Bool {
  :piece(from, piece) = message.body else return identical(after, before)
  after.versions(message.id) == after_detail(before.versions(message.id), from, piece)
    and late.keeps_others(before, after, message.id)
}

// A byte that was asked for stays owed until it's sent, as long as the store has it.
spec fn still_owes_unsent_bytes(before: Station, after: Station, sent: Message?) -> Bool {
  every id: WindowId {
    every at: Int {
      is_sent = sent is some(message) and message.carries(id, at)
      is_owed = before.requests.wants(id, at) and not is_sent
      if after.requests.wants(id, at) {
        is_owed
      } else {
        not is_owed or at >= (before.store.stream_size(id) else 0)
      }
    }
  }
}

// All that was wanted still is, except for bytes past the end of a stream that's held.
spec fn only_drops_bytes_past_end(before: Station, after: Station) -> Bool {
  every id: WindowId {
    every at: Int {
      if after.requests.wants(id, at) {
        before.requests.wants(id, at)
      } else {
        not before.requests.wants(id, at)
          or (before.store.stream_size(id) is some(end) and at >= end)
      }
    }
  }
}

// They differ at most in what's still wanted, and so in which windows the store spares. The
// requests that are left keep their order.
spec fn differ_only_in_requests(before: Station, after: Station) -> Bool {
  (after.rough_bytes, after.live_limit) == (before.rough_bytes, before.live_limit)
    and identical(after.live, before.live)
    and identical(after.late, before.late)
    and identical(after.answers, before.answers)
    and store.keeps_windows(before.store, after.store)
    and requests.keeps_events(before.requests, after.requests)
    and requests.keeps_order(before.requests, after.requests)
}

fn Station.next_answer(edit self, id: WindowId, room: Size) -> Message? {
  claim identical(self, Station { ..old self, answers: @answers })

  body: Body = match @marking(id) {
    some(marking) => :marking(marking, @store.newest_order(id)?.time)
    none => :not_held
  }

  message = Message { id, body }
  if packet.encode(message).size > room { return none }
  @answers.remove(id)
  message
}

// The request whose turn it is, with the next bytes that it wants. One that only wants what's past
// its stream's end is dropped when its turn comes. A post that hasn't heard the size asks for that.
fn Station.next_request(edit self) -> (WindowId, Span)? {
  claim differ_only_in_requests(old self, self) and only_drops_bytes_past_end(old self, self)
  claim result == @requests.first()
  claim if result is some((id, span)) {
    (old self).has_turn(id) and span.from < @end_of(id)
  } else {
    (old self).owes_no_detail()
  }

  while @requests.first() is some((id, span)) {
    decreases @requests.size()
    invariant differ_only_in_requests(old self, self) and only_drops_bytes_past_end(old self, self)

    if span.from < @end_of(id) { return (id, span) }
    @put_request(id, [])
  }

  none
}

// A late rough version has its own bytes, which are all that's left of a window that isn't held.
fn Station.serve_request(edit self, id: WindowId, span: Span, room: Size) -> Message? {
  if @marking(id) is not none { return @next_detail(id, span, room) }
  if @late.has(id) { return @late.next_piece(id, room) }
  @next_refusal(id, room)
}

fn Station.next_detail(edit self, id: WindowId, span: Span, room: Size) -> Message? {
  to = try packet.piece_end(id, span.from, min(span.to, @end_of(id)), room)
  piece = @store.read(id, span.from, to)
  @late.cross_off(id, span.from, piece)
  Message { id, body: :piece(span.from, piece) }
}

fn Station.next_refusal(edit self, id: WindowId, room: Size) -> Message? {
  if room < packet.frame_size(id) { return none }
  @put_request(id, [])
  Message { id, body: :not_held }
}

// What's wanted past a stream's end goes too, or it would keep an answered request in line.
fn Station.cross_off(edit self, id: WindowId, sent: Span) {
  claim differ_only_in_requests(old self, self)
    and requests.keeps_others(old @requests, @requests, id)
  claim every at: Int {
    is_owed = (old @requests).wants(id, at) and not (sent.from <= at < sent.to)
    @requests.wants(id, at) == (is_owed and at < (@store.stream_size(id) else stream.max_size))
  }

  if @requests.has(id) {
    @put_request(id, @requests.left_after(id, sent, @end_of(id)))
  }
}
