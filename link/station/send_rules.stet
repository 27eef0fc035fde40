// What the claims in send.stet say. `before` and `after` are the station on each side of a call,
// and `sent` is the packet that it returned, as the post reads it.
part of station

// ---- The order of sending

spec fn sends_in_order(before: Station, after: Station, sent: Message?, room: Int) -> Bool {
  sends_live_first(before, after, sent, room)
    and sends_answers_next(before, after, sent)
    and sends_late_and_detail_last(before, after, sent)
    and if sent is none and room >= packet.min_room { after.owes_nothing() }
}

// While a live rough version is waiting, nothing else is sent, and it waits for nothing but room.
spec fn sends_live_first(before: Station, after: Station, sent: Message?, room: Int) -> Bool {
  if before.live.size() > 0 and sent is some(message) {
    live.sends_first(before.live, after.live, message) and before.has_right_live_first()
  } else {
    identical(after.live, before.live) and (before.live.size() == 0 or room < packet.min_room)
  }
}

// However slow the link is, a live event only waits for newer live events, and any other live
// window only for live events and newer live windows.
spec fn Station.has_right_live_first(self) -> Bool {
  @live.first_serial() is some(first) and @live.at(first) is some(rough) and every serial: Int {
    if @live.at(serial) is some(other) {
      (@marking(rough.id) == :event, first) >= (@marking(other.id) == :event, serial)
    }
  }
}

// Next comes the answer that's been owed longest, and only sending it takes it out of line.
spec fn sends_answers_next(before: Station, after: Station, sent: Message?) -> Bool {
  if before.live.size() == 0
      and before.answers.waiting().first() is some(id)
      and sent is some(message) {
    message.id == id
      and before.is_true_answer(message)
      and after.answers.waiting() == before.answers.waiting()[1..]
      and identical(after.requests, before.requests)
  } else {
    identical(after.answers, before.answers)
  }
}

spec fn Station.is_true_answer(self, message: Message) -> Bool {
  match message.body {
    :marking(marking, time) =>
      @marking(message.id) == marking and time == @store.newest_order(message.id)?.time
    :not_held => @marking(message.id) is none
    :piece(_, _) | :request(_) | :mark(_, _) | :release(_) | :catch_up(_) => false
  }
}

// Otherwise an event's late rough version goes. Then a request is served, and another late one only
// goes once no request has anything to get.
spec fn sends_late_and_detail_last(before: Station, after: Station, sent: Message?) -> Bool {
  if before.live.size() == 0 and before.answers.waiting().is_empty() and sent is some(message) {
    is_first_late =
      before.late.first() == message.id and late.sends_next(before.late, after.late, message)
    if any id: WindowId { before.late.has(id) and before.marking(id) == :event } {
      before.marking(message.id) == :event and is_first_late
    } else {
      (before.has_turn(message.id) and before.serves_request(message, after.late))
        or (before.owes_no_detail() and is_first_late)
    }
  } else {
    identical(after.late, before.late)
  }
}

// Requests for events go first, and each kind in the order that they came.
spec fn Station.has_turn(self, id: WindowId) -> Bool {
  @requests.has(id) and every other: WindowId {
    if other != id and not @owes_nothing_for(other) {
      if (@marking(id) == :event) == (@marking(other) == :event) {
        @requests.came_before(id, other)
      } else {
        @marking(id) == :event
      }
    }
  }
}

// If a request's window isn't held, it gets any late rough version. Otherwise a piece has only
// bytes that were asked for, as the store was given them.
spec fn Station.serves_request(self, message: Message, late_after: Late) -> Bool {
  if @marking(message.id) is none and @late.has(message.id) {
    late.sends_next(@late, late_after, message)
  } else {
    @is_owed(message) and late_skips_detail(@late, late_after, message)
  }
}

// Late rough versions skip what the message carries for them, and nothing else.
spec fn late_skips_detail(before: Late, after: Late, message: Message) -> Bool {
  :piece(from, piece) = message.body else return identical(after, before)
  after.versions(message.id) == after_detail(before.versions(message.id), from, piece)
    and late.keeps_others(before, after, message.id)
}

// ---- What a station owes

spec fn Station.is_owed(self, message: Message) -> Bool {
  match message.body {
    :piece(from, piece) => @store.contents(message.id) is some(whole)
      and appears_at(whole, piece, from)
      and every at in from..from + piece.size { @requests.wants(message.id, at) }
    :not_held => @marking(message.id) is none
    :marking(_, _) | :request(_) | :mark(_, _) | :release(_) | :catch_up(_) => false
  }
}

// All that's wanted of a window is past the end of its stream, which is held.
spec fn Station.owes_nothing_for(self, id: WindowId) -> Bool {
  every at: Int {
    if @requests.wants(id, at) { @store.stream_size(id) is some(size) and at >= size }
  }
}

spec fn Station.owes_no_detail(self) -> Bool {
  every id: WindowId { @owes_nothing_for(id) }
}

spec fn Station.owes_nothing(self) -> Bool {
  @answers.waiting().is_empty()
    and @requests.first() is none
    and every id: WindowId { not @is_waiting(id) }
}

// A byte that was asked for stays owed until it's sent, as long as the store has it.
spec fn still_owes_unsent_bytes(before: Station, after: Station, sent: Message?) -> Bool {
  every id: WindowId {
    every at: Int {
      is_sent = sent is some(message) and message.carries(id, at)
      is_owed = before.requests.wants(id, at) and not is_sent
      if after.requests.wants(id, at) {
        is_owed
      } else {
        not is_owed or at >= (before.store.stream_size(id) else 0)
      }
    }
  }
}

// All that was wanted still is, except for bytes past the end of a stream that's held.
spec fn only_drops_bytes_past_end(before: Station, after: Station) -> Bool {
  every id: WindowId {
    every at: Int {
      if after.requests.wants(id, at) {
        before.requests.wants(id, at)
      } else {
        not before.requests.wants(id, at)
          or (before.store.stream_size(id) is some(end) and at >= end)
      }
    }
  }
}

// ---- The harm that no packet does

// It only calls a window an event if that's held as one, and a piece has its stream's own bytes.
spec fn Station.is_truthful(self, message: Message) -> Bool {
  (if message.body is :marking(:event, _) { @marking(message.id) == :event })
    and every whole: List<u8> {
      if @agrees_with(message.id, whole) and message.body is :piece(from, piece) {
        appears_at(whole, piece, from)
      }
    }
}

// However long the outage was, only the present, answers and other events keep a quake's rough
// version waiting, or its requested detail.
spec fn Station.delays_no_event(self, message: Message) -> Bool {
  is_for_event = @marking(message.id) == :event
  is_live = @live.first() is some(rough) and rough.goes_on_in(message)
  is_late = @late.versions(message.id).last() is some(rough) and rough.goes_on_in(message)
  every id: WindowId {
    if @marking(id) == :event {
      (if @is_waiting(id) and message.body is :piece(_, _) {
        is_live or (is_for_event and is_late)
      })
        and if not @owes_nothing_for(id) and @live.size() == 0 and @answers.waiting().is_empty() {
          is_for_event
        }
    }
  }
}

// A request is never turned down while the station has anything of its window to send.
spec fn Station.refuses_nothing_it_has(self, message: Message) -> Bool {
  if @answers.waiting().is_empty() and message.body is :not_held {
    @marking(message.id) is none and not @is_waiting(message.id)
  }
}

// ---- What sending leaves alone

// They differ at most in what's still waiting, and so in which windows the store spares. The
// requests that are left keep their order.
spec fn differ_only_in_lines(before: Station, after: Station) -> Bool {
  (after.rough_bytes, after.live_limit) == (before.rough_bytes, before.live_limit)
    and store.keeps_windows(before.store, after.store)
    and requests.keeps_events(before.requests, after.requests)
    and requests.keeps_order(before.requests, after.requests)
}

// Of their lines, only the requests may differ.
spec fn differ_only_in_requests(before: Station, after: Station) -> Bool {
  differ_only_in_lines(before, after)
    and identical(after.live, before.live)
    and identical(after.late, before.late)
    and identical(after.answers, before.answers)
}
