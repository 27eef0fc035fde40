// What the claims in receive.stet say. `before` and `after` are the station on each side of a call
// that accepted `message`.
part of station

// Every packet from the post is accepted, unless it releases another recording than the one that's
// held.
spec fn Station.accepts(self, message: Message) -> Bool {
  match message.body {
    :request(_) | :mark(_, _) | :catch_up(_) => true
    :release(checksum) => if @store.contents(message.id) is some(whole) {
      checksum_in(whole) == checksum
    }
    :piece(_, _) | :not_held | :marking(_, _) => false
  }
}

spec fn checksum_in(whole: [u8]) -> u32? { whole.le32(whole.size - 4) }

// It changes the one window that it names, and an order only does if it's the newest.
spec fn changes_only_its_window(before: Station, after: Station, message: Message) -> Bool {
  every id: WindowId {
    (after.marking(id), after.store.newest_order(id)) == match message.body {
      :mark(marking, time) if id == message.id and before.would_obey(id, marking, time) =>
        (some(marking), some(Order { marking, time }))
      :release(_) if id == message.id => (none, none)
      else => (before.marking(id), before.store.newest_order(id))
    }
  }
}

// Detail is only owed once it's been asked for. A request replaces the last for its window, or else
// joins the back of the line.
spec fn owes_what_was_asked(before: Station, after: Station, message: Message) -> Bool {
  id = message.id
  requests.keeps_others(before.requests, after.requests, id)
    and (every at: Int {
      after.requests.wants(id, at) == match message.body {
        :request(spans) => packet.covers(spans, at)
        :release(_) => false
        else => before.requests.wants(id, at)
      }
    })
    and if after.requests.has(id) and not before.requests.has(id) {
      every other: WindowId {
        not before.requests.has(other) or after.requests.came_before(other, id)
      }
    }
}

// Every order is owed an answer, obeyed or not. One that's waiting keeps its place.
spec fn owes_an_answer_to_each_order(before: Station, after: Station, message: Message) -> Bool {
  owed = before.answers.waiting()
  after.answers.waiting() == match message.body {
    :mark(_, _) if not owed.has(message.id) => owed + [message.id]
    :release(_) => owed.filter(id => id != message.id)
    else => owed
  }
}

// A catch-up queues the whole rough version of each window that it names, if that's held and isn't
// waiting. Only a release takes any away, and only those of the recording that it names.
spec fn queues_missed_and_cancels_released(
  before: Station,
  after: Station,
  message: Message,
) -> Bool {
  every id: WindowId {
    versions = before.late.versions(id)
    match message.body {
      :catch_up(holes) if before.is_missed(id, message.id.sensor, holes) =>
        after.has_whole_rough(id)
      :release(checksum) if id == message.id =>
        after.late.versions(id) == versions.filter(rough => rough.checksum != checksum)
      else => after.late.versions(id) == versions
    }
  }
}

spec fn Station.is_missed(self, id: WindowId, sensor: u32, holes: [Hole]) -> Bool {
  id.sensor == sensor
    and packet.has_minute(holes, id.minute)
    and @marking(id) is not none
    and not @is_waiting(id)
}

spec fn Station.has_whole_rough(self, id: WindowId) -> Bool {
  @late.versions(id) is [rough] and @is_whole_rough(rough)
}

spec fn Station.is_whole_rough(self, rough: Rough) -> Bool {
  @store.contents(rough.id) is some(whole)
    and rough.sent == 0
    and rough.bytes == whole[..min(whole.size, @rough_bytes)]
    and checksum_in(whole) == rough.checksum
}

// No window leaves the store unless the post has said that it has all of it. An event stays one,
// unless the packet unmarks or releases that very window.
spec fn loses_no_window_or_mark_unasked(before: Station, after: Station, message: Message) -> Bool {
  every id: WindowId {
    (if before.marking(id) is not none and after.marking(id) is none {
      before.store.contents(id) is some(whole)
        and checksum_in(whole) is some(checksum)
        and message == Message { id, body: :release(checksum) }
    })
      and if before.marking(id) == :event and after.marking(id) != :event {
        message.id == id and message.body is :mark(:unmarked, _) | :release(_)
      }
  }
}
