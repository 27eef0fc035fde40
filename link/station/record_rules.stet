// What the claims in record.stet say. `before` and `after` are the station on each side of a call
// that recorded the window `id`.
part of station

// This is the newest live rough version, and the others are left alone, except that the earliest
// becomes late if there are too many.
spec fn queues_rough_version(before: Station, after: Station, rough: Rough) -> Bool {
  is_over = before.live_limit is some(limit) and before.live.size() >= limit
  made_late = if is_over { before.live.earliest_serial() } else { none }
  after.live.last_serial == before.live.last_serial + 1
    and after.live.at(after.live.last_serial) == rough
    and (every serial: Int {
      serial == after.live.last_serial
        or after.live.at(serial) == if serial == made_late { none } else { before.live.at(serial) }
    })
    and every other: WindowId {
      if made_late is some(serial)
          and before.live.at(serial) is some(earliest)
          and earliest.id == other {
        after.late.versions(other) == before.late.versions(other) + [earliest]
      } else {
        after.late.versions(other) == before.late.versions(other)
      }
    }
}

// The store is offered the whole stream. If it has room, the window starts afresh there, and is
// ranked by its true peak.
spec fn offers_to_store(
  before: Station,
  after: Station,
  id: WindowId,
  encoded: stream.Encoded,
  marking: Marking,
  receipt: Receipt,
) -> Bool {
  receipt.exact_bytes == encoded.bytes.size
    and receipt.is_held == before.store.has_room_for(encoded.bytes.size, marking)
    and after.marking(id) == (if receipt.is_held { some(marking) } else { none })
    and after.store.newest_order(id) is none
    and if receipt.is_held {
      after.store.contents(id) == some(encoded.bytes)
        and after.store.age(id) == 0
        and after.store.priority(id) == (encoded.peak.bit_width(), id.minute)
    }
}

// All that it could send of a window is still from one stream, unless this id had another.
spec fn mixes_no_streams(
  before: Station,
  after: Station,
  id: WindowId,
  recorded: List<u8>,
) -> Bool {
  every other: WindowId {
    every whole: List<u8> {
      if before.agrees_with(other, whole) and (other != id or whole == recorded) {
        after.agrees_with(other, whole)
      }
    }
  }
}

// Every other window is reported as evicted, or else keeps its mark and is one recording older,
// even if the new one isn't held.
spec fn ages_or_evicts_the_others(
  before: Station,
  after: Station,
  id: WindowId,
  evicted: [WindowId],
) -> Bool {
  every other: WindowId {
    if other != id {
      after.marking(other) == (if evicted.has(other) { none } else { before.marking(other) })
        and if after.store.age(other) is some(age) { before.store.age(other) == age - 1 }
    }
  }
}

spec fn evicts_in_order(
  before: Station,
  after: Station,
  id: WindowId,
  evicted: [WindowId],
) -> Bool {
  every gone in evicted {
    every kept: WindowId {
      if kept != id and after.marking(kept) == before.marking(gone) {
        before.store.may_go_before(gone, kept)
      }
    }
  }
}

// A window with a waiting request is never evicted while one of its group with none remains.
spec fn spares_requested_windows(
  before: Station,
  after: Station,
  id: WindowId,
  evicted: [WindowId],
) -> Bool {
  every gone in evicted {
    every kept: WindowId {
      if before.requests.has(gone)
          and kept != id
          and after.marking(kept) == before.marking(gone)
          and before.store.is_recent(kept) == before.store.is_recent(gone) {
        before.requests.has(kept)
      }
    }
  }
}

// A recent window only goes once every old one has, apart from the events that have to outlast it.
spec fn spares_recent_windows(
  before: Station,
  after: Station,
  id: WindowId,
  evicted: [WindowId],
) -> Bool {
  every gone in evicted {
    every kept: WindowId {
      if before.store.is_recent(gone) and kept != id and after.marking(kept) is not none {
        before.store.is_recent(kept)
          or (before.marking(gone) == :unmarked and after.marking(kept) == :event)
      }
    }
  }
}
