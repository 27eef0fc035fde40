// The hillside end of the link, which records windows and decides what the radio sends next.
// This file has its state. Each of its three jobs has a part for its code, and one that spells out
// what its claims say.
part station/record, station/receive, station/send
part station/record_rules, station/receive_rules, station/send_rules

import sorted
import ../codec/stream
import ../marking { Marking }
import ../store/pages { Capacity }
import ../store/store { Order, RecentCount, Store }
import ../window_id { WindowId }
import ./answers { Answers }
import ./late { Late }
import ./live { Live }
import ./packet { Body, Hole, Message, Offset, Rejected, Span }
import ./requests { Requests }
import ./rough { Rough, after_detail }

// A rough version has to have at least a stream's header, or the post could draw nothing.
pub type RoughSize = Int where it >= stream.max_header_size

pub type LiveLimit = Int where it >= 1

pub type Station {
  rough_bytes: RoughSize,
  live_limit: LiveLimit?,
  store: Store,
  live: Live = Live.new(),
  late: Late = Late.new(),
  answers: Answers = Answers.new(),
  requests: Requests = Requests.new(),
}
  // A rough version or a request is in line with the events just while its window is held as one.
  claim every id: WindowId {
    @live.has_event(id) == (@live.has(id) and @store.marking(id) == :event)
  }
  claim every id: WindowId {
    @late.has_event(id) == (@late.has(id) and @store.marking(id) == :event)
  }
  claim every id: WindowId {
    @requests.has_event(id) == (@requests.has(id) and @store.marking(id) == :event)
  }

  // The store spares a window just while a request for it is waiting.
  claim every id: WindowId {
    @store.is_requested(id) == (@requests.has(id) and @store.marking(id) is not none)
  }

  // Each window that's held can give a rough version again.
  claim every id: WindowId {
    if @store.contents(id) is some(whole) { stream.checksum_size <= whole.size <= stream.max_size }
  }

  claim every pub method { @store.size() == (old @store).size() }
  claim every pub method except [receive] { store.spares_events(old @store, @store) }
  claim every pub method except [receive] { store.keeps_orders(old @store, @store) }
  claim every pub method except [record] { store.keeps_ages(old @store, @store) }
  claim every pub method { @store.recent_count == old @store.recent_count }
  claim every pub method except [record, mark, receive] { store.keeps_windows(old @store, @store) }
  claim every pub method except [record, next_packet] { @live.has_same_versions(old @live) }
  claim every pub method except [record, receive, next_packet] {
    every id: WindowId { @late.versions(id) == (old @late).versions(id) }
  }
  claim every pub method except [receive, next_packet] { identical(@answers, old @answers) }
  claim every pub method except [receive, next_packet] {
    @requests.has_same_requests(old @requests)
  }
  claim every pub method { requests.keeps_order(old @requests, @requests) }
  claim every pub method {
    every id: WindowId {
      (old self).marking(id) is none
        or @marking(id) is none
        or @store.priority(id) == (old @store).priority(id)
    }
  }
  claim every pub method {
    @rough_bytes == old @rough_bytes and @live_limit == old @live_limit
  }
  claim every pub method { store.keeps_contents(old @store, @store) }
  claim every pub method except [record] { keeps_to_its_streams(old self, self) }

pub spec fn Station.is_waiting(self, id: WindowId) -> Bool { @live.has(id) or @late.has(id) }

pub spec fn Station.would_obey(self, id: WindowId, marking: Marking, time: u32) -> Bool {
  @store.would_obey(id, Order { marking, time })
}

// Whether all that the station could send of a window is from this stream.
pub spec fn Station.agrees_with(self, id: WindowId, whole: [u8]) -> Bool {
  (@store.contents(id) is none or @store.contents(id) == some(whole))
    and every serial: Int {
      if @live.at(serial) is some(rough) and rough.id == id { rough.bytes.is_prefix_of(whole) }
    }
    and every rough in @late.versions(id) { rough.bytes.is_prefix_of(whole) }
}

// All that it could send of a window is still from one stream, if it was before.
pub spec fn keeps_to_its_streams(before: Station, after: Station) -> Bool {
  every id: WindowId {
    every whole: List<u8> {
      if before.agrees_with(id, whole) { after.agrees_with(id, whole) }
    }
  }
}

// The store's memory is all allocated here. Each window's rough version has `rough_bytes`, or less
// if that's enough to make it exact. With a `live_limit`, only that many of the newest go ahead of
// everything else, and any others that are waiting become late.
//
// A window is recent during the next `recent_count` recordings, and old after that. Among windows
// with the same marking, the old are evicted before the recent, however loud they are.
pub fn Station.new(
  store_bytes: Capacity,
  rough_bytes: RoughSize,
  live_limit: LiveLimit? = none,
  recent_count: RecentCount = 0,
) -> Station {
  claim store_bytes - 64 < result.store.size() <= store_bytes
  claim result.free_bytes() == result.store.size() and result.rough_bytes == rough_bytes
  claim result.backlog() == 0 and every id: WindowId { result.marking(id) is none }
  claim result.live_limit == live_limit and every id: WindowId { not result.late.has(id) }
  claim result.store.recent_count == recent_count
  claim result.answers.waiting().is_empty()
  claim every id: WindowId {
    every at: Int { not result.requests.wants(id, at) }
  }

  Station { rough_bytes, live_limit, store: Store.new(store_bytes, recent_count) }
}

// Returns none if the window isn't held.
pub fn Station.marking(self, id: WindowId) -> Marking? { @store.marking(id) }

// Marks a window as an event, or takes the mark off, whatever orders the post has sent. Returns
// false if it isn't held.
pub fn Station.mark(edit self, id: WindowId, marking: Marking) -> Bool {
  claim result == ((old self).marking(id) is not none)
  claim @marking(id) == if result { some(marking) } else { none }
  claim every other: WindowId { other == id or @marking(other) == (old self).marking(other) }

  is_held = @store.mark(id, marking)
  mark_in_lines(id, @store.marking(id), edit @live, edit @late, edit @requests)
  is_held
}

pub fn Station.free_bytes(self) -> Size { @store.free_bytes() }

// How many rough versions are waiting, live or late. If this keeps growing, the link has too little
// room for them.
pub fn Station.backlog(self) -> Size { @live.size() + @late.size() }

// How many of the waiting rough versions are late.
pub fn Station.late_backlog(self) -> Size { @late.size() }

// Where a window's stream ends. If it isn't held, that's the furthest that any could.
fn Station.end_of(self, id: WindowId) -> Offset {
  Offset(@store.stream_size(id) else stream.max_size)
}

// Moves a window to its place in each line that puts events first, once its marking in the store
// has changed.
fn mark_in_lines(
  id: WindowId,
  marking: Marking?,
  edit live_line: Live,
  edit late_line: Late,
  edit request_line: Requests,
) {
  live_line.mark(id, marking)
  late_line.mark(id, marking)
  request_line.mark(id, marking)
}

// Every request is made, changed and ended here, so that the store stays in step. The store has to
// keep its own note of which windows are requested, or each eviction would search past them all.
fn Station.put_request(edit self, id: WindowId, take spans: List<Span>) {
  proved require packet.are_in_order(spans)

  marking = @store.marking(id)
  @requests.put(id, spans, marking)
  if marking is not none { @store.set_requested(id, @requests.has(id)) }
}
