// The hillside end of the link, which records windows and decides what the radio sends next.
import sorted
import ../codec/stream
import ../marking { Marking }
import ../store/pages { Capacity }
import ../store/store { Order, RecentCount, Store }
import ../window_id { WindowId }
import ./answers { Answers }
import ./late { Late }
import ./live { Live }
import ./packet { Body, Hole, Message, Offset, Rejected, Span }
import ./requests { Requests }
import ./rough { Rough, after_detail }

// A rough version has to have at least a stream's header, or the post could draw nothing.
pub type RoughSize = Int where it >= stream.max_header_size

pub type LiveLimit = Int where it >= 1

pub type Station {
  rough_bytes: RoughSize,
  live_limit: LiveLimit?,
  store: Store,
  live: Live = Live.new(),
  late: Late = Late.new(),
  answers: Answers = Answers.new(),
  requests: Requests = Requests.new(),
}
  // A rough version or a request is in line with the events just while its window is held as one.
  claim every id: WindowId {
    @live.has_event(id) == (@live.has(id) and @store.marking(id) == :event)
  }
  claim every id: WindowId {
    @late.has_event(id) == (@late.has(id) and @store.marking(id) == :event)
  }
  claim every id: WindowId {
    @requests.has_event(id) == (@requests.has(id) and @store.marking(id) == :event)
  }

  // The store spares a window just while a request for it is waiting.
  claim every id: WindowId {
    @store.is_requested(id) == (@requests.has(id) and @store.marking(id) is not none)
  }

  // Each window that's held can give a rough version again.
  claim every id: WindowId {
    if @store.contents(id) is some(whole) { stream.checksum_size <= whole.size <= stream.max_size }
  }

  claim every pub method { @store.size() == (old @store).size() }
  claim every pub method except [receive] { store.spares_events(old @store, @store) }
  claim every pub method except [receive] { store.keeps_orders(old @store, @store) }
  claim every pub method except [record] { store.keeps_ages(old @store, @store) }
  claim every pub method { @store.recent_count == old @store.recent_count }
  claim every pub method except [record, mark, receive] { store.keeps_windows(old @store, @store) }
  claim every pub method except [record, next_packet] { @live.has_same_versions(old @live) }
  claim every pub method except [record, receive, next_packet] {
    every id: WindowId { @late.versions(id) == (old @late).versions(id) }
  }
  claim every pub method except [receive, next_packet] { identical(@answers, old @answers) }
  claim every pub method except [receive, next_packet] {
    @requests.has_same_requests(old @requests)
  }
  claim every pub method { requests.keeps_order(old @requests, @requests) }
  claim every pub method {
    every id: WindowId {
      (old self).marking(id) is none
        or @marking(id) is none
        or @store.priority(id) == (old @store).priority(id)
    }
  }
  claim every pub method {
    @rough_bytes == old @rough_bytes and @live_limit == old @live_limit
  }
  claim every pub method { store.keeps_contents(old @store, @store) }
  claim every pub method except [record] {
    every id: WindowId {
      every whole: List<u8> {
        if (old self).agrees_with(id, whole) { @agrees_with(id, whole) }
      }
    }
  }

// Whether all that the station could send of a window is from this stream.
pub spec fn Station.agrees_with(self, id: WindowId, whole: [u8]) -> Bool {
  (@store.contents(id) is none or @store.contents(id) == some(whole))
    and every serial: Int {
      if @live.at(serial) is some(rough) and rough.id == id { rough.bytes.is_prefix_of(whole) }
    }
    and every rough in @late.versions(id) { rough.bytes.is_prefix_of(whole) }
}

// What became of a window that was recorded.
pub data Receipt {
  exact_bytes: Size,  // This is the size of its rough version and all of its detail together.
  band_count: Size,
  is_held: Bool,  // If not, its rough version is all that the post can get.
  evicted: List<WindowId>,
}

pub type Unrecorded = too_many_samples | already_held(WindowId)

pub Unrecorded is Shown {
  fn text(self) -> Text {
    match self {
      :too_many_samples => "a window can't have more than {stream.max_samples} samples"
      :already_held(id) => "{id} has already been recorded"
    }
  }
}

// The store's memory is all allocated here. Each window's rough version has `rough_bytes`, or less
// if that's enough to make it exact. With a `live_limit`, only that many of the newest go ahead of
// everything else, and any others that are waiting become late.
//
// A window is recent during the next `recent_count` recordings, and old after that. Among windows
// with the same marking, the old are evicted before the recent, however loud they are.
pub fn Station.new(
  store_bytes: Capacity,
  rough_bytes: RoughSize,
  live_limit: LiveLimit? = none,
  recent_count: RecentCount = 0,
) -> Station {
  claim store_bytes - 64 < result.store.size() <= store_bytes
  claim result.free_bytes() == result.store.size() and result.rough_bytes == rough_bytes
  claim result.backlog() == 0 and every id: WindowId { result.marking(id) is none }
  claim result.live_limit == live_limit and every id: WindowId { not result.late.has(id) }
  claim result.store.recent_count == recent_count
  claim result.answers.waiting().is_empty()
  claim every id: WindowId {
    every at: Int { not result.requests.wants(id, at) }
  }

  Station { rough_bytes, live_limit, store: Store.new(store_bytes, recent_count) }
}

// Queues a window's rough version, and holds its detail if the store can.
pub fn Station.record(
  edit self,
  id: WindowId,
  samples: [i32],
  marking: Marking = :unmarked,
) -> Receipt fails Unrecorded {
  claim fails == (samples.size > stream.max_samples or (old self).marking(id) is not none)
  claim if fails { identical(self, old self) }

  // The start of its stream is the newest live rough version, and the others are left alone,
  // except that the earliest becomes late if there are too many.
  claim if succeeds {
    rough = Rough {
      id,
      checksum: stream.checksum(samples),
      bytes: stream.encode(samples).bytes.first_items(@rough_bytes).list(),
    }

    is_over = @live_limit is some(limit) and (old @live).size() >= limit
    made_late = if is_over { (old @live).earliest_serial() } else { none }
    @live.last_serial == old @live.last_serial + 1
      and @live.at(@live.last_serial) == rough
      and (every serial: Int {
        serial == @live.last_serial
          or @live.at(serial) == if serial == made_late { none } else { (old @live).at(serial) }
      })
      and every other: WindowId {
        before = (old @late).versions(other)
        if made_late is some(serial)
            and (old @live).at(serial) is some(earliest)
            and earliest.id == other {
          @late.versions(other) == before + [earliest]
        } else {
          @late.versions(other) == before
        }
      }
  }

  claim if succeeds {
    @marking(id) == if result.is_held { some(marking) } else { none }
  }

  claim if succeeds { @store.newest_order(id) is none }
  claim if succeeds and result.is_held { @store.contents(id) == some(stream.encode(samples).bytes) }

  claim every other: WindowId {
    every whole: List<u8> {
      if (old self).agrees_with(other, whole)
          and (other != id or (succeeds and whole == stream.encode(samples).bytes)) {
        @agrees_with(other, whole)
      }
    }
  }

  // The store is offered the whole stream, and ranks it by its true peak.
  claim if succeeds {
    encoded = stream.encode(samples)
    result.exact_bytes == encoded.bytes.size
      and result.is_held == (old @store).has_room_for(encoded.bytes.size, marking)
      and (not result.is_held or @store.priority(id) == (encoded.peak.bit_width(), id.minute))
  }

  // None goes unless its room is needed, and then they go in order.
  claim if succeeds and result.exact_bytes <= (old self).free_bytes() { result.evicted.is_empty() }
  claim if succeeds {
    every gone in result.evicted {
      every kept: WindowId {
        if kept != id and @marking(kept) == (old self).marking(gone) {
          (old @store).may_go_before(gone, kept)
        }
      }
    }
  }

  // A window with a waiting request is never evicted while one of its group with none remains.
  claim if succeeds {
    every gone in result.evicted {
      every kept: WindowId {
        if (old @requests).has(gone)
            and kept != id
            and @marking(kept) == (old self).marking(gone)
            and (old @store).is_recent(kept) == (old @store).is_recent(gone) {
          (old @requests).has(kept)
        }
      }
    }
  }

  // A recent window only goes once every old one has, apart from the events that have to outlast
  // it.
  claim if succeeds {
    every gone in result.evicted {
      every kept: WindowId {
        if (old @store).is_recent(gone) and kept != id and @marking(kept) is not none {
          (old @store).is_recent(kept)
            or ((old self).marking(gone) == :unmarked and @marking(kept) == :event)
        }
      }
    }
  }

  // The new window starts afresh, and the others age even if it isn't held.
  claim if succeeds and result.is_held { @store.age(id) == 0 }
  claim every other: WindowId {
    if succeeds and other != id and @store.age(other) is some(age) {
      (old @store).age(other) == age - 1
    }
  }

  // Every other window keeps its mark, or is reported as evicted.
  claim every other: WindowId {
    if succeeds and other != id {
      @marking(other) == if result.evicted.has(other) { none } else { (old self).marking(other) }
    }
  }

  if samples.size > stream.max_samples { fail :too_many_samples }
  if @marking(id) is not none { fail :already_held(id) }

  encoded = stream.encode(samples)

  // The rough version is held too, since the detail would be useless if the link lost that.
  admission = @store.hold(id, encoded.bytes, encoded.peak, marking, @requests.has(id))
  prove every gone in admission.evicted {
    (old self).marking(gone) == :unmarked
      or every kept: WindowId { @store.marking(kept) != :unmarked }
  }

  for i, gone in admission.evicted {
    invariant every other: WindowId {
      @late.versions(other) == (old @late).versions(other)
        and @late.has_event(other)
          == ((old @late).has_event(other) and not admission.evicted[..i].has(other))
    }

    invariant @live.has_same_versions(old @live) and every other: WindowId {
      @live.has_event(other)
        == ((old @live).has_event(other) and not admission.evicted[..i].has(other))
    }

    invariant @requests.has_same_requests(old @requests) and every other: WindowId {
      @requests.has_event(other)
        == ((old @requests).has_event(other) and not admission.evicted[..i].has(other))
    }

    mark_in_lines(gone, none, edit @live, edit @late, edit @requests)
  }

  // An earlier recording may have had this id.
  mark_in_lines(id, @store.marking(id), edit @live, edit @late, edit @requests)

  bytes = encoded.bytes.first_items(@rough_bytes).list()
  @live.add(Rough { id, checksum: encoded.checksum, bytes }, @store.marking(id))
  if @live_limit is some(limit)
      and @live.size() > limit
      and @live.pop_earliest() is some(earliest) {
    its_marking = @store.marking(earliest.id)
    @late.add(earliest, its_marking)
  }

  Receipt {
    exact_bytes: encoded.bytes.size,
    band_count: encoded.band_count,
    is_held: admission.is_held,
    evicted: admission.evicted,
  }
}

// Returns none if the window isn't held.
pub fn Station.marking(self, id: WindowId) -> Marking? { @store.marking(id) }

pub spec fn Station.would_obey(self, id: WindowId, marking: Marking, time: u32) -> Bool {
  @store.would_obey(id, Order { marking, time })
}

// Marks a window as an event, or takes the mark off, whatever orders the post has sent. Returns
// false if it isn't held.
pub fn Station.mark(edit self, id: WindowId, marking: Marking) -> Bool {
  claim result == ((old self).marking(id) is not none)
  claim @marking(id) == if result { some(marking) } else { none }
  claim every other: WindowId { other == id or @marking(other) == (old self).marking(other) }

  is_held = @store.mark(id, marking)
  mark_in_lines(id, @store.marking(id), edit @live, edit @late, edit @requests)
  is_held
}

// Moves a window to its place in each line that puts events first, once its marking in the store
// has changed.
fn mark_in_lines(
  id: WindowId,
  marking: Marking?,
  edit live_line: Live,
  edit late_line: Late,
  edit request_line: Requests,
) {
  live_line.mark(id, marking)
  late_line.mark(id, marking)
  request_line.mark(id, marking)
}

// Every request is made, changed and ended here, so that the store stays in step. The store has to
// keep its own note of which windows are requested, or each eviction would search past them all.
fn Station.put_request(edit self, id: WindowId, take spans: List<Span>) {
  proved require packet.are_in_order(spans)

  marking = @store.marking(id)
  @requests.put(id, spans, marking)
  if marking is not none { @store.set_requested(id, @requests.has(id)) }
}

pub fn Station.free_bytes(self) -> Size { @store.free_bytes() }

// How many rough versions are waiting, live or late. If this keeps growing, the link has too little
// room for them.
pub fn Station.backlog(self) -> Size { @live.size() + @late.size() }

// How many of the waiting rough versions are late.
pub fn Station.late_backlog(self) -> Size { @late.size() }

// Takes a packet from the post.
pub fn Station.receive(edit self, bytes: [u8]) fails Rejected {
  // The exception is a SortedMap's limit of 2^48 entries, and a store has fewer than 2^32 pages.
  claim never panics except [sorted.SortedMap.count_one_more]
  claim if fails { identical(self, old self) }

  // No window leaves the store unless the post has said that it has all of it.
  claim every id: WindowId {
    if (old self).marking(id) is not none and @marking(id) is none {
      (old @store).contents(id) is some(whole)
        and checksum_in(whole) is some(checksum)
        and packet.decode(bytes) == Message { id, body: :release(checksum) }
    }
  }

  // An event stays one, unless the packet unmarks or releases that very window.
  claim every id: WindowId {
    if (old self).marking(id) == :event and @marking(id) != :event {
      packet.decode(bytes) returns message
        and message.id == id
        and message.body is :mark(:unmarked, _) | :release(_)
    }
  }

  // Every packet from the post is accepted, unless it releases another recording than the one
  // that's held.
  claim succeeds
    == (packet.decode(bytes) returns message and match message.body {
      :request(_) | :mark(_, _) | :catch_up(_) => true
      :release(checksum) => if (old @store).contents(message.id) is some(whole) {
        checksum_in(whole) == checksum
      }
      :piece(_, _) | :not_held | :marking(_, _) => false
    })

  // It changes the one window that it names, and an order only does if it's the newest.
  claim if succeeds {
    message = packet.decode(bytes)
    every id: WindowId {
      (@marking(id), @store.newest_order(id)) == match message.body {
        :mark(marking, time) if id == message.id and (old self).would_obey(id, marking, time) =>
          (some(marking), some(Order { marking, time }))
        :release(_) if id == message.id => (none, none)
        else => ((old self).marking(id), (old @store).newest_order(id))
      }
    }
  }

  // Detail is only owed once it's been asked for, and a request replaces the last for its window.
  claim if succeeds {
    message = packet.decode(bytes)
    requests.keeps_others(old @requests, @requests, message.id) and every at: Int {
      @requests.wants(message.id, at) == match message.body {
        :request(spans) => packet.covers(spans, at)
        :release(_) => false
        else => (old @requests).wants(message.id, at)
      }
    }
  }

  // A request for a window that had none waiting joins the back of the line.
  claim every id: WindowId {
    if @requests.has(id) and not (old @requests).has(id) {
      every other: WindowId {
        not (old @requests).has(other) or @requests.came_before(other, id)
      }
    }
  }

  // Every order is owed an answer, obeyed or not. One that's waiting keeps its place.
  claim if succeeds {
    message = packet.decode(bytes)
    before = (old @answers).waiting()
    @answers.waiting() == match message.body {
      :mark(_, _) if not before.has(message.id) => before + [message.id]
      :release(_) => before.filter(id => id != message.id)
      else => before
    }
  }

  // A catch-up queues the whole rough version of each window that it names, if that's held and
  // isn't waiting. Only a release takes any away, and only those of the recording that it names.
  claim if succeeds {
    message = packet.decode(bytes)
    every id: WindowId {
      before = (old @late).versions(id)
      match message.body {
        :catch_up(holes) if (old self).is_missed(id, message.id.sensor, holes) =>
          @has_whole_rough(id)
        :release(checksum) if id == message.id =>
          @late.versions(id) == before.filter(rough => rough.checksum != checksum)
        else => @late.versions(id) == before
      }
    }
  }

  message = packet.decode(bytes)
  id = message.id
  match message.body {
    :request(spans) => @put_request(id, spans)
    :mark(marking, time) => {
      @store.obey(id, Order { marking, time })
      mark_in_lines(id, @store.marking(id), edit @live, edit @late, edit @requests)
      @answers.add(id)
    }
    :release(checksum) => {
      if @stored_checksum(id) is some(stored) and stored != checksum { fail :conflict(id) }
      _ = @store.release(id)
      @late.cancel(id, checksum)
      mark_in_lines(id, none, edit @live, edit @late, edit @requests)
      @answers.remove(id)
      @put_request(id, [])
    }
    :catch_up(holes) => @catch_up(id.sensor, holes)
    :piece(_, _) | :not_held | :marking(_, _) => fail :wrong_direction
  }
}

pub spec fn Station.is_waiting(self, id: WindowId) -> Bool { @live.has(id) or @late.has(id) }

spec fn Station.is_missed(self, id: WindowId, sensor: u32, holes: [Hole]) -> Bool {
  id.sensor == sensor
    and packet.has_minute(holes, id.minute)
    and @marking(id) is not none
    and not @is_waiting(id)
}

spec fn Station.has_whole_rough(self, id: WindowId) -> Bool {
  @late.versions(id) is [rough] and @is_whole_rough(rough)
}

spec fn Station.is_whole_rough(self, rough: Rough) -> Bool {
  @store.contents(rough.id) is some(whole)
    and rough.sent == 0
    and rough.bytes == whole[..min(whole.size, @rough_bytes)]
    and checksum_in(whole) == rough.checksum
}

// This goes through the windows that are held, since a hole may be billions of minutes long.
fn Station.catch_up(edit self, sensor: u32, holes: [Hole]) {
  proved require packet.descend_from(1 << 32, holes)
  claim identical(self, Station { ..old self, late: @late })
  claim every id: WindowId {
    if (old self).is_missed(id, sensor, holes) {
      @has_whole_rough(id)
    } else {
      @late.versions(id) == (old @late).versions(id)
    }
  }

  missed = @store.ids().filter(id => {
    id.sensor == sensor and is_in_hole(holes, id.minute) and not @live.has(id)
  })

  prove every id: WindowId {
    @is_missed(id, sensor, holes) == (missed.has(id) and not @late.has(id))
  }

  for i, id in missed {
    invariant every other: WindowId {
      if missed[..i].has(other) and not (old @late).has(other) {
        @has_whole_rough(other)
      } else {
        @late.versions(other) == (old @late).versions(other)
      }
    }

    if not @late.has(id) { @late.add(@stored_rough(id), @store.marking(id)) }
  }
}

fn is_in_hole(holes: [Hole], minute: u32) -> Bool {
  claim if packet.descend_from(1 << 32, holes) { result == packet.has_minute(holes, minute) }

  holes.get(holes.partition_point(hole => hole.first > minute)) is some(hole)
    and minute <= hole.last
}

fn Station.stored_rough(self, id: WindowId) -> Rough {
  proved require @marking(id) is not none
  claim result.id == id and @is_whole_rough(result)

  Rough {
    id,
    checksum: @stored_checksum(id) else never,
    bytes: @store.read(id, 0, min(@end_of(id), @rough_bytes)),
  }
}

// Returns none if the window isn't held.
fn Station.stored_checksum(self, id: WindowId) -> u32? {
  claim result == if @store.contents(id) is some(whole) { checksum_in(whole) } else { none }

  size = try @store.stream_size(id)
  @store.read(id, size - stream.checksum_size, size).load_le32(0)
}

spec fn checksum_in(whole: [u8]) -> u32? { whole.le32(whole.size - 4) }

// Returns the next packet to send, of at most `room` bytes. Returns none if there's nothing to
// send, or too little room for it.
pub fn Station.next_packet(edit self, room: Size) -> List<u8>? {
  // The exception is the same as in `receive`. Sending only moves entries, and adds none.
  claim never panics except [sorted.SortedMap.count_one_more]
  claim if result is some(bytes) { bytes.size <= room and packet.decode(bytes) succeeds }

  // While a live rough version is waiting, nothing else is sent.
  claim if (old @live).size() > 0 and result is some(bytes) {
    (old self).sends_live(packet.decode(bytes), @live)
  } else {
    identical(@live, old @live)
  }

  // It waits for nothing but room.
  claim if (old @live).size() > 0 and room >= packet.min_room { result is not none }

  // Next comes the answer that's been owed longest, and only sending it takes it out of line.
  claim if (old @live).size() == 0
      and (old @answers).waiting().first() is some(id)
      and result is some(bytes) {
    packet.decode(bytes).id == id
      and (old self).is_true_answer(packet.decode(bytes))
      and @answers.waiting() == (old @answers).waiting()[1..]
      and identical(@requests, old @requests)
  } else {
    identical(@answers, old @answers)
  }

  // No packet calls a window an event unless it's held as one.
  claim if result is some(bytes) and packet.decode(bytes).body is :marking(:event, _) {
    @marking(packet.decode(bytes).id) == :event
  }

  // Otherwise an event's late rough version goes. Then a request is served, and another late one
  // only goes once no request has anything to get.
  claim if (old @live).size() == 0
      and (old @answers).waiting().is_empty()
      and result is some(bytes) {
    message = packet.decode(bytes)
    is_first_late = (old @late).first() == message.id and late.sends_next(old @late, @late, message)
    if any id: WindowId { (old @late).has(id) and @marking(id) == :event } {
      @marking(message.id) == :event and is_first_late
    } else {
      (old self).serves_request(message, @late) or ((old self).owes_no_detail() and is_first_late)
    }
  } else {
    identical(@late, old @late)
  }

  // However long the outage was, only the present, answers and other events keep a quake waiting.
  claim every id: WindowId {
    if (old self).is_waiting(id) and @marking(id) == :event and result is some(bytes) {
      message = packet.decode(bytes)
      if message.body is :piece(_, _) {
        ((old @live).first() is some(rough) and rough.goes_on_in(message))
          or (@marking(message.id) == :event
            and (old @late).versions(message.id).last() is some(rough)
            and rough.goes_on_in(message))
      }
    }
  }

  // Only the present, answers and other events keep an event's requested detail waiting.
  claim every id: WindowId {
    if not (old self).owes_nothing_for(id)
        and @marking(id) == :event
        and (old @live).size() == 0
        and (old @answers).waiting().is_empty()
        and result is some(bytes) {
      @marking(packet.decode(bytes).id) == :event
    }
  }

  // A request is never turned down while the station has anything of its window to send.
  claim if (old @answers).waiting().is_empty()
      and result is some(bytes)
      and packet.decode(bytes).body is :not_held {
    id = packet.decode(bytes).id
    @marking(id) is none and not (old self).is_waiting(id)
  }

  claim if result is some(bytes) {
    still_owes_unsent_bytes(old self, self, packet.decode(bytes))
  } else {
    still_owes_unsent_bytes(old self, self, none)
  }

  claim if result is some(bytes) {
    message = packet.decode(bytes)
    every whole: List<u8> {
      if (old self).agrees_with(message.id, whole) and message.body is :piece(from, piece) {
        appears_at(whole, piece, from)
      }
    }
  }

  // Given room, the station only falls silent when it owes nothing.
  claim if result is none and room >= packet.min_room {
    @answers.waiting().is_empty()
      and @requests.first() is none
      and every id: WindowId { not @is_waiting(id) }
  }

  message = try @next_message(room)

  // An observer may have asked for a window before all of its rough version had come, so any piece
  // counts toward a request.
  if message.body is :piece(from, piece) {
    @cross_off(message.id, Span { from, to: from + piece.size })
  }

  prove packet.is_well_formed(message)
  prove packet.decode(packet.encode(message)) == message and packet.encode(message).size <= room
  packet.encode(message)
}

// The order of sending. If the message whose turn it is doesn't fit, nothing goes in its place.
fn Station.next_message(edit self, room: Size) -> Message? {
  if @live.size() > 0 { return @live.next_piece(room) }
  if @answers.first() is some(id) { return @next_answer(id, room) }
  if @late.first_event() is some(id) { return @late.next_piece(id, room) }
  if @next_request() is some((id, span)) { return @serve_request(id, span, room) }
  @late.next_piece(try @late.first(), room)
}

spec fn Station.is_true_answer(self, message: Message) -> Bool {
  match message.body {
    :marking(marking, time) =>
      @marking(message.id) == marking and time == @store.newest_order(message.id)?.time
    :not_held => @marking(message.id) is none
    :piece(_, _) | :request(_) | :mark(_, _) | :release(_) | :catch_up(_) => false
  }
}

// The message has the next bytes of the first live rough version in line. However slow the link is,
// a live event only waits for newer live events, and any other live window only for live events and
// newer live windows.
spec fn Station.sends_live(self, message: Message, live_after: Live) -> Bool {
  @live.first_serial() is some(first)
    and @live.at(first) is some(rough)
    and live.sends_first(@live, live_after, message)
    and every serial: Int {
      if @live.at(serial) is some(other) {
        (@marking(rough.id) == :event, first) >= (@marking(other.id) == :event, serial)
      }
    }
}

// The message is for the request whose turn it is. If its window isn't held, that gets any late
// rough version. Otherwise a piece has only bytes that were asked for, as the store was given them.
spec fn Station.serves_request(self, message: Message, late_after: Late) -> Bool {
  @has_turn(message.id)
    and if @marking(message.id) is none and @late.has(message.id) {
      late.sends_next(@late, late_after, message)
    } else {
      @is_owed(message) and sends_detail(@late, late_after, message)
    }
}

// Requests for events go first, and each kind in the order that they came.
spec fn Station.has_turn(self, id: WindowId) -> Bool {
  @requests.has(id) and every other: WindowId {
    if other != id and not @owes_nothing_for(other) {
      if (@marking(id) == :event) == (@marking(other) == :event) {
        @requests.came_before(id, other)
      } else {
        @marking(id) == :event
      }
    }
  }
}

spec fn Station.is_owed(self, message: Message) -> Bool {
  match message.body {
    :piece(from, piece) => @store.contents(message.id) is some(whole)
      and appears_at(whole, piece, from)
      and every at in from..from + piece.size { @requests.wants(message.id, at) }
    :not_held => @marking(message.id) is none
    :marking(_, _) | :request(_) | :mark(_, _) | :release(_) | :catch_up(_) => false
  }
}

// All that's wanted of a window is past the end of its stream, which is held.
spec fn Station.owes_nothing_for(self, id: WindowId) -> Bool {
  every at: Int {
    if @requests.wants(id, at) { @store.stream_size(id) is some(size) and at >= size }
  }
}

spec fn Station.owes_no_detail(self) -> Bool {
  every id: WindowId { @owes_nothing_for(id) }
}

// Late rough versions skip what the message carries for them, and nothing else.
spec fn sends_detail(before: Late, after: Late, message: Message) -> Bool {
  :piece(from, piece) = message.body else return identical(after, before)
  after.versions(message.id) == after_detail(before.versions(message.id), from, piece)
    and late.keeps_others(before, after, message.id)
}

// A byte that was asked for stays owed until it's sent, as long as the store has it.
spec fn still_owes_unsent_bytes(before: Station, after: Station, sent: Message?) -> Bool {
  every id: WindowId {
    every at: Int {
      is_sent = sent is some(message) and message.carries(id, at)
      is_owed = before.requests.wants(id, at) and not is_sent
      if after.requests.wants(id, at) {
        is_owed
      } else {
        not is_owed or at >= (before.store.stream_size(id) else 0)
      }
    }
  }
}

// All that was wanted still is, except for bytes past the end of a stream that's held.
spec fn only_drops_bytes_past_end(before: Station, after: Station) -> Bool {
  every id: WindowId {
    every at: Int {
      if after.requests.wants(id, at) {
        before.requests.wants(id, at)
      } else {
        not before.requests.wants(id, at)
          or (before.store.stream_size(id) is some(end) and at >= end)
      }
    }
  }
}

// They differ at most in what's still wanted, and so in which windows the store spares. The
// requests that are left keep their order.
spec fn differ_only_in_requests(before: Station, after: Station) -> Bool {
  (after.rough_bytes, after.live_limit) == (before.rough_bytes, before.live_limit)
    and identical(after.live, before.live)
    and identical(after.late, before.late)
    and identical(after.answers, before.answers)
    and store.keeps_windows(before.store, after.store)
    and requests.keeps_events(before.requests, after.requests)
    and requests.keeps_order(before.requests, after.requests)
}

fn Station.next_answer(edit self, id: WindowId, room: Size) -> Message? {
  claim identical(self, Station { ..old self, answers: @answers })

  body: Body = match @marking(id) {
    some(marking) => :marking(marking, @store.newest_order(id)?.time)
    none => :not_held
  }

  message = Message { id, body }
  if packet.encode(message).size > room { return none }
  @answers.remove(id)
  message
}

// The request whose turn it is, with the next bytes that it wants. One that only wants what's past
// its stream's end is dropped when its turn comes. A post that hasn't heard the size asks for that.
fn Station.next_request(edit self) -> (WindowId, Span)? {
  claim differ_only_in_requests(old self, self) and only_drops_bytes_past_end(old self, self)
  claim result == @requests.first()
  claim if result is some((id, span)) {
    (old self).has_turn(id) and span.from < @end_of(id)
  } else {
    (old self).owes_no_detail()
  }

  while @requests.first() is some((id, span)) {
    decreases @requests.size()
    invariant differ_only_in_requests(old self, self) and only_drops_bytes_past_end(old self, self)

    if span.from < @end_of(id) { return (id, span) }
    @put_request(id, [])
  }

  none
}

// A late rough version has its own bytes, which are all that's left of a window that isn't held.
fn Station.serve_request(edit self, id: WindowId, span: Span, room: Size) -> Message? {
  if @marking(id) is not none { return @next_detail(id, span, room) }
  if @late.has(id) { return @late.next_piece(id, room) }
  @next_refusal(id, room)
}

fn Station.next_detail(edit self, id: WindowId, span: Span, room: Size) -> Message? {
  to = try packet.piece_end(id, span.from, min(span.to, @end_of(id)), room)
  piece = @store.read(id, span.from, to)
  @late.cross_off(id, span.from, piece)
  Message { id, body: :piece(span.from, piece) }
}

fn Station.next_refusal(edit self, id: WindowId, room: Size) -> Message? {
  if room < packet.frame_size(id) { return none }
  @put_request(id, [])
  Message { id, body: :not_held }
}

// Where a window's stream ends. If it isn't held, that's the furthest that any could.
fn Station.end_of(self, id: WindowId) -> Offset {
  Offset(@store.stream_size(id) else stream.max_size)
}

// What's wanted past a stream's end goes too, or it would keep an answered request in line.
fn Station.cross_off(edit self, id: WindowId, sent: Span) {
  claim differ_only_in_requests(old self, self)
    and requests.keeps_others(old @requests, @requests, id)
  claim every at: Int {
    is_owed = (old @requests).wants(id, at) and not (sent.from <= at < sent.to)
    @requests.wants(id, at) == (is_owed and at < (@store.stream_size(id) else stream.max_size))
  }

  if @requests.has(id) {
    @put_request(id, @requests.left_after(id, sent, @end_of(id)))
  }
}
