// Compares what a station sends with plain queues, one packet at a time, so that anything can
// happen between two packets.
import random
import ../codec/stream
import ../marking { Marking }
import ../tests/helpers { at, noise }
import ../window_id { WindowId }
import ./packet { Body, Hole, Message, Span }
import ./station { LiveLimit, Station }

// The offsets that have been asked for and not sent.
data Owed { id: WindowId, offsets: List<Int> = [] }

// A rough version that's waiting.
data Unsent { id: WindowId, sent: Int = 0 }

// A window that the station holds, with every order that it has obeyed.
data Held { marking: Marking, obeyed: List<(Marking, u32)> = [] }

const rough_bytes = 30

type Modeled {
  station: Station,
  live_limit: LiveLimit?,
  held: Map<WindowId, Held> = Map(),
  live: List<Unsent> = [],  // These are in the order recorded.
  late: List<Unsent> = [],
  unanswered: List<WindowId> = [],
  queue: List<Owed> = [],
}

fn Modeled.new(store_bytes: u16, live_limit: LiveLimit?) -> Modeled {
  Modeled { station: Station.new(store_bytes, rough_bytes, live_limit), live_limit }
}

// Each window of this much noise takes between 64 and 128 bytes.
const sample_count = 80

fn stream_of(id: WindowId) -> List<u8> { stream.encode(noise(id.minute, sample_count)).bytes }

// A window joins the back when it's first owed something, and leaves as soon as it's owed nothing.
fn Modeled.change(edit self, id: WindowId, change: fn(edit Owed)) {
  if not @queue.any(owed => owed.id == id) { @queue.push(Owed { id }) }
  for edit owed in @queue {
    if owed.id == id { change(edit owed) }
  }

  @queue.retain(owed => not owed.offsets.is_empty())
}

fn Modeled.ask(edit self, id: WindowId, spans: List<Span>) {
  @station.receive(packet.encode(Message { id, body: :request(spans) }))
  offsets = List.filled_by(200, i => i).filter(i => spans.any(span => span.from <= i < span.to))
  @change(id, (edit owed) => { owed.offsets = offsets })
}

fn Modeled.record(edit self, id: WindowId, marking: Marking) {
  receipt = @station.record(id, noise(id.minute, sample_count), marking)
  @held.retain((other, _) => not receipt.evicted.has(other))
  if receipt.is_held { @held[id] = Held { marking } }
  @live.push(Unsent { id })
  if @live_limit is some(limit) and @live.size > limit { @late.push(@live.remove(0)) }
}

fn Modeled.catch_up(edit self, top: WindowId, holes: List<Hole>) {
  @station.receive(packet.encode(Message { id: top, body: :catch_up(holes) }))
  for hole in holes {
    for minute in hole.first..=hole.last {
      id = WindowId { sensor: top.sensor, minute: u32(minute) }
      if @held.has(id) and not (@live + @late).any(rough => rough.id == id) {
        @late.push(Unsent { id })
      }
    }
  }
}

fn Modeled.is_event(self, id: WindowId) -> Bool { @held.get(id)?.marking == :event }

// The position of the late rough version that goes first, among the events or among the others.
fn Modeled.first_late(self, of_events: Bool) -> Int? {
  List
    .filled_by(@late.size, i => i)
    .filter(i => @is_event(@late[i].id) == of_events)
    .max_by(i => (@late[i].id.minute, -Int(@late[i].id.sensor), i))
}

fn Unsent.expect_next(edit self, message: Message) {
  :piece(from, piece) = message.body else panic("a rough version is waiting")
  expect message.id == @id and from == @sent
  @sent += piece.size
  expect @sent <= rough_bytes and piece == stream_of(@id)[from..@sent]
}

fn Modeled.order(edit self, id: WindowId, marking: Marking, time: u32) {
  @station.receive(packet.encode(Message { id, body: :mark(marking, time) }))
  @unanswered.push_unique(id)
  edit held = @held.get(id) else return
  is_ignored = held.obeyed.any(((earlier, earlier_time)) => {
    earlier_time >= time
      and not (earlier_time == time and marking == :event and earlier == :unmarked)
  })

  if is_ignored { return }
  held.marking = marking
  held.obeyed.push((marking, time))
}

fn Modeled.mark(edit self, id: WindowId, marking: Marking) {
  expect @station.mark(id, marking) == @held.has(id)
  if edit @held.get(id) is some(held) { held.marking = marking }
}

fn Modeled.answer(self, id: WindowId) -> Body {
  held = @held.get(id) else return :not_held
  :marking(held.marking, held.obeyed.map(order => order.1).max())
}

fn Modeled.release(edit self, id: WindowId) {
  @station.receive(packet.encode(Message {
    id,
    body: :release(stream.checksum(noise(id.minute, sample_count))),
  }))

  @held.swap_remove(id)
  @late.retain(rough => rough.id != id)
  @unanswered.retain(other => other != id)
  @queue.retain(owed => owed.id != id)
}

fn Modeled.send(edit self, room: Size) {
  bytes = @station.next_packet(room) else {
    expect @live.is_empty() and @late.is_empty() and @unanswered.is_empty() and @queue.is_empty()
    return
  }

  message = packet.decode(bytes)
  id = message.id
  is_held = @held.has(id)
  if not @live.is_empty() {
    i = @live.find_last_where(rough => @is_event(rough.id)) else (@live.size - 1)
    @live[i].expect_next(message)
  } else if not @unanswered.is_empty() {
    expect id == @unanswered.remove(0) and message.body == @answer(id)
    return
  } else if @first_late(of_events: true) is some(i) {
    @late[i].expect_next(message)
  } else if not @queue.is_empty() {
    turn = @queue.first_where(owed => @is_event(owed.id)) else @queue[0]
    expect turn.id == id
    if is_held {
      :piece(from, piece) = message.body else panic("detail is waiting")
      expect turn.offsets.first() == from
      for edit rough in @late {
        if rough.id == id and from <= rough.sent < from + piece.size {
          rough.sent = from + piece.size
        }
      }
    } else if edit @late.last_where(rough => rough.id == id) is some(rough) {
      rough.expect_next(message)
    } else {
      expect message.body is :not_held
    }
  } else {
    i = @first_late(of_events: false) else panic("nothing is waiting")
    @late[i].expect_next(message)
  }

  @live.retain(rough => rough.sent < rough_bytes)
  @late.retain(rough => rough.sent < rough_bytes)

  // A station only knows where a stream ends if it holds it.
  end = if is_held { stream_of(id).size } else { stream.max_size }
  @change(id, (edit owed) => {
    if message.body is :piece(from, piece) {
      owed.offsets.retain(offset => offset < end and not (from <= offset < from + piece.size))
    } else {
      owed.offsets.clear()
    }
  })
}

test "each packet is the first live rough version in line, or else what's owed next" (seed: u16) {
  var rng = random.new(seed), modeled = Modeled.new(3 * 128, none), now = 0
  for _ in 0..300 {
    // It may have been evicted, or be yet to come.
    id = at(u32(max(now - 4, 0) + rng.below(6)))
    marking: Marking = if rng.chance(0.5) { :event } else { :unmarked }
    match rng.below(22) {
      0 => {
        next = at(u32(now))
        modeled.record(next, if rng.chance(0.2) { :event } else { :unmarked })
        now += 1
      }
      1..=3 => modeled.order(id, marking, u32(rng.below(3)))
      4 => modeled.mark(id, marking)
      5 => if rng.chance(0.3) { modeled.release(id) }
      6..=8 => {
        // A post that lacks a stream's start also asks for what lies past its end.
        from = rng.below(40)
        var spans: List<Span> = [Span { from, to: from + 1 + rng.below(20) }]
        if rng.chance(0.4) {
          spans.push(Span { from: stream_of(id).size - rng.below(3), to: stream.max_size })
        }

        modeled.ask(id, spans)
      }
      else => modeled.send(packet.min_room + rng.below(20))
    }
  }
}

// There are few ids, so they come in any order and are reused, and the link is often down.
test "late rough versions and catch-ups keep to their place in the order" (seed: u16) {
  var rng = random.new(seed)
  var modeled = Modeled.new(5 * 128, each(none, some(1), some(3)))
  var is_down = true
  for _ in 0..400 {
    id = WindowId { sensor: u32(rng.below(2)), minute: u32(rng.below(6)) }
    marking: Marking = if rng.chance(0.5) { :event } else { :unmarked }
    match rng.below(24) {
      0..=2 => if not modeled.held.has(id) { modeled.record(id, marking) }
      3 => modeled.order(id, marking, u32(rng.below(3)))
      4 => modeled.mark(id, marking)
      5 => modeled.release(id)
      6 | 7 => {
        from = rng.below(2) * rng.below(30)
        modeled.ask(id, [Span { from, to: from + 1 + rng.below(34) }])
      }
      8 => {
        var holes: List<Hole> = [Hole { first: id.minute, last: id.minute + u32(rng.below(3)) }]
        if id.minute >= 2 {
          holes.push(Hole { first: 0, last: u32(rng.below(id.minute - 1)) })
        }

        modeled.catch_up(WindowId { ..id, minute: 9 }, holes)
      }
      9 => is_down = rng.chance(0.3)
      else => if not is_down { modeled.send(packet.min_room + rng.below(20)) }
    }

    expect modeled.station.backlog() == modeled.live.size + modeled.late.size
    expect modeled.station.late_backlog() == modeled.late.size
  }
}
