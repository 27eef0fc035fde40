// Compares what a station sends with plain queues, one packet at a time, so that anything can
// happen between two packets.
import random
import ../codec/stream
import ../store/store { Marking }
import ../window_id { WindowId }
import ./packet { Body, Message, Span }
import ./station { Station }

// The offsets that have been asked for and not sent.
data Owed { id: WindowId, offsets: List<Int> = [] }

// A window that the station holds, with every order that it has obeyed.
data Held { marking: Marking, obeyed: List<(Marking, u32)> = [] }

const rough_bytes = 30

type Modeled {
  station: Station = Station.new(3 * 128, rough_bytes),
  held: Map<WindowId, Held> = Map(),
  rough: List<(WindowId, Int)> = [],  // These are in the order recorded, with the bytes sent.
  unanswered: List<WindowId> = [],
  queue: List<Owed> = [],
}

// Each takes between 64 and 128 bytes.
fn samples_of(id: WindowId) -> List<i32> {
  List.filled_by(80, i => i32((i * i * (id.minute + 7)) % 199))
}

fn size_of(id: WindowId) -> Size { stream.encode(samples_of(id)).bytes.size }

// A window joins the back when it's first owed something, and leaves as soon as it's owed nothing.
fn Modeled.change(edit self, id: WindowId, change: fn(edit Owed)) {
  if not @queue.any(owed => owed.id == id) { @queue.push(Owed { id }) }
  for edit owed in @queue {
    if owed.id == id { change(edit owed) }
  }

  @queue.retain(owed => not owed.offsets.is_empty())
}

fn Modeled.ask(edit self, id: WindowId, spans: List<Span>) {
  @station.receive(packet.encode(Message { id, body: :request(spans) }))
  offsets = List.filled_by(200, at => at).filter(at => spans.any(span => span.from <= at < span.to))
  @change(id, (edit owed) => { owed.offsets = offsets })
}

fn Modeled.record(edit self, id: WindowId, marking: Marking) {
  receipt = @station.record(id, samples_of(id), marking)
  @held.retain((other, _) => not receipt.evicted.has(other))
  if receipt.is_held { @held[id] = Held { marking } }
  @rough.push((id, 0))
}

fn Modeled.order(edit self, id: WindowId, marking: Marking, time: u32) {
  @station.receive(packet.encode(Message { id, body: :mark(marking, time) }))
  @unanswered.push_unique(id)
  edit held = @held.get(id) else return
  is_ignored = held.obeyed.any(((earlier, at)) => {
    at >= time and not (at == time and marking == :event and earlier == :unmarked)
  })

  if is_ignored { return }
  held.marking = marking
  held.obeyed.push((marking, time))
}

fn Modeled.mark(edit self, id: WindowId, marking: Marking) {
  expect @station.mark(id, marking) == @held.has(id)
  if edit @held.get(id) is some(held) { held.marking = marking }
}

fn Modeled.answer(self, id: WindowId) -> Body {
  held = @held.get(id) else return :not_held
  :marking(held.marking, held.obeyed.map(order => order.1).max())
}

fn Modeled.release(edit self, id: WindowId) {
  @station.receive(packet.encode(Message { id, body: :release(stream.checksum(samples_of(id))) }))
  @held.swap_remove(id)
  @unanswered.retain(other => other != id)
  @queue.retain(owed => owed.id != id)
}

fn Modeled.send(edit self, room: Size) {
  bytes = @station.next_packet(room) else {
    expect @rough.is_empty() and @unanswered.is_empty() and @queue.is_empty()
    return
  }

  message = packet.decode(bytes)
  id = message.id
  is_held = @held.has(id)
  if @rough.pop() is some((newest, sent)) {
    :piece(from, piece) = message.body else panic("a rough version is waiting")
    expect id == newest and from == sent
    if sent + piece.size < min(size_of(id), rough_bytes) { @rough.push((id, sent + piece.size)) }
  } else if not @unanswered.is_empty() {
    expect id == @unanswered.remove(0) and message.body == @answer(id)
    return
  } else {
    expect @queue.first()?.id == id
    if is_held {
      expect message.body is :piece(from, _) and @queue[0].offsets.first() == from
    } else {
      expect message.body is :not_held
    }
  }

  // A station only knows where a stream ends if it holds it.
  end = if is_held { size_of(id) } else { stream.max_size }
  @change(id, (edit owed) => {
    if message.body is :piece(from, piece) {
      owed.offsets.retain(at => at < end and not (from <= at < from + piece.size))
    } else {
      owed.offsets.clear()
    }
  })
}

test "each packet is the newest rough version, or else what has been owed longest" (seed: u16) {
  var rng = random.new(seed), modeled = Modeled {}, now = 0
  for _ in 0..300 {
    // It may have been evicted, or be yet to come.
    id = WindowId { sensor: 1, minute: u32(max(now - 4, 0) + rng.below(6)) }
    marking: Marking = if rng.chance(0.5) { :event } else { :unmarked }
    match rng.below(22) {
      0 => {
        next = WindowId { sensor: 1, minute: u32(now) }
        modeled.record(next, if rng.chance(0.2) { :event } else { :unmarked })
        now += 1
      }
      1..=3 => modeled.order(id, marking, u32(rng.below(3)))
      4 => modeled.mark(id, marking)
      5 => if rng.chance(0.3) { modeled.release(id) }
      6..=8 => {
        // A post that lacks a stream's start also asks for what lies past its end.
        from = rng.below(40)
        var spans: List<Span> = [Span { from, to: from + 1 + rng.below(20) }]
        if rng.chance(0.4) {
          spans.push(Span { from: size_of(id) - rng.below(3), to: stream.max_size })
        }

        modeled.ask(id, spans)
      }
      else => modeled.send(packet.min_room + rng.below(20))
    }
  }
}
