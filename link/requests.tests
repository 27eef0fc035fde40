// Compares a station's answers with a plain queue, one packet at a time, so that anything can
// happen between two packets.
import random
import ../codec/stream
import ../window_id { WindowId }
import ./packet { Message, Span }
import ./station { Station }

// The offsets that have been asked for and not sent, and whether a mark is owed an answer.
data Owed { id: WindowId, offsets: List<Int> = [], has_missed_mark: Bool = false }

type Modeled { station: Station, queue: List<Owed> = [] }

// Each takes between 64 and 128 bytes.
fn samples_of(id: WindowId) -> List<i32> {
  List.filled_by(80, i => i32((i * i * (id.minute + 7)) % 199))
}

fn size_of(id: WindowId) -> Size { stream.encode(samples_of(id)).bytes.size }

// A window joins the back when it's first owed something, and leaves as soon as it's owed nothing.
fn Modeled.change(edit self, id: WindowId, change: fn(edit Owed)) {
  if not @queue.any(owed => owed.id == id) { @queue.push(Owed { id }) }
  for edit owed in @queue {
    if owed.id == id { change(edit owed) }
  }

  @queue.retain(owed => owed.has_missed_mark or not owed.offsets.is_empty())
}

fn Modeled.ask(edit self, id: WindowId, spans: List<Span>) {
  @station.receive(packet.encode(Message { id, body: :request(spans) }))
  offsets = List.filled_by(200, at => at).filter(at => spans.any(span => span.from <= at < span.to))
  @change(id, (edit owed) => { owed.offsets = offsets })
}

fn Modeled.mark(edit self, id: WindowId) {
  @station.receive(packet.encode(Message { id, body: :mark(:event, 0) }))
  is_missed = @station.marking(id) is none
  @change(id, (edit owed) => { owed.has_missed_mark = is_missed })
}

fn Modeled.release(edit self, id: WindowId) {
  @station.receive(packet.encode(Message { id, body: :release(stream.checksum(samples_of(id))) }))
  @queue.retain(owed => owed.id != id)
}

fn Modeled.send(edit self, room: Size) {
  is_rough = @station.backlog() > 0
  bytes = @station.next_packet(room) else {
    expect @queue.is_empty()
    return
  }

  message = packet.decode(bytes)
  id = message.id
  is_held = @station.marking(id) is not none
  if not is_rough {
    expect @queue.first()?.id == id
    expect (message.body is :not_held) == (@queue[0].has_missed_mark or not is_held)
    if message.body is :piece(from, _) { expect @queue[0].offsets.first() == from }
  }

  // A station only knows where a stream ends if it holds it.
  end = if is_held { size_of(id) } else { stream.max_size }
  @change(id, (edit owed) => {
    if message.body is :piece(from, piece) {
      owed.offsets.retain(at => at < end and not (from <= at < from + piece.size))
    } else {
      owed.has_missed_mark = false
      if not is_held { owed.offsets.clear() }
    }
  })
}

test "each answer is for the window that has been owed one longest" (seed: u16) {
  var rng = random.new(seed), modeled = Modeled { station: Station.new(3 * 128, 30) }, now = 0
  for _ in 0..300 {
    // It may have been evicted, or be yet to come.
    id = WindowId { sensor: 1, minute: u32(max(now - 4, 0) + rng.below(6)) }
    match rng.below(16) {
      0 => {
        next = WindowId { sensor: 1, minute: u32(now) }
        _ = modeled.station.record(
          next,
          samples_of(next),
          if rng.chance(0.2) { :event } else { :unmarked },
        )
        now += 1
      }
      1 => modeled.mark(id)
      2 => if rng.chance(0.3) { modeled.release(id) }
      3..=5 => {
        // A post that lacks a stream's start also asks for what lies past its end.
        from = rng.below(40)
        var spans: List<Span> = [Span { from, to: from + 1 + rng.below(20) }]
        if rng.chance(0.4) {
          spans.push(Span { from: size_of(id) - rng.below(3), to: stream.max_size })
        }

        modeled.ask(id, spans)
      }
      else => modeled.send(packet.min_room + rng.below(20))
    }
  }
}
