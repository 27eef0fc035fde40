import ../codec/stream
import ../demo/volcano
import ../window_id { WindowId }
import ./packet { Message }

fn at(minute: u32) -> WindowId { WindowId { sensor: 1, minute } }

// A short window of noise, which takes about 200 bytes.
fn shaking(seed: Int) -> List<i32> { List.filled_by(200, i => i32((i * i * (seed + 7)) % 199)) }

fn Station.drain(edit self, room: Size) -> List<Message> {
  var messages = List<Message>()
  while @next_packet(room) is some(bytes) {
    expect bytes.size <= room
    messages.push(packet.decode(bytes))
  }

  messages
}

fn piece(minute: u32, from: Size, to: Size) -> Message {
  Message {
    id: at(minute),
    body: :piece(from, stream.encode(shaking(minute)).bytes[from..to].list()),
  }
}

test "rough versions go in order, and are cut to fit the radio" {
  var station = Station.new(10_000, 50)
  for minute in [u32(2), 1] { _ = station.record(at(minute), shaking(minute)) }
  expect station.backlog() == 2 and station.next_packet(8) is none
  expect station.drain(38) == [piece(2, 0, 30), piece(2, 30, 50), piece(1, 0, 30), piece(1, 30, 50)]
  expect station.backlog() == 0
}

test "a rough version is sent even if its window is evicted or never held" {
  var station = Station.new(256, 50)
  expect station.record(at(1), shaking(1)).is_held
  expect station.record(at(2), shaking(2), :event).evicted == [at(1)]
  expect not station.record(at(3), shaking(3)).is_held
  expect station.drain(255) == [piece(1, 0, 50), piece(2, 0, 50), piece(3, 0, 50)]
}

test "a tremor outlasts a calm minute, and a mark outlasts both" {
  var station = Station.new(13_000, 200)
  _ = station.record(at(1), volcano.calm(1))
  _ = station.record(at(2), volcano.tremor(2))
  _ = station.record(at(3), volcano.calm(3))
  expect station.mark(at(1), :event) and not station.mark(at(9), :event)
  expect station.record(at(4), volcano.calm(4)).evicted == [at(3)]
}

test "a window that's too long, or already held, is refused" {
  var station = Station.new(10_000, 50)
  _ = station.record(at(1), [])
  expect station.record(at(1), [5]) fails :already_held(at(1))
  expect station.record(at(2), List.filled(stream.max_samples + 1, i32(0))) fails :too_many_samples
  expect station.backlog() == 1
}
