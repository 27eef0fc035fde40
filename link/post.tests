import ../codec/stream { Corrupt }
import ../marking { Marking }
import ../tests/helpers { at, noise }
import ./packet { Hole, Message }

const id = at(7)

fn piece(samples: [i32], from: Size, to: Size) -> List<u8> {
  bytes = stream.encode(samples).bytes.first_items(to)[from..].list()
  packet.encode(Message { id, body: :piece(from, bytes) })
}

test "a trace is rough once its start arrives, and exact once every gap is filled" {
  var post = Post.new()
  expect post.trace(id) is none
  expect post.receive(piece(noise(1), 90, 999)) == :piece(id) and post.trace(id) is none
  expect post.receive(piece(noise(1), 0, 40)) == :piece(id) and post.trace(id) is some(:rough(_))
  _ = post.receive(piece(noise(1), 30, 90))
  expect post.trace(id) == :exact(noise(1))
  post.forget(id)
  expect post.trace(id) is none
}

test "two recordings under one id never pass for an exact trace" {
  var post = Post.new()
  _ = post.receive(piece(noise(1), 0, 40))
  expect post.receive(piece(noise(2), 0, 40)) fails :conflict(id)

  // With no overlap, and the right length, only the checksum can tell.
  var other = stream.encode(noise(1)).bytes[40..].list()
  other[9] ^= 1
  _ = post.receive(packet.encode(Message { id, body: :piece(40, other) }))
  expect post.trace(id) fails Corrupt {}
}

test "a post ignores packets that are meant for a station" {
  var post = Post.new()
  expect post.receive(packet.encode(Message { id, body: :release(0) })) fails :wrong_direction
  expect post.receive(packet.encode(Message { id, body: :catch_up([]) })) fails :wrong_direction
  expect post.receive(packet.encode(Message { id, body: :not_held })) == :not_held(id)
}

test "an answer reaches the caller as it was sent" (marking: Marking, time: u32?) {
  var post = Post.new()
  answer = packet.encode(Message { id, body: :marking(marking, time) })
  expect post.receive(answer) == :marking(id, marking, time) and post.trace(id) is none
}

fn asked(request: List<u8>?) -> List<(Int, Int)> {
  :request(spans) = packet.decode(request else return []).body else panic("it's a request")
  spans.map(span => (Int(span.from), Int(span.to)))
}

test "a request names only what's missing" {
  var post = Post.new()
  size = stream.encode(noise(1)).bytes.size
  expect asked(post.request(id)) == [(0, stream.max_size)] and post.exact_bytes(id) is none

  _ = post.receive(piece(noise(1), 0, 40))
  _ = post.receive(piece(noise(1), 60, 70))
  expect asked(post.request(id)) == [(40, 60), (70, size)] and post.exact_bytes(id) == size
  expect asked(post.request(id, up_to: 80)) == [(40, 60), (70, 80)]
  expect post.request(id, up_to: 40) is none

  _ = post.receive(piece(noise(1), 40, size))
  expect post.request(id) is none
}

test "a request for many gaps keeps to the radio's room" {
  var post = Post.new()
  for from in 0..100 by 2 { _ = post.receive(piece(noise(1), from, from + 1)) }
  expect asked(post.request(id, room: 23)) == List.filled_by(8, i => (2 * i + 1, 2 * i + 2))
}

test "a window can be marked at any time, but only released once it's exact" {
  var post = Post.new()
  expect packet.decode(post.mark(id, :event, 70)) == Message { id, body: :mark(:event, 70) }
  expect post.release(id) is none
  _ = post.receive(piece(noise(1), 0, 40))
  expect post.release(id) is none
  _ = post.receive(piece(noise(1), 40, 999))
  expect post.release(id)
    == packet.encode(Message { id, body: :release(stream.checksum(noise(1))) })
}

test "a corrupt window isn't released, though no byte of it is missing" {
  var post = Post.new(), bytes = stream.encode(noise(1)).bytes
  bytes[each(49, bytes.size - 1)] ^= 1
  _ = post.receive(packet.encode(Message { id, body: :piece(0, bytes) }))
  expect post.request(id) is none
  expect post.release(id) fails Corrupt {}

  // Once it's forgotten, all of it can be fetched again.
  post.forget(id)
  expect asked(post.request(id)) == [(0, stream.max_size)]
  _ = post.receive(piece(noise(1), 0, 999))
  expect post.release(id) is not none
}

test "a window is a hole until its start has come, and again once it's forgotten" {
  var post = Post.new()
  whole_range: List<Hole> = [Hole { first: 5, last: 9 }]
  for (from, to) in [(40, 60), (0, 2)] {
    _ = post.receive(piece(noise(1), from, to))
    expect post.holes(1, 5, 9) == whole_range
  }

  _ = post.receive(piece(noise(1), 2, 12))
  expect post.holes(1, 5, 9) == [Hole { first: 8, last: 9 }, Hole { first: 5, last: 6 }]
  expect post.holes(2, 5, 9) == whole_range
  post.forget(id)
  expect post.holes(1, 5, 9) == whole_range
}

test "a corrupt window isn't a hole, whether its header or its checksum is wrong" {
  var post = Post.new(), bytes = stream.encode(noise(1)).bytes
  bytes[each(1, bytes.size - 1)] ^= 1
  _ = post.receive(packet.encode(Message { id, body: :piece(0, bytes) }))
  expect post.trace(id) fails Corrupt {}
  expect post.holes(1, 7, 7).is_empty()
}

type Few = u32 where it < 12

test "the holes are those that a walk through every minute finds" (
  heard: List<Few>,
  first: Few,
  last: Few,
) {
  var post = Post.new(), expected = List<Hole>()
  for minute in heard {
    body = packet.Body.piece(0, stream.encode([]).bytes)
    _ = post.receive(packet.encode(Message { id: at(minute), body }))
  }

  for minute in first..=last {
    if heard.has(u32(minute)) { continue }
    if edit expected.last() is some(hole) and hole.last + 1 == minute {
      hole.last += 1
    } else {
      expected.push(Hole { first: u32(minute), last: u32(minute) })
    }
  }

  expect post.holes(1, first, last) == expected.reversed()
}
