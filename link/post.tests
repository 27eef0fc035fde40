import ../codec/stream { Corrupt }
import ../window_id { WindowId }
import ./packet { Message }

const id = WindowId { sensor: 1, minute: 7 }

fn noise(seed: Int) -> List<i32> { List.filled_by(200, i => i32((i * i * (seed + 7)) % 199)) }

fn piece(samples: [i32], from: Size, to: Size) -> List<u8> {
  bytes = stream.encode(samples).bytes.first_items(to)[from..].list()
  packet.encode(Message { id, body: :piece(from, bytes) })
}

test "a trace is rough once its start arrives, and exact once every gap is filled" {
  var post = Post.new()
  expect post.trace(id) is none
  expect post.receive(piece(noise(1), 90, 999)) == :piece(id) and post.trace(id) is none
  expect post.receive(piece(noise(1), 0, 40)) == :piece(id) and post.trace(id) is some(:rough(_))
  _ = post.receive(piece(noise(1), 30, 90))
  expect post.trace(id) == :exact(noise(1))
  post.forget(id)
  expect post.trace(id) is none
}

test "two recordings under one id never pass for an exact trace" {
  var post = Post.new()
  _ = post.receive(piece(noise(1), 0, 40))
  expect post.receive(piece(noise(2), 0, 40)) fails :conflict(id)

  // With no overlap, and the right length, only the checksum can tell.
  var other = stream.encode(noise(1)).bytes[40..].list()
  other[9] ^= 1
  _ = post.receive(packet.encode(Message { id, body: :piece(40, other) }))
  expect post.trace(id) fails Corrupt {}
}

test "a post ignores orders that are meant for a station" {
  var post = Post.new()
  expect post.receive(packet.encode(Message { id, body: :release })) fails :wrong_direction
  expect post.receive(packet.encode(Message { id, body: :not_held })) == :not_held(id)
}
