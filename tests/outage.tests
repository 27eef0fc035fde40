// Recovering from an outage, through the package's public names.
import tremor { Post, Station, WindowId }

fn at(minute: u32, sensor: u32 = 1) -> WindowId { WindowId { sensor, minute } }

// Has the station send until it falls silent. Returns the window of each packet.
fn deliver(edit station: Station, edit post: Post) -> List<WindowId> {
  var ids = List<WindowId>()
  while station.next_packet(255) is some(packet) {
    :piece(id) = post.receive(packet) else panic("the station owes no answer")
    ids.push(id)
  }

  ids
}

test "late rough versions go by minute and then by sensor, evicted or not" {
  var station = Station.new(128, 240, live_limit: 1), post = Post.new(), evicted = 0
  ids = [at(7, sensor: 2), at(7), at(6), at(8)]
  for id in ids { evicted += station.record(id, [0, 1000]).evicted.size }
  expect evicted == 2
  expect deliver(edit station, edit post) == [at(8), at(7), at(7, sensor: 2), at(6)]
  for id in ids { expect post.trace(id) == :exact([0, 1000]) }
}

// Records a window that takes over 1,000 bytes.
fn record(edit station: Station, id: WindowId, marking: tremor.Marking = :unmarked) {
  samples = List.filled_by(600, i => i32(i * i * i * 7919 % 65_521))
  expect station.record(id, samples, marking).exact_bytes > 1000
}

fn holes(post: Post, sensor: u32, first: u32, last: u32) -> List<(u32, u32)> {
  post.holes(sensor, first, last).map(hole => (hole.first, hole.last))
}

test "a catch-up that comes twice brings each lost rough version once, with the event's first" {
  var station = Station.new(1 << 20, 240), post = Post.new()
  for minute in 10..=19 {
    record(edit station, at(u32(minute)), if minute == 12 { :event } else { :unmarked })
    packet = station.next_packet(255) else panic("a rough version is waiting")
    if minute is not 12 | 13 | 17 { _ = post.receive(packet) }
  }

  expect holes(post, 1, 8, 20) == [(20, 20), (17, 17), (12, 13), (8, 9)]
  for _ in 0..2 {
    station.receive(post.catch_up(1, 8, 20) else panic("there are holes"))
  }

  expect deliver(edit station, edit post) == [at(12), at(17), at(13)]
  expect holes(post, 1, 8, 20) == [(20, 20), (8, 9)]
  expect post.request(at(12), up_to: 240) is none and post.request(at(12), up_to: 241) is not none
}

test "a catch-up for every minute that there could be is small and quick" {
  largest = u32.max_value()
  var station = Station.new(1 << 20, 240), post = Post.new(), nowhere = Post.new()
  for id in [at(0, largest), at(largest, largest), at(5)] { record(edit station, id) }
  _ = deliver(edit station, edit nowhere)

  expect holes(post, largest, 0, largest) == [(0, largest)]
  catch_up = post.catch_up(largest, 0, largest, room: 23) else panic("there's a hole")
  expect catch_up.size <= 23
  station.receive(catch_up)

  // The largest id adds 16 bytes to a packet, so its rough version takes two.
  expect deliver(edit station, edit post)
    == [at(largest, largest), at(largest, largest), at(0, largest)]
  expect holes(post, largest, 0, largest) == [(1, largest - 1)]
  expect post.holes(largest, 9, 8).is_empty() and post.catch_up(largest, 9, 8) is none
}

test "catch-ups in the least room fill many holes from the latest back, each once" {
  var station = Station.new(4 << 20, 240), post = Post.new(), resent = List<WindowId>()
  for minute in 0..=1000 {
    record(edit station, at(u32(minute)))
    packet = station.next_packet(255) else panic("a rough version is waiting")
    if minute % 2 == 0 { _ = post.receive(packet) }
  }

  while post.catch_up(1, 0, 1000, room: 23) is some(catch_up) {
    expect catch_up.size <= 23
    station.receive(catch_up)
    expect station.late_backlog() > 0
    resent += deliver(edit station, edit post)
  }

  expect resent == List.filled_by(500, i => at(u32(999 - 2 * i)))
  expect post.holes(1, 0, 1000).is_empty()
}
