// Recovering from an outage, through the package's public names.
import tremor { News, Post, Station, WindowId }
import ./helpers { at, deliver, detailed, drain, loud, pieces_of }

fn record(edit station: Station, id: WindowId, marking: tremor.Marking = :unmarked) {
  expect station.record(id, detailed, marking).exact_bytes > 1000
}

fn holes(post: Post, sensor: u32, first: u32, last: u32) -> List<(u32, u32)> {
  post.holes(sensor, first, last).map(hole => (hole.first, hole.last))
}

test "late rough versions go by minute and then by sensor, evicted or not" {
  var station = Station.new(128, 240, live_limit: 1), post = Post.new(), evicted = 0
  ids = [at(7, sensor: 2), at(7), at(6), at(8)]
  for id in ids { evicted += station.record(id, loud).evicted.size }
  expect evicted == 2
  expect deliver(edit station, edit post) == pieces_of([at(8), at(7), at(7, sensor: 2), at(6)])
  for id in ids { expect post.trace(id) == :exact(loud) }
}

test "a catch-up that comes twice brings each lost rough version once, with the event's first" {
  var station = Station.new(1 << 20, 240), post = Post.new()
  for minute in 10..=19 {
    record(edit station, at(u32(minute)), if minute == 12 { :event } else { :unmarked })
    packet = station.next_packet(255) else panic("a rough version is waiting")
    if minute is not 12 | 13 | 17 { _ = post.receive(packet) }
  }

  expect holes(post, 1, 8, 20) == [(20, 20), (17, 17), (12, 13), (8, 9)]
  for _ in 0..2 {
    station.receive(post.catch_up(1, 8, 20) else panic("there are holes"))
  }

  expect deliver(edit station, edit post) == pieces_of([at(12), at(17), at(13)])
  expect holes(post, 1, 8, 20) == [(20, 20), (8, 9)]
  expect post.request(at(12), up_to: 240) is none and post.request(at(12), up_to: 241) is not none
}

test "a catch-up that's overtaken by the rough version brings it again, which changes nothing" {
  var station = Station.new(1 << 20, 240), post = Post.new()
  record(edit station, at(1))
  catch_up = post.catch_up(1, 1, 1) else panic("nothing has come")
  rough = station.next_packet(255) else panic("a rough version is waiting")
  _ = post.receive(rough)
  trace = post.trace(at(1))

  station.receive(catch_up)
  again = station.next_packet(255) else panic("it has been queued again")
  expect again == rough and again.size == 8 + 240 and station.next_packet(255) is none
  expect post.receive(again) == :piece(at(1))
  expect trace is some(:rough(_)) and post.trace(at(1)) == trace
}

test "a catch-up for every minute that there could be is small and quick" {
  largest = u32.max_value()
  var station = Station.new(1 << 20, 240), post = Post.new()
  for id in [at(0, largest), at(largest, largest), at(5)] { record(edit station, id) }
  expect drain(edit station).all(news => news is :piece(_))

  expect holes(post, largest, 0, largest) == [(0, largest)]
  catch_up = post.catch_up(largest, 0, largest, room: 23) else panic("there's a hole")
  expect catch_up.size <= 23
  station.receive(catch_up)

  // The largest id adds 16 bytes to a packet, so its rough version takes two.
  expect deliver(edit station, edit post)
    == pieces_of([at(largest, largest), at(largest, largest), at(0, largest)])
  expect holes(post, largest, 0, largest) == [(1, largest - 1)]
  expect post.holes(largest, 9, 8).is_empty() and post.catch_up(largest, 9, 8) is none
}

test "catch-ups in the least room fill many holes from the latest back, each once" {
  var station = Station.new(4 << 20, 240), post = Post.new(), resent = List<News>()
  for minute in 0..=1000 {
    record(edit station, at(u32(minute)))
    packet = station.next_packet(255) else panic("a rough version is waiting")
    if minute % 2 == 0 { _ = post.receive(packet) }
  }

  while post.catch_up(1, 0, 1000, room: 23) is some(catch_up) {
    expect catch_up.size <= 23
    station.receive(catch_up)
    expect station.late_backlog() > 0
    resent += deliver(edit station, edit post)
  }

  expect resent == pieces_of(List.filled_by(500, i => at(u32(999 - 2 * i))))
  expect post.holes(1, 0, 1000).is_empty()
}
