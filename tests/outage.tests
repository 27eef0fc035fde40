// Recovering from an outage, through the package's public names.
import tremor { Post, Station, WindowId }

fn at(minute: u32, sensor: u32 = 1) -> WindowId { WindowId { sensor, minute } }

// Has the station send until it falls silent. Returns the window of each packet.
fn deliver(edit station: Station, edit post: Post) -> List<WindowId> {
  var ids = List<WindowId>()
  while station.next_packet(255) is some(packet) {
    :piece(id) = post.receive(packet) else panic("the station owes no answer")
    ids.push(id)
  }

  ids
}

test "late rough versions go by minute and then by sensor, evicted or not" {
  var station = Station.new(128, 240, live_limit: 1), post = Post.new(), evicted = 0
  ids = [at(7, sensor: 2), at(7), at(6), at(8)]
  for id in ids { evicted += station.record(id, [0, 1000]).evicted.size }
  expect evicted == 2
  expect deliver(edit station, edit post) == [at(8), at(7), at(7, sensor: 2), at(6)]
  for id in ids { expect post.trace(id) == :exact([0, 1000]) }
}
