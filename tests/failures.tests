// How failures read, through the package's public names.
import tremor { Post, Station }
import ./helpers { at, calm, deliver, detailed }

fn message_of<E: Shown>(call: fn() fails E) -> Text {
  call() catch e { return "{e}" }
  panic("the call fails")
}

test "each of a station's failures says what went wrong" {
  var station = Station.new(1 << 20, 240), other = Station.new(1 << 20, 240), post = Post.new()
  _ = station.record(at(7), detailed)
  own = station.next_packet(255) else panic("a rough version is waiting")
  _ = other.record(at(7), calm)
  deliver(edit other, edit post)
  release = post.release(at(7)) else panic("the other recording is exact")

  expect message_of(() => { _ = station.record(at(7), detailed) })
    == "minute 7 of sensor 1 has already been recorded"
  expect message_of(() => { _ = station.record(at(8), List.filled(1_048_577, i32(0))) })
    == "a window can't have more than 1048576 samples"
  expect message_of(() => station.receive([])) == "the packet is damaged"
  expect message_of(() => station.receive(own))
    == "the packet is meant for the other end of the link"
  expect message_of(() => station.receive(release))
    == "the packet is for a different recording of minute 7 of sensor 1"
}
