// Times a day of one sensor at each end of the link, with every minute refined until it's exact.
import tremor { Post, Station, WindowId }
import ../demo/volcano

const minutes = 24 * 60

fn report(job: Str, start: MonotonicTime) {
  elapsed = Clock.monotonic() - start
  per_sample = elapsed.float_seconds() * 1e9 / F64(minutes * volcano.minute_size)
  Console.print("{job.pad_end(10)}{elapsed.ms()} ms, or {per_sample.to_fixed(1)} ns a sample")
}

fn main() {
  day = List.filled_by(minutes, minute => match minute % 6 {
    0 => volcano.tremor(minute)
    1 => volcano.quake(minute)
    else => volcano.calm(minute)
  })

  ids = List.filled_by(minutes, minute => WindowId { sensor: 1, minute: u32(minute) })
  var station = Station.new(store_bytes: 8 << 20, rough_bytes: 240), post = Post.new()

  var start = Clock.monotonic()
  for minute, id in ids { _ = station.record(id, day[minute]) }
  report("record", start)

  start = Clock.monotonic()
  var link_bytes = 0
  for id in ids {
    if post.request(id) is some(request) { station.receive(request) }
  }

  while station.next_packet(255) is some(packet) {
    link_bytes += packet.size
    _ = post.receive(packet)
  }

  report("transmit", start)

  start = Clock.monotonic()
  exact = ids.count(id => post.trace(id) is some(:exact(samples)) and samples == day[id.minute])
  report("decode", start)

  bits = F64(8 * link_bytes) / F64(minutes * volcano.minute_size)
  Console.print("{exact} of {minutes} minutes are exact, for {bits.to_fixed(2)} bits a sample")
}
