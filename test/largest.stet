// Sends the largest window, full of 32-bit noise, from end to end, churns large stores, and
// catches up after long outages.
import random
import tremor { News, Post, Station, WindowId }

data Failed { what: Text }

fn send_largest_window() {
  var rng = random.new(1), station = Station.new(5 << 20, 240), post = Post.new()
  samples = List.filled_by(tremor.max_samples, _ => i32.wrap(rng.next()))
  id = WindowId { sensor: u32.max_value(), minute: u32.max_value() }
  receipt = station.record(id, samples, :event)
  station.receive(post.request(id) else fail Failed { what: "nothing was requested" })

  // Every other packet comes late, which leaves the post thousands of gaps.
  var late = List<List<u8>>(), is_late = false
  while station.next_packet(255) is some(packet) {
    if is_late { late.push(packet) } else { _ = post.receive(packet) }
    is_late = not is_late
  }

  if post.trace(id) is not some(:rough(_)) { fail Failed { what: "there's no rough trace" } }
  if post.exact_bytes(id) != receipt.exact_bytes { fail Failed { what: "the size is wrong" } }
  if post.request(id) is none { fail Failed { what: "the gaps weren't requested" } }
  for packet in late { _ = post.receive(packet) }
  if post.trace(id) != :exact(samples) { fail Failed { what: "the trace isn't exact" } }
  Console.print("{samples.size} samples took {receipt.exact_bytes} bytes")
}

// Each window takes one page, so the store has as many as it ever can.
fn churn_store() {
  held = 1 << 16
  var station = Station.new(held * 64, 240), evicted = 0
  first = WindowId { sensor: 1, minute: 0 }
  _ = station.record(first, [0], :event)
  for minute in 1..2 * held {
    evicted += station.record(WindowId { sensor: 1, minute: u32(minute) }, [
      0,
      i32(minute),
    ]).evicted.size
    _ = station.next_packet(255)
  }

  if evicted != held or station.marking(first) != :event {
    fail Failed { what: "eviction went wrong" }
  }

  Console.print("{evicted} windows were evicted")
}

// Fills a store with 20,000 loud minutes, and follows them with 152,800 calm ones.
fn keep_recent(recent_count: tremor.RecentCount, kept: fn(Int) -> Bool) {
  start = Clock.monotonic()
  var station = Station.new(1_280_000, 240, recent_count: recent_count)
  ids = List.filled_by(172_800, minute => WindowId { sensor: 1, minute: u32(minute) })
  for id in ids {
    _ = station.record(id, [0, if id.minute < 20_000 { 1000 } else { 10 }])
  }

  if ids.any(id => (station.marking(id) is not none) != kept(id.minute)) {
    fail Failed { what: "a recent count of {recent_count} kept the wrong windows" }
  }

  elapsed = Clock.monotonic() - start
  if elapsed >= 10s {
    fail Failed { what: "a recent count of {recent_count} took {elapsed}" }
  }

  Console.print("a recent count of {recent_count} took {elapsed.ms()} ms")
}

// Every minute of the outage is marked twice, and half of them have been evicted by then.
fn catch_up() {
  held = 1 << 16
  var station = Station.new(held * 64, 240), post = Post.new()
  ids = List.filled_by(2 * held, minute => WindowId { sensor: 1, minute: u32(minute) })
  for id in ids { _ = station.record(id, [0, 10]) }
  for id in ids + ids { station.receive(post.mark(id, :event, id.minute)) }

  var heard = List<News>()
  while station.next_packet(255) is some(packet) { heard.push(post.receive(packet)) }
  answers: List<News> = ids.map(id => if id.minute < held {
    News.not_held(id)
  } else {
    News.marking(id, :event, id.minute)
  })

  if heard != ids.reversed().map(id => News.piece(id)) + answers {
    fail Failed { what: "the post heard the wrong news" }
  }

  Console.print("{answers.size} windows' orders were answered")
}

const month = 43_200

// Records a month of four sensors, with one event. Returns the other windows, in the order that
// late ones go.
fn record_month(edit station: Station, event: WindowId) -> List<WindowId> {
  ids = List.filled_by(4 * month, i => WindowId { sensor: u32(1 + i % 4), minute: u32(i / 4) })
  for id in ids {
    _ = station.record(id, [0, 1000], if id == event { :event } else { :unmarked })
  }

  ids.filter(id => id != event).sorted_by(id => -Int(id.minute))
}

fn deliver(edit station: Station, edit post: Post) -> List<WindowId> {
  var ids = List<WindowId>()
  while station.next_packet(255) is some(packet) {
    :piece(id) = post.receive(packet) else fail Failed { what: "a packet isn't a piece" }
    ids.push(id)
  }

  ids
}

fn send_month_late() {
  start = Clock.monotonic()
  var station = Station.new(16 << 20, 240, live_limit: 4), post = Post.new()
  event = WindowId { sensor: 2, minute: 30 }
  others = record_month(edit station, event)
  if station.backlog() != 172_800 or station.late_backlog() != 172_796 {
    fail Failed { what: "the backlog is wrong" }
  }

  if deliver(edit station, edit post) != others[..4].reversed() + [event] + others[4..] {
    fail Failed { what: "the late month came in the wrong order" }
  }

  elapsed = Clock.monotonic() - start
  if elapsed >= 10s { fail Failed { what: "the late month took {elapsed}" } }
  Console.print("a month was sent late in {elapsed.ms()} ms")
}

// The link loses every other minute, and each sensor's catch-up names all 21,600 of its holes.
fn fill_month_of_holes() {
  var station = Station.new(16 << 20, 240), post = Post.new(), nowhere = Post.new()
  event = WindowId { sensor: 2, minute: 30 }
  others = record_month(edit station, event)
  while station.next_packet(255) is some(packet) {
    if nowhere.receive(packet) is :piece(id) and id.minute % 2 == 1 { _ = post.receive(packet) }
  }

  start = Clock.monotonic()
  for sensor in [u32(1), 2, 3, 4] {
    packet = post.catch_up(sensor, 0, month - 1, room: 1 << 20)
    station.receive(packet else fail Failed { what: "there are no holes" })
  }

  elapsed = Clock.monotonic() - start
  if deliver(edit station, edit post) != [event] + others.filter(id => id.minute % 2 == 0) {
    fail Failed { what: "the catch-ups brought the wrong windows" }
  }

  Console.print("four catch-ups for a month took {elapsed.ms()} ms")
}

// A month is live and requested, and then half of it is marked, from the last window back.
fn send_marked_month() {
  start = Clock.monotonic()
  var station = Station.new(16 << 20, rough_bytes: 12), post = Post.new()
  ids = List.filled_by(4 * month, i => WindowId { sensor: u32(1 + i % 4), minute: u32(i / 4) })
  for id in ids {
    _ = station.record(id, [0, 1000, -70_000, 300_000])
    station.receive(post.request(id) else fail Failed { what: "nothing was requested" })
  }

  (events, others) = (ids.filter(id => id.sensor <= 2), ids.filter(id => id.sensor > 2))
  for id in reverse events { _ = station.mark(id, :event) }
  if deliver(edit station, edit post) != events.reversed() + others.reversed() + events + others {
    fail Failed { what: "the marked month came in the wrong order" }
  }

  elapsed = Clock.monotonic() - start
  if elapsed >= 10s { fail Failed { what: "the marked month took {elapsed}" } }
  Console.print("a month was requested, marked and sent in {elapsed.ms()} ms")
}

// All but one of a store's 20,000 windows are calm and requested, and loud ones keep coming.
fn keep_requested() {
  start = Clock.monotonic()
  var station = Station.new(1_280_000, 240)
  ids = List.filled_by(172_800, minute => WindowId { sensor: 1, minute: u32(minute) })
  for id in ids[..19_999] {
    station.receive(Post.new().request(id) else fail Failed { what: "nothing was requested" })
    _ = station.record(id, [0, 10])
  }

  for id in ids[19_999..] { _ = station.record(id, [0, 1000]) }
  if ids[..19_999].any(id => station.marking(id) is none) {
    fail Failed { what: "a requested window was evicted" }
  }

  elapsed = Clock.monotonic() - start
  if elapsed >= 10s {
    fail Failed { what: "keeping requested windows took {elapsed}" }
  }

  Console.print("keeping requested windows took {elapsed.ms()} ms")
}

fn main() {
  send_largest_window()
  churn_store()
  keep_recent(10_000, minute => minute is 10_001..=19_999 | 162_799..=172_799)
  keep_recent(Int.max_value(), minute => minute is 1..=19_999 | 172_799)
  catch_up()
  send_month_late()
  fill_month_of_holes()
  send_marked_month()
  keep_requested()
}
