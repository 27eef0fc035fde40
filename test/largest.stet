// Sends the largest window, full of 32-bit noise, from end to end, churns large stores, and
// catches up after long outages.
import random
import tremor { News, Post, Station, WindowId }
import ../link/packet as wire
import ../tests/helpers { at, calm, deliver, loud, pieces_of, request_all }

data Failed { what: Text }

fn within_ten_seconds<E>(job: Str, work: fn() fails E) {
  start = Clock.monotonic()
  work()
  elapsed = Clock.monotonic() - start
  if elapsed >= 10s { fail Failed { what: "{job} took {elapsed}" } }
  Console.print("{job} took {elapsed.ms()} ms")
}

fn send_largest_window() {
  var rng = random.new(1), station = Station.new(5 << 20, 240), post = Post.new()
  samples = List.filled_by(tremor.max_samples, _ => i32.wrap(rng.next()))
  id = WindowId { sensor: u32.max_value(), minute: u32.max_value() }
  receipt = station.record(id, samples, :event)
  request_all(edit station, id)

  // Every other packet comes late, which leaves the post thousands of gaps.
  var late = List<List<u8>>(), is_late = false
  while station.next_packet(255) is some(packet) {
    if is_late { late.push(packet) } else { _ = post.receive(packet) }
    is_late = not is_late
  }

  if post.trace(id) is not some(:rough(_)) { fail Failed { what: "there's no rough trace" } }
  if post.exact_bytes(id) != receipt.exact_bytes { fail Failed { what: "the size is wrong" } }
  if post.request(id) is none { fail Failed { what: "the gaps weren't requested" } }
  for packet in late { _ = post.receive(packet) }
  if post.trace(id) != :exact(samples) { fail Failed { what: "the trace isn't exact" } }
  Console.print("{samples.size} samples took {receipt.exact_bytes} bytes")
}

// Each window takes one page, so the store has as many as it ever can.
fn churn_store() {
  held = 1 << 16
  var station = Station.new(held * 64, 240), evicted = 0
  first = at(0)
  _ = station.record(first, [0], :event)
  for minute in 1..2 * held {
    evicted += station.record(at(u32(minute)), [0, i32(minute)]).evicted.size
    _ = station.next_packet(255)
  }

  if evicted != held or station.marking(first) != :event {
    fail Failed { what: "eviction went wrong" }
  }

  Console.print("{evicted} windows were evicted")
}

// Fills a store with 20,000 loud minutes, and follows them with 152,800 calm ones.
fn keep_recent(recent_count: tremor.RecentCount, kept: fn(Int) -> Bool) {
  var station = Station.new(1_280_000, 240, recent_count: recent_count)
  ids = List.filled_by(172_800, minute => at(u32(minute)))
  for id in ids {
    _ = station.record(id, if id.minute < 20_000 { loud } else { calm })
  }

  if ids.any(id => (station.marking(id) is not none) != kept(id.minute)) {
    fail Failed { what: "a recent count of {recent_count} kept the wrong windows" }
  }
}

// Every minute of the outage is marked twice, and half of them have been evicted by then.
fn answer_orders() {
  held = 1 << 16
  var station = Station.new(held * 64, 240), post = Post.new()
  ids = List.filled_by(2 * held, minute => at(u32(minute)))
  for id in ids { _ = station.record(id, calm) }
  for id in ids + ids { station.receive(post.mark(id, :event, id.minute)) }

  answers: List<News> = ids.map(id => if id.minute < held {
    News.not_held(id)
  } else {
    News.marking(id, :event, id.minute)
  })

  if deliver(edit station, edit post) != pieces_of(ids.reversed()) + answers {
    fail Failed { what: "the post heard the wrong news" }
  }

  Console.print("{answers.size} windows' orders were answered")
}

const month = 43_200

// A month of four sensors, in the order that they record it.
fn month_of_ids() -> List<WindowId> {
  List.filled_by(4 * month, i => at(u32(i / 4), sensor: u32(1 + i % 4)))
}

// Records a month of four sensors, with one event. Returns the other windows, in the order that
// late ones go.
fn record_month(edit station: Station, event: WindowId) -> List<WindowId> {
  ids = month_of_ids()
  for id in ids {
    _ = station.record(id, loud, if id == event { :event } else { :unmarked })
  }

  ids.filter(id => id != event).sorted_by(id => -Int(id.minute))
}

fn send_month_late() {
  var station = Station.new(16 << 20, 240, live_limit: 4), post = Post.new()
  event = at(30, sensor: 2)
  others = record_month(edit station, event)
  if station.backlog() != 172_800 or station.late_backlog() != 172_796 {
    fail Failed { what: "the backlog is wrong" }
  }

  if deliver(edit station, edit post) != pieces_of(others[..4].reversed() + [event] + others[4..]) {
    fail Failed { what: "the late month came in the wrong order" }
  }
}

// The link loses every other minute, and each sensor's catch-up names all 21,600 of its holes.
fn fill_month_of_holes() {
  var station = Station.new(16 << 20, 240), post = Post.new()
  event = at(30, sensor: 2)
  others = record_month(edit station, event)
  while station.next_packet(255) is some(packet) {
    if wire.decode(packet).id.minute % 2 == 1 { _ = post.receive(packet) }
  }

  start = Clock.monotonic()
  for sensor in [u32(1), 2, 3, 4] {
    packet = post.catch_up(sensor, 0, month - 1, room: 1 << 20)
    station.receive(packet else fail Failed { what: "there are no holes" })
  }

  elapsed = Clock.monotonic() - start
  if deliver(edit station, edit post)
      != pieces_of([event] + others.filter(id => id.minute % 2 == 0)) {
    fail Failed { what: "the catch-ups brought the wrong windows" }
  }

  Console.print("four catch-ups for a month took {elapsed.ms()} ms")
}

// A month is live and requested, and then half of it is marked, from the last window back.
fn send_marked_month() {
  var station = Station.new(16 << 20, rough_bytes: 12), post = Post.new()
  ids = month_of_ids()
  for id in ids {
    _ = station.record(id, [0, 1000, -70_000, 300_000])
    request_all(edit station, id)
  }

  (events, others) = (ids.filter(id => id.sensor <= 2), ids.filter(id => id.sensor > 2))
  for id in reverse events { _ = station.mark(id, :event) }
  if deliver(edit station, edit post)
      != pieces_of(events.reversed() + others.reversed() + events + others) {
    fail Failed { what: "the marked month came in the wrong order" }
  }
}

// All but one of a store's 20,000 windows are calm and requested, and loud ones keep coming.
fn keep_requested() {
  var station = Station.new(1_280_000, 240)
  ids = List.filled_by(172_800, minute => at(u32(minute)))
  for id in ids[..19_999] {
    request_all(edit station, id)
    _ = station.record(id, calm)
  }

  for id in ids[19_999..] { _ = station.record(id, loud) }
  if ids[..19_999].any(id => station.marking(id) is none) {
    fail Failed { what: "a requested window was evicted" }
  }
}

fn main() {
  send_largest_window()
  churn_store()
  within_ten_seconds("a recent count of 10,000", () => {
    keep_recent(10_000, minute => minute is 10_001..=19_999 | 162_799..=172_799)
  })

  within_ten_seconds("the largest recent count", () => {
    keep_recent(Int.max_value(), minute => minute is 1..=19_999 | 172_799)
  })

  answer_orders()
  within_ten_seconds("sending a month late", send_month_late)
  fill_month_of_holes()
  within_ten_seconds("requesting, marking and sending a month", send_marked_month)
  within_ten_seconds("keeping requested windows", keep_requested)
}
