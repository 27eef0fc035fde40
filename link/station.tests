// A station by itself, with its packets decoded. station_model.tests has the random runs.
import ../codec/stream
import ../demo/volcano
import ../marking { Marking }
import ../tests/helpers { at, calm, loud, noise, order, request_all }
import ./packet { Message, Span }
import ./post { Post }

// ---- What a station sends

fn piece_of(samples: [i32], minute: u32, from: Size, to: Size) -> Message {
  Message { id: at(minute), body: :piece(from, stream.encode(samples).bytes[from..to].list()) }
}

fn piece(minute: u32, from: Size, to: Size) -> Message { piece_of(noise(minute), minute, from, to) }

// All of a window that's short enough for one piece.
fn whole(samples: [i32], minute: u32) -> Message {
  piece_of(samples, minute, 0, stream.encode(samples).bytes.size)
}

fn calm_piece(minute: u32, from: Size = 0, to: Size = 240) -> Message {
  piece_of(volcano.calm(minute), minute, from, to)
}

// A calm minute from this offset to its end, in packets of 255 bytes.
fn calm_detail(minute: u32, start: packet.Offset) -> List<Message> {
  size = stream.encode(volcano.calm(minute)).bytes.size
  var pieces = List<Message>(), from = start
  while from < size {
    to = min(size, from + 255 - packet.piece_overhead(at(minute), from))
    pieces.push(calm_piece(minute, from, to))
    from = to
  }

  pieces
}

fn not_held(minute: u32) -> Message { Message { id: at(minute), body: :not_held } }

fn answer(minute: u32, marking: Marking, time: u32?) -> Message {
  Message { id: at(minute), body: :marking(marking, time) }
}

fn Station.send_all(edit self, room: Size) -> List<Message> {
  var messages = List<Message>()
  while @next_packet(room) is some(bytes) {
    expect bytes.size <= room
    messages.push(packet.decode(bytes))
  }

  messages
}

// ---- What a post sends

fn Station.ask(edit self, minute: u32, spans: [(Int, Int)]) {
  wanted = spans.map(((from, to)) => Span { from, to })
  @receive(packet.encode(Message { id: at(minute), body: :request(wanted) }))
}

fn Station.release(edit self, minute: u32, samples: [i32]) {
  @receive(packet.encode(Message { id: at(minute), body: :release(stream.checksum(samples)) }))
}

// ---- Stations to start from

// A station that has sent the rough versions of its first minutes.
fn idle_station(minutes: u32, store_bytes: u16 = 10_000) -> Station {
  var station = Station.new(store_bytes, 50)
  for minute in 1..=minutes { _ = station.record(at(u32(minute)), noise(u32(minute))) }
  _ = station.send_all(255)
  station
}

// A station that has recorded its first minutes, and sent nothing.
fn after_outage(minutes: u32, live_limit: LiveLimit?, events: [u32] = []) -> Station {
  var station = Station.new(1 << 20, 240, live_limit)
  for minute in 1..=minutes {
    marking: Marking = if events.has(u32(minute)) { :event } else { :unmarked }
    expect station.record(at(u32(minute)), volcano.calm(minute), marking).exact_bytes > 1000
  }

  station
}

// A station with no store, which has recorded four minutes and sent nothing.
fn with_none_held() -> Station {
  var station = Station.new(0, 240, live_limit: 1)
  for minute in [u32(1), 2, 3, 4] { _ = station.record(at(minute), volcano.calm(minute)) }
  station
}

// ---- Recording and eviction

test "a window that's too long, or already held, is refused" {
  var station = Station.new(10_000, 50)
  _ = station.record(at(1), [])
  expect station.record(at(1), [5]) fails :already_held(at(1))
  expect station.record(at(2), List.filled(stream.max_samples + 1, i32(0))) fails :too_many_samples
  expect station.backlog() == 1
}

test "a tremor outlasts a calm minute, and a mark outlasts both" {
  var station = Station.new(13_000, 200)
  _ = station.record(at(1), volcano.calm(1))
  _ = station.record(at(2), volcano.tremor(2))
  _ = station.record(at(3), volcano.calm(3))
  expect station.mark(at(1), :event) and not station.mark(at(9), :event)
  expect station.record(at(4), volcano.calm(4)).evicted == [at(3)]
}

test "an event that's been requested, answered or not, still outlasts an unmarked window" {
  var station = idle_station(2, 512)
  expect station.mark(at(1), :event)
  station.ask(1, [(50, 110)])
  if each(false, true) { expect station.send_all(255) == [piece(1, 50, 110)] }
  expect station.marking(at(1)) == :event
  expect station.record(at(3), noise(3), :event).evicted == [at(2)]
}

test "a request for what's past a stream's end only spares it until the request's turn" {
  var station = Station.new(128, 240)
  for (minute, samples) in [(u32(1), calm), (u32(2), loud)] {
    _ = station.record(at(minute), samples)
  }

  _ = station.send_all(255)
  station.ask(1, [(9000, 9999)])
  (has_had_turn, gone) = each((false, u32(2)), (true, u32(1)))
  if has_had_turn { expect station.next_packet(255) is none }
  expect station.record(at(3), loud).evicted == [at(gone)]
}

// ---- The order of sending

test "live rough versions go first, then answers, late events, detail and the other late ones" {
  var station = after_outage(5, live_limit: 2, events: [1])
  expect station.backlog() == 5 and station.late_backlog() == 3
  station.ask(5, [(0, stream.max_size)])
  order(edit station, at(4), :event, 9)
  expect station.send_all(255)
    == [calm_piece(4), calm_piece(5), answer(4, :event, 9), calm_piece(1)]
      + calm_detail(5, 240)
      + [calm_piece(3), calm_piece(2)]
}

test "with no live limit, every rough version stays live" {
  var station = after_outage(5, live_limit: none, events: [1])
  expect station.backlog() == 5 and station.late_backlog() == 0
  station.ask(5, [(0, stream.max_size)])
  order(edit station, at(4), :event, 9)
  expect station.send_all(255)
    == [u32(4), 1, 5, 3, 2].map(minute => calm_piece(minute))
      + [answer(4, :event, 9)]
      + calm_detail(5, 240)
}

test "an answer goes after a rough version, and ahead of detail that was asked for earlier" {
  var station = Station.new(1 << 20, 240)
  for minute in [u32(1), 2] { _ = station.record(at(minute), volcano.calm(minute)) }
  _ = station.send_all(255)
  station.ask(1, [(240, 300)])
  for _ in 0..2 { order(edit station, at(2), :event, 50) }
  _ = station.record(at(3), volcano.calm(3))
  expect station.send_all(255) == [
    piece_of(volcano.calm(3), 3, 0, 240),
    answer(2, :event, 50),
    piece_of(volcano.calm(1), 1, 240, 300),
  ]
}

test "a new window cuts in ahead of detail that's under way" {
  var station = idle_station(1)
  station.ask(1, [(50, 110)])
  expect station.next_packet(38) == packet.encode(piece(1, 50, 80))
  _ = station.record(at(2), noise(2))
  expect station.send_all(38) == [piece(2, 0, 30), piece(2, 30, 50), piece(1, 80, 110)]
}

// ---- Room for a packet

test "an older rough version doesn't slip into room that's too small for the newest" {
  var station = Station.new(10_000, 50)
  for minute in [1, u32.max_value()] { _ = station.record(at(minute), noise(1)) }
  expect station.next_packet(12) is none
}

test "detail doesn't slip into room that's too small for a waiting rough version" {
  var station = idle_station(1)
  station.ask(1, [(50, 110)])
  _ = station.record(at(u32.max_value()), noise(2))
  expect station.next_packet(12) is none
}

test "nothing slips into room that's too small for the first answer" {
  var station = idle_station(1)
  station.ask(1, [(50, 60)])
  for minute in [u32(1), 9] { order(edit station, at(minute), :event, 70) }
  expect station.next_packet(10) is none
  expect station.next_packet(11) == packet.encode(answer(1, :event, 70))
}

test "nothing slips into room that's too small for a late event, or for detail" {
  var station = Station.new(10_000, 50, live_limit: 1)
  (far, marking) = (u32.max_value(), each(Marking.all))
  _ = station.record(at(far), noise(1), marking)
  for minute in [u32(1), 2] { _ = station.record(at(minute), noise(minute)) }
  expect station.next_packet(255) == packet.encode(piece(2, 0, 50))
  station.ask(if marking == :event { 2 } else { far }, [(50, 60)])
  expect station.next_packet(12) is none
}

// ---- Live rough versions

test "the rough version that was recorded last goes first, cut to fit the radio" {
  var station = Station.new(10_000, 50)
  for minute in [u32(2), 1] { _ = station.record(at(minute), noise(minute)) }
  expect station.backlog() == 2 and station.next_packet(8) is none
  expect station.send_all(38)
    == [piece(1, 0, 30), piece(1, 30, 50), piece(2, 0, 30), piece(2, 30, 50)]
  expect station.backlog() == 0
}

test "after a day's outage, the rough versions go from the newest to the oldest" {
  var station = Station.new(1 << 20, 240)
  for minute in 0..=1440 { _ = station.record(at(u32(minute)), noise(u32(minute))) }
  expect station.send_all(255).map(message => message.id)
    == List.filled_by(1441, i => at(u32(1440 - i)))
  expect station.backlog() == 0
}

test "a rough version that's partly sent gives way, and then goes on from where it stopped" {
  var station = Station.new(1 << 20, 240)
  (first, second) = (volcano.calm(1), volcano.calm(2))
  _ = station.record(at(1), first)
  expect station.next_packet(51) == packet.encode(piece_of(first, 1, 0, 43))
  _ = station.record(at(2), second)
  expect station.send_all(255) == [piece_of(second, 2, 0, 240), piece_of(first, 1, 43, 240)]
}

test "a live rough version goes with the events just while it's marked" {
  var station = after_outage(3, live_limit: none)
  expect station.mark(at(1), :event)
  expect station.next_packet(51) == packet.encode(calm_piece(1, 0, 43))
  expect station.mark(at(1), :unmarked)
  expect station.send_all(255) == [calm_piece(3), calm_piece(2), calm_piece(1, 43, 240)]
}

test "both live rough versions of a reused id go with the events, the later one first" {
  var station = Station.new(256, 50)
  _ = station.record(at(1), noise(3))
  _ = station.record(at(2), noise(2))
  _ = station.record(at(1), noise(1), :event)
  expect station.send_all(255) == [piece(1, 0, 50), piece_of(noise(3), 1, 0, 50), piece(2, 0, 50)]
}

test "a rough version is sent even if its window is evicted or never held" {
  var station = Station.new(256, 50)
  expect station.record(at(1), noise(1)).is_held
  expect station.record(at(2), noise(2), :event).evicted == [at(1)]
  expect not station.record(at(3), noise(3)).is_held
  expect station.send_all(255) == [piece(2, 0, 50), piece(3, 0, 50), piece(1, 0, 50)]
}

test "no rough version is dropped, however long the link is down" {
  var station = Station.new(256, 50)
  for minute in 0..2000 {
    _ = station.record(at(u32(minute)), noise(u32(minute)))
    expect station.next_packet(0) is none and station.backlog() == minute + 1
  }

  // A few of these minutes are all zeros, and take fewer than 50 bytes.
  expect station.send_all(255)
    == List
      .filled_by(2000, minute => {
        piece(u32(minute), 0, min(50, stream.encode(noise(u32(minute))).bytes.size))
      })
      .reversed()
}

// ---- Late rough versions

test "a rough version that becomes late goes on from where it stopped" {
  var station = after_outage(1, live_limit: 1)
  expect station.next_packet(51) == packet.encode(calm_piece(1, 0, 43))
  _ = station.record(at(2), volcano.calm(2))
  expect station.send_all(255) == [calm_piece(2), calm_piece(1, 43, 240)]
}

test "a late rough version gives way to one that's been marked, and then goes on" {
  var station = after_outage(4, live_limit: 1)
  expect station.next_packet(255) == packet.encode(calm_piece(4))
  expect station.next_packet(51) == packet.encode(calm_piece(3, 0, 43))
  expect station.mark(at(1), :event)
  expect station.send_all(255) == [calm_piece(1), calm_piece(3, 43, 240), calm_piece(2)]
}

test "a late event that's evicted goes with the windows that aren't events" {
  var station = Station.new(256, 50, live_limit: 1)
  _ = station.record(at(1), noise(1), :event)
  expect not station.record(at(2), noise(2)).is_held
  expect station.record(at(3), noise(3), :event).evicted == [at(1)]
  expect station.send_all(255) == [piece(3, 0, 50), piece(2, 0, 50), piece(1, 0, 50)]
}

test "a mark doesn't bring forward a window that isn't held" {
  var station = with_none_held()
  order(edit station, at(1), :event, 9)
  expect station.send_all(255)
    == [calm_piece(4), not_held(1), calm_piece(3), calm_piece(2), calm_piece(1)]
}

test "both rough versions of a reused id are sent, though both are late" {
  var station = Station.new(0, 50, live_limit: 1)
  for seed in [u32(2), 1] { _ = station.record(at(1), noise(seed)) }
  _ = station.record(at(3), noise(3))
  expect station.late_backlog() == 2
  expect station.send_all(255) == [piece(3, 0, 50), piece(1, 0, 50), piece_of(noise(2), 1, 0, 50)]
}

test "a late rough version goes on from the end of detail that had its next byte" {
  var station = after_outage(3, live_limit: 1)
  expect station.next_packet(255) == packet.encode(calm_piece(3))
  (from, resumed) = each((0, 100), (1, 0))
  station.ask(1, [(from, 100)])
  expect station.send_all(255)
    == [calm_piece(1, from, 100), calm_piece(2), calm_piece(1, resumed, 240)]
}

test "detail that has all of a late rough version finishes it" {
  var station = after_outage(3, live_limit: 1)
  expect station.next_packet(255) == packet.encode(calm_piece(3))
  station.ask(1, [(0, stream.max_size)])
  expect station.send_all(255) == calm_detail(1, 0) + [calm_piece(2)] and station.backlog() == 0
}

test "detail doesn't finish the late rough version of an earlier recording with its id" {
  var station = Station.new(256, 50, live_limit: 1)
  _ = station.record(at(1), noise(3))
  for minute in [u32(2), 1] { _ = station.record(at(minute), noise(minute)) }
  expect station.next_packet(255) == packet.encode(piece(1, 0, 50))
  station.ask(1, [(0, 60)])
  expect station.send_all(255) == [piece(1, 0, 60), piece(2, 0, 50), piece_of(noise(3), 1, 0, 50)]
}

// ---- Requests

test "requests are answered in order, with just what they ask for" {
  var station = idle_station(2)
  station.ask(2, [(50, 60), (70, 110)])
  station.ask(1, [(50, 55), (9000, 9999)])
  expect station.send_all(38)
    == [piece(2, 50, 60), piece(2, 70, 100), piece(2, 100, 110), piece(1, 50, 55)]
}

test "a partly answered request gives way to those for events, which go in the order they came" {
  var station = after_outage(4, live_limit: none, events: [4])
  _ = station.send_all(255)
  for minute in [u32(1), 2, 3] { station.ask(minute, [(240, stream.max_size)]) }
  expect station.next_packet(51) == packet.encode(calm_piece(1, 240, 282))
  station.ask(4, [(240, stream.max_size)])
  expect station.mark(at(3), :event)

  (is_unmarked, minutes) = each((false, [u32(3), 4, 1, 2]), (true, [u32(4), 1, 2, 3]))
  if is_unmarked { expect station.mark(at(3), :unmarked) }
  expect station.send_all(255)
    == minutes.flat_map(minute => calm_detail(minute, if minute == 1 { 282 } else { 240 }))
}

test "a repeated request keeps its place, and is answered once" {
  var station = idle_station(2)
  station.ask(1, [(50, 90)])
  station.ask(2, [(50, 60)])
  station.ask(1, [(60, 90)])
  expect station.send_all(255) == [piece(1, 60, 90), piece(2, 50, 60)]
}

test "a request that's been answered in full leaves no place in line for the next" {
  var station = idle_station(2)
  station.ask(1, [(50, 60)])
  station.ask(2, [(50, 60)])
  expect station.next_packet(255) == packet.encode(piece(1, 50, 60))
  station.ask(1, [(60, 70)])
  expect station.send_all(255) == [piece(2, 50, 60), piece(1, 60, 70)]
}

test "a request that's been answered in full gets no second answer once its window is evicted" {
  var station = idle_station(1, 256)
  size = stream.encode(noise(1)).bytes.size
  station.ask(1, [(50, each(size, stream.max_size))])
  expect station.next_packet(255) == packet.encode(piece(1, 50, size))
  expect station.record(at(2), noise(2)).evicted == [at(1)]
  expect station.send_all(255) == [piece(2, 0, 50)]
}

test "a request that overtakes the rough version doesn't get that twice" {
  var station = idle_station(0)
  _ = station.record(at(1), noise(1))
  station.ask(1, [(0, 80)])
  expect station.send_all(255) == [piece(1, 0, 50), piece(1, 50, 80)]
}

test "a request for what's past a stream's end doesn't hold up a late rough version" {
  var station = after_outage(2, live_limit: 1)
  station.ask(1, [(9000, 9999)])
  expect station.send_all(255) == [calm_piece(2), calm_piece(1)]
}

test "a request mends a rough version that came in part, which a catch-up doesn't" {
  var station = after_outage(1, live_limit: none), post = Post.new()
  start = station.next_packet(51) else panic("a rough version is waiting")
  expect start.size == 51 and packet.decode(start) == calm_piece(1, 0, 43)
  _ = post.receive(start)
  _ = station.send_all(255)
  expect post.trace(at(1)) is some(:rough(_))
  expect post.holes(1, 1, 1).is_empty() and post.catch_up(1, 1, 1) is none

  station.receive(post.request(at(1), up_to: 240) else panic("the rest was lost"))
  expect station.send_all(255) == [calm_piece(1, 43, 240)]
}

// ---- Requests for windows that aren't held

test "the post is told of a window that was evicted while it waited, or was never there" {
  var station = idle_station(1, 256)
  station.ask(1, [(50, 110)])
  station.ask(9, [(0, 110)])
  _ = station.record(at(2), noise(2))
  expect station.send_all(255) == [piece(2, 0, 50), not_held(1), not_held(9)]
}

test "a request for an event goes first until that's evicted, and then goes back to its place" {
  var station = Station.new(64, 240)
  _ = station.record(at(1), calm, :event)
  _ = station.send_all(255)
  for minute in [u32(9), 1] { request_all(edit station, at(minute)) }
  if each(false, true) {
    expect station.record(at(2), calm, :event).evicted == [at(1)]
    expect station.send_all(255) == [whole(calm, 2), not_held(9), not_held(1)]
  } else {
    expect station.send_all(255) == [whole(calm, 1), not_held(9)]
  }
}

test "a request for a window that isn't held gets its late rough version before any :not_held" {
  var station = with_none_held()
  up_to = each(stream.max_size, 240)
  station.ask(1, [(0, up_to)])
  refusals: List<Message> = if up_to > 240 { [not_held(1)] } else { [] }
  expect station.send_all(255)
    == [calm_piece(4), calm_piece(1)] + refusals + [calm_piece(3), calm_piece(2)]
}

test "a late rough version only has a request's turn while that waits, and goes on in the next" {
  var station = with_none_held()
  expect station.next_packet(255) == packet.encode(calm_piece(4))
  station.ask(1, [(0, 20)])
  expect station.next_packet(51) == packet.encode(calm_piece(1, 0, 43))
  expect station.next_packet(255) == packet.encode(calm_piece(3))

  // There's room here for a :not_held, but not for a piece.
  station.ask(1, [(300, 400)])
  expect station.next_packet(8) is none
  expect station.send_all(255) == [calm_piece(1, 43, 240), not_held(1), calm_piece(2)]
}

test "a request gets both late rough versions of a reused id before its :not_held" {
  var station = Station.new(0, 50, live_limit: 1)
  for seed in [u32(2), 1] { _ = station.record(at(1), noise(seed)) }
  for minute in [u32(2), 3] { _ = station.record(at(minute), noise(minute)) }
  station.ask(1, [(0, stream.max_size)])
  expect station.send_all(255) == [
    piece(3, 0, 50),
    piece(1, 0, 50),
    piece_of(noise(2), 1, 0, 50),
    not_held(1),
    piece(2, 0, 50),
  ]
}

// ---- Orders and their answers

test "the post can mark a window, and is told if it's too late" {
  var station = idle_station(1)
  marking = each(Marking.all)
  for minute in [u32(1), 9] { order(edit station, at(minute), marking, 70) }
  expect station.marking(at(1)) == marking
  expect station.send_all(255) == [answer(1, marking, 70), not_held(9)]
}

test "an order's :not_held leaves a request for the same window waiting" {
  var station = idle_station(0)
  station.ask(1, [(50, 60)])
  order(edit station, at(1), :event, 70)
  expect station.next_packet(255) == packet.encode(not_held(1))
  _ = station.record(at(1), noise(1))
  expect station.send_all(255) == [piece(1, 0, 50), piece(1, 50, 60)]
}

test "a mark that comes too early is answered, though the window is recorded in the meantime" {
  var station = idle_station(0)
  order(edit station, at(1), :event, 70)
  _ = station.record(at(1), noise(1))
  expect station.marking(at(1)) == :unmarked
  expect station.send_all(255) == [piece(1, 0, 50), answer(1, :unmarked, none)]
}

test "an early mark and an early request are both answered, in whichever order they came" {
  var station = idle_station(0)
  is_mark_first = each(false, true)
  if not is_mark_first { station.ask(1, [(50, 60)]) }
  order(edit station, at(1), :event, 70)
  if is_mark_first { station.ask(1, [(50, 60)]) }
  _ = station.record(at(1), noise(1))
  expect station.send_all(255) == [piece(1, 0, 50), answer(1, :unmarked, none), piece(1, 50, 60)]
}

test "an early mark shares its answer with a later one that takes effect" {
  var station = idle_station(0)
  order(edit station, at(1), :event, 70)
  _ = station.record(at(1), noise(1))
  order(edit station, at(1), :event, 70)
  expect station.marking(at(1)) == :event
  expect station.send_all(255) == [piece(1, 0, 50), answer(1, :event, 70)]
}

test "a mark that took effect is answered with :not_held if its window is evicted first" {
  var station = idle_station(0, 256)
  order(edit station, at(1), :event, 70)
  _ = station.record(at(1), noise(1))
  order(edit station, at(1), :event, 70)
  expect station.record(at(2), noise(2), :event).evicted == [at(1)]
  expect station.send_all(255) == [piece(2, 0, 50), piece(1, 0, 50), not_held(1)]
}

// ---- Releases, and packets that are refused

test "a release frees an event's room, and ends its request" {
  var station = idle_station(2)
  free_before = station.free_bytes()
  _ = station.mark(at(1), :event)
  station.ask(1, [(50, 110)])
  station.ask(2, [(50, 60)])
  station.release(1, noise(1))
  expect station.marking(at(1)) is none and station.free_bytes() > free_before
  expect station.send_all(255) == [piece(2, 50, 60)]
}

test "a release cancels its window's answer, unless it's refused" {
  var station = idle_station(3)
  for minute in [u32(1), 2, 3] { order(edit station, at(minute), :event, 70) }
  expect station.release(1, noise(2)) fails :conflict(at(1))
  station.release(2, noise(2))
  expect station.send_all(255) == [answer(1, :event, 70), answer(3, :event, 70)]
}

test "a release cancels a late rough version, held or not, and leaves a live one" {
  var station = Station.new(each(0, 10_000), 50, live_limit: 1)
  for minute in [u32(1), 2, 3] { _ = station.record(at(minute), noise(minute)) }
  for minute in [u32(1), 3] { station.release(minute, noise(minute)) }
  expect station.backlog() == 2 and station.late_backlog() == 1
  expect station.send_all(255) == [piece(3, 0, 50), piece(2, 0, 50)]
}

test "a rough version that's live when it's released is still sent, though it becomes late" {
  var station = after_outage(1, live_limit: 1)
  station.release(1, volcano.calm(1))
  _ = station.record(at(2), volcano.calm(2))
  expect station.marking(at(1)) is none and station.backlog() == 2 and station.late_backlog() == 1
  expect station.send_all(255) == [calm_piece(2), calm_piece(1)]
}

test "a release of another recording is refused, and leaves the request waiting" {
  var station = idle_station(1)
  station.ask(1, [(50, 60)])
  expect station.release(1, noise(2)) fails :conflict(at(1))
  expect station.send_all(255) == [piece(1, 50, 60)]
}

test "a release of another recording leaves a late rough version, held or not" {
  is_held = each(true, false)
  var station = Station.new(if is_held { 10_000 } else { 0 }, 50, live_limit: 1)
  for minute in [u32(1), 2] { _ = station.record(at(minute), noise(minute)) }
  if is_held {
    expect station.release(1, noise(9)) fails :conflict(at(1))
  } else {
    station.release(1, noise(9))
  }

  expect station.send_all(255) == [piece(2, 0, 50), piece(1, 0, 50)]
}

test "a station ignores its own packets" {
  var station = idle_station(1)
  own = each(piece(1, 0, 50), not_held(1), answer(1, :event, 70))
  expect station.receive(packet.encode(own)) fails :wrong_direction
}
