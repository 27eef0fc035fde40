// Which windows are evicted, and which are kept, through the package's public names.
import tremor { Marking, Post, Station }
import ../demo/volcano
import ./helpers { at, calm, deliver, drain, loud, middling, noise, order, request_all }

const two_pages = noise(0, size: 80)

// Records a window that has to be held, and returns the minutes that it evicted.
fn record(
  edit station: Station,
  minute: u32,
  samples: [i32],
  marking: Marking = :unmarked,
) -> List<u32> {
  receipt = station.record(at(minute), samples, marking)
  expect receipt.is_held
    and receipt.exact_bytes.ceil_div(64) == if samples == two_pages { 2 } else { 1 }
  receipt.evicted.map(id => id.minute)
}

// A station that has recorded these windows from minute 1 on, and evicted none.
fn station_holding(store_bytes: u16, recent_count: u8, windows: [List<i32>]) -> Station {
  var station = Station.new(store_bytes, 240, recent_count: recent_count)
  for i, samples in windows { expect record(edit station, u32(i + 1), samples) == [] }
  station
}

fn release(edit station: Station, minute: u32) {
  var post = Post.new()
  deliver(edit station, edit post)
  station.receive(post.release(at(minute)) else panic("its rough version is exact"))
  expect station.marking(at(minute)) is none
}

test "old windows go before recent ones, however loud they are" {
  (count, evicted) = each((u8(2), [u32(1), 2, 3, 5, 6]), (u8(0), [u32(1), 5, 6, 7, 8]))
  var station = station_holding(256, count, [loud, loud, loud, loud])
  for i, gone in evicted { expect record(edit station, u32(5 + i), calm) == [gone] }
  expect station.marking(at(4)) == :unmarked
}

test "by default, no window is recent" {
  var station = Station.new(128, 240)
  expect record(edit station, 1, loud) == [] and record(edit station, 2, calm) == []
  expect record(edit station, 3, calm) == [2]
}

test "if all the windows are recent, the quietest makes way for a new one" {
  var station = station_holding(192, 10, [loud, calm, middling])
  expect record(edit station, 4, loud) == [2] and record(edit station, 5, loud) == [3]
}

test "a recent window goes once the old ones have, and the receipt has them in that order" {
  var station = station_holding(192, 2, [loud, middling, calm])
  expect record(edit station, 4, two_pages) == [1, 3]
}

test "recordings count whatever their sensors and minutes" {
  var station = Station.new(128, 240, recent_count: 1)
  _ = station.record(at(9), loud)
  _ = station.record(at(3, sensor: 2), calm)
  expect station.record(at(10), calm).evicted == [at(9)]
}

test "a recording that's refused doesn't count" {
  var station = station_holding(128, 1, [loud, calm])
  expect station.record(at(2), calm) fails :already_held(at(2))
  expect station.record(at(9), List.filled(tremor.max_samples + 1, i32(0))) fails :too_many_samples
  expect record(edit station, 3, calm) == [1]
}

test "a recording counts even if its window isn't held" {
  var station = station_holding(128, 1, [loud, calm])
  receipt = station.record(at(3), volcano.calm(3))
  expect not receipt.is_held and receipt.evicted.is_empty()
  expect record(edit station, 4, calm) == [2]
}

test "the release of a later window doesn't make one recent again, though a request spares it" {
  var station = station_holding(192, 1, [loud, calm, calm])
  release(edit station, 3)
  (is_requested, gone) = each((false, u32(2)), (true, u32(1)))
  if is_requested { request_all(edit station, at(2)) }
  expect record(edit station, 4, two_pages) == [gone]
}

test "a request spares its window until it's been answered in full" {
  var station = station_holding(192, 0, [calm, middling, loud])
  drain(edit station)
  request_all(edit station, at(1))
  (is_answered, gone) = each((false, u32(2)), (true, u32(1)))
  if is_answered { expect station.next_packet(255) is not none }
  expect record(edit station, 4, loud) == [gone]
}

test "a request spares an event, unless the other events have one too" {
  var station = Station.new(128, 240)
  for (minute, samples) in [(u32(1), calm), (u32(2), loud)] {
    expect record(edit station, minute, samples, :event) == []
  }

  drain(edit station)
  request_all(edit station, at(1))
  (is_other_requested, gone) = each((false, u32(2)), (true, u32(1)))
  if is_other_requested { request_all(edit station, at(2)) }
  expect record(edit station, 3, calm, :event) == [gone]
}

test "a requested window still goes before a more recent one, or an event" {
  (count, marking, gone) = each(
    (u8(0), Marking.unmarked, u32(2)),
    (u8(2), Marking.unmarked, u32(2)),
    (u8(1), Marking.unmarked, u32(1)),
    (u8(0), Marking.event, u32(1)),
  )

  var station = station_holding(128, count, [calm])
  expect record(edit station, 2, loud, marking) == []
  drain(edit station)
  request_all(edit station, at(1))
  expect record(edit station, 3, loud) == [gone]
}

test "a request that comes before the recording spares it, until its rough version answers it" {
  var station = station_holding(128, 0, [loud])
  request_all(edit station, at(2))
  expect record(edit station, 2, calm) == []
  (is_answered, gone) = each((false, u32(1)), (true, u32(2)))
  if is_answered { expect station.next_packet(255) is not none }
  expect record(edit station, 3, loud) == [gone]
}

test "a recording under a reused id starts afresh" {
  var station = station_holding(192, 2, [loud, calm])
  release(edit station, 2)
  expect record(edit station, 2, calm) == [] and record(edit station, 3, loud) == []
  expect record(edit station, 4, loud) == [1] and record(edit station, 5, loud) == [2]
}

test "an old event outlasts a recent unmarked window" {
  var station = Station.new(128, 240, recent_count: 1)
  expect record(edit station, 1, calm, :event) == [] and record(edit station, 2, loud) == []
  expect record(edit station, 3, loud, each(Marking.all)) == [2]
}

test "marks and orders don't change when a window becomes old" {
  var station = station_holding(192, 2, [loud, loud, calm])
  is_ordered = each(false, true)
  for minute in [u32(3), 2, 1] {
    if is_ordered {
      order(edit station, at(minute), :event, 70)
    } else {
      expect station.mark(at(minute), :event)
    }
  }

  for minute in [u32(4), 5, 6] {
    expect record(edit station, minute, loud, :event) == [minute - 3]
  }
}

// The store holds about 90 calm minutes.
test "after a long tremor and three lost hours, a catch-up brings the last hour" {
  var station = Station.new(320_000, 240, recent_count: 60), post = Post.new()
  for minute in 0..90 { _ = station.record(at(u32(minute)), volcano.tremor(minute)) }
  deliver(edit station, edit post)
  for minute in 90..270 { _ = station.record(at(u32(minute)), volcano.calm(minute)) }
  drain(edit station)

  station.receive(post.catch_up(1, 0, 269) else panic("there's a hole"))
  deliver(edit station, edit post)
  for minute in 209..270 { expect post.trace(at(u32(minute))) is some(:rough(_)) }

  station.receive(post.request(at(209)) else panic("it's rough"))
  deliver(edit station, edit post)
  expect post.trace(at(209)) == :exact(volcano.calm(209))
}

test "an empty window takes a page until it's released" {
  var station = Station.new(191, 240), post = Post.new()
  expect station.free_bytes() == 128
  receipt = station.record(at(1), [])
  expect receipt.exact_bytes == 7 and receipt.band_count == 0 and station.free_bytes() == 64
  expect deliver(edit station, edit post) == [:piece(at(1))]
  expect post.trace(at(1)) == :exact([]) and post.request(at(1)) is none
  station.receive(post.release(at(1)) else panic("it's exact"))
  expect station.free_bytes() == 128
}
