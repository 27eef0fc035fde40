// Marks and unmarks from the post, through the package's public names.
import random
import tremor { Marking, Post, Station, WindowId }

fn at(minute: u32) -> WindowId { WindowId { sensor: 1, minute } }

fn order(edit station: Station, minute: u32, marking: Marking, time: u32) {
  station.receive(Post.new().mark(at(minute), marking, time))
}

// A store that three minutes have filled, of which the first is the quietest.
fn full_station() -> Station {
  var station = Station.new(192, 240)
  _ = station.record(at(1), [0, 10])
  for minute in [u32(2), 3] { _ = station.record(at(minute), [0, 1000]) }
  station
}

test "a repeated unmark doesn't lose an event that was marked since" {
  var station = full_station()
  order(edit station, 1, :unmarked, 100)
  order(edit station, 1, :event, 200)
  order(edit station, 1, :unmarked, 100)
  expect station.marking(at(1)) == :event
  expect station.record(at(4), [0, 1000]).evicted == [at(2)]
}

test "a mark beats an unmark of the same time, and the last time of all beats both" {
  var station = full_station()
  for marking in each([Marking.event, :unmarked], [Marking.unmarked, :event]) {
    order(edit station, 1, marking, 0)
  }

  expect station.marking(at(1)) == :event
  order(edit station, 1, :unmarked, 4_294_967_295)
  expect station.marking(at(1)) == :unmarked
  order(edit station, 1, :event, 200)
  expect station.marking(at(1)) == :unmarked
}

test "a repeated order doesn't undo what the station's own program has done since" {
  var station = full_station()
  (ordered, own) = each((Marking.unmarked, Marking.event), (Marking.event, Marking.unmarked))
  order(edit station, 1, ordered, 100)
  expect station.mark(at(1), own)
  order(edit station, 1, ordered, 100)
  expect station.marking(at(1)) == own

  // One that's new does.
  order(edit station, 1, ordered, 101)
  expect station.marking(at(1)) == ordered
}

test "an order's time is forgotten with its window" {
  var station = full_station()
  order(edit station, 1, :unmarked, 100)
  expect station.record(at(4), [0, 1000]).evicted == [at(1)]
  order(edit station, 1, :unmarked, 200)
  _ = station.record(at(1), [0, 10])
  order(edit station, 1, :event, 50)
  expect station.marking(at(1)) == :event
}

// There are few times, so that many orders tie.
test "the newest order decides, however the link shuffles and repeats them" (seed: u16) {
  var rng = random.new(seed), station = full_station(), arrived = List<(u32, Marking, u32)>()
  for _ in 0..30 {
    minute = u32(1 + rng.below(3))
    marking: Marking = if rng.chance(0.5) { :event } else { :unmarked }
    time = [0, 1, 2, 1 << 31, u32.max_value()][rng.below(5)]
    order(edit station, minute, marking, time)
    arrived.push((minute, marking, time))

    for held in [u32(1), 2, 3] {
      newest = arrived.filter(each => each.0 == held).map(each => each.2).max()
      is_event = newest is some(latest) and arrived.has((held, :event, latest))
      expect (station.marking(at(held)) == :event) == is_event
    }
  }
}
