// Marks and unmarks from the post, through the package's public names.
import random
import tremor { Marking, News, Post, Station, WindowId, min_room }
import ./helpers { at, calm, drain, loud, order }

// A store that three minutes have filled, of which the first is the quietest.
fn full_station() -> Station {
  var station = Station.new(192, 240)
  _ = station.record(at(1), calm)
  for minute in [u32(2), 3] { _ = station.record(at(minute), loud) }
  drain(edit station, min_room)
  station
}

test "a repeated unmark doesn't lose an event that was marked since" {
  var station = full_station()
  order(edit station, at(1), :unmarked, 100)
  order(edit station, at(1), :event, 200)
  order(edit station, at(1), :unmarked, 100)
  expect station.marking(at(1)) == :event
  expect station.record(at(4), loud).evicted == [at(2)]
}

test "a mark beats an unmark of the same time, and the last time of all beats both" {
  var station = full_station()
  for marking in each([Marking.event, :unmarked], [Marking.unmarked, :event]) {
    order(edit station, at(1), marking, 0)
  }

  expect station.marking(at(1)) == :event
  order(edit station, at(1), :unmarked, 4_294_967_295)
  expect station.marking(at(1)) == :unmarked
  order(edit station, at(1), :event, 200)
  expect station.marking(at(1)) == :unmarked
  expect drain(edit station, min_room) == [:marking(at(1), :unmarked, 4_294_967_295)]
}

test "a repeated order doesn't undo what the station's own program has done since" {
  var station = full_station()
  (ordered, own) = each((Marking.unmarked, Marking.event), (Marking.event, Marking.unmarked))
  order(edit station, at(1), ordered, 100)
  expect station.mark(at(1), own)
  order(edit station, at(1), ordered, 100)
  expect station.marking(at(1)) == own
  expect drain(edit station, min_room) == [:marking(at(1), own, 100)]

  // One that's new does.
  order(edit station, at(1), ordered, 101)
  expect station.marking(at(1)) == ordered
}

test "an order's time is forgotten with its window" {
  var station = full_station()
  order(edit station, at(1), :unmarked, 100)
  expect station.record(at(4), loud).evicted == [at(1)]
  order(edit station, at(1), :unmarked, 200)
  _ = station.record(at(1), calm)
  order(edit station, at(1), :event, 50)
  expect station.marking(at(1)) == :event
}

test "a mark that comes before its minute has no effect, and the post is told" {
  var station = Station.new(1 << 20, 240)
  order(edit station, at(9), :event, 70)
  is_sent_at_once = each(true, false)
  if is_sent_at_once { expect drain(edit station, min_room) == [:not_held(at(9))] }

  _ = station.record(at(9), calm)
  answers: List<News> = if is_sent_at_once { [] } else { [:marking(at(9), :unmarked, none)] }
  expect drain(edit station, min_room) == [News.piece(at(9))] + answers

  order(edit station, at(9), :event, 70)
  expect drain(edit station, min_room) == [:marking(at(9), :event, 70)]
}

test "the least room is enough for an order and its answer with the largest numbers" {
  largest = u32.max_value()
  id = WindowId { sensor: largest, minute: largest }
  var station = Station.new(192, 240)
  _ = station.record(id, calm)
  mark = Post.new().mark(id, :event, largest)
  expect mark.size <= 23 and min_room == 23
  station.receive(mark)
  expect drain(edit station, min_room).last() == :marking(id, :event, largest)
}

// There are few times, so that many orders tie.
test "the newest order decides, however the link shuffles and repeats them" (seed: u16) {
  var rng = random.new(seed), station = full_station(), arrived = List<(u32, Marking, u32)>()
  for _ in 0..30 {
    minute = u32(1 + rng.below(3))
    marking: Marking = if rng.chance(0.5) { :event } else { :unmarked }
    time = [0, 1, 2, 1 << 31, u32.max_value()][rng.below(5)]
    order(edit station, at(minute), marking, time)
    arrived.push((minute, marking, time))

    for held in [u32(1), 2, 3] {
      newest = arrived.filter(each => each.0 == held).map(each => each.2).max()
      is_event = newest is some(latest) and arrived.has((held, :event, latest))
      expect (station.marking(at(held)) == :event) == is_event
    }
  }
}
