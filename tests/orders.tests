// Marks and unmarks from the post, through the package's public names.
import tremor { Marking, Post, Station, WindowId }

fn at(minute: u32) -> WindowId { WindowId { sensor: 1, minute } }

fn order(edit station: Station, minute: u32, marking: Marking, time: u32) {
  station.receive(Post.new().mark(at(minute), marking, time))
}

// A store that three minutes have filled, of which the first is the quietest.
fn full_station() -> Station {
  var station = Station.new(192, 240)
  _ = station.record(at(1), [0, 10])
  for minute in [u32(2), 3] { _ = station.record(at(minute), [0, 1000]) }
  station
}

test "a repeated unmark doesn't lose an event that was marked since" {
  var station = full_station()
  order(edit station, 1, :unmarked, 100)
  order(edit station, 1, :event, 200)
  order(edit station, 1, :unmarked, 100)
  expect station.marking(at(1)) == :event
  expect station.record(at(4), [0, 1000]).evicted == [at(2)]
}
