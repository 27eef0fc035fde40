// Four sensors on a link with little or no room to spare, through the package's public names.
import tremor { Marking, News, Post, Station, WindowId }
import ../demo/volcano
import ./helpers { at, deliver, detailed }

const sensors: List<u32> = [1, 2, 3, 4]

type Hillside { station: Station, post: Post = Post.new(), next_minute: u32 = 0 }

fn Hillside.new(store_bytes: tremor.Capacity, recent_count: tremor.RecentCount = 0) -> Hillside {
  Hillside { station: Station.new(store_bytes, 240, live_limit: 8, recent_count: recent_count) }
}

// Has each sensor record the next minute. The marking is the first sensor's.
fn Hillside.record(edit self, samples: [i32], marking: Marking = :unmarked) {
  for sensor in sensors {
    id = at(@next_minute, sensor)
    _ = @station.record(id, samples, if sensor == 1 { marking } else { :unmarked })
  }

  @next_minute += 1
}

// Spends a minute of the link, and returns what the post heard.
fn Hillside.transmit(edit self, link_bytes: Size = 1200) -> List<News> {
  deliver(edit @station, edit @post, link_bytes: link_bytes)
}

// Has every sensor record the same motion for some minutes, over a link of 1,200 bytes a minute.
fn Hillside.run(edit self, minutes: Size, samples: [i32]) {
  for _ in 0..minutes {
    @record(samples)
    _ = @transmit()
  }
}

fn Hillside.request(edit self, id: WindowId) {
  @station.receive(@post.request(id) else panic("it isn't exact yet"))
}

test "a link that's too slow for every sensor still brings a marked quake at once" {
  var hillside = Hillside.new(1 << 20)
  for minute in 0..60 {
    hillside.record(detailed, if minute == 30 { :event } else { :unmarked })
    heard: List<u32> = if minute == 30 { [1, 4, 3] } else { [4, 3, 2] }
    expect hillside.transmit(750) == heard.map(sensor => News.piece(at(u32(minute), sensor)))
  }
}

test "calm minutes that are requested after a long tremor stay until they're exact" {
  var hillside = Hillside.new(2 << 20, recent_count: 240)
  calm = volcano.calm(1)
  hillside.run(200, volcano.tremor(1))
  hillside.run(31, calm)
  for sensor in sensors { hillside.request(at(200, sensor)) }
  hillside.run(80, calm)
  expect sensors.filter(sensor => hillside.post.trace(at(200, sensor)) == :exact(calm)) == sensors
}

test "a marked quake becomes exact as soon as it would alone, though a calm hour was requested" {
  minutes = [false, true].map(is_hour_requested => {
    var hillside = Hillside.new(2 << 20), waited = 0
    hillside.run(60, detailed)
    if is_hour_requested {
      for minute in 0..60 { hillside.request(at(u32(minute))) }
    }

    hillside.record(volcano.quake(1), :event)
    _ = hillside.transmit()
    hillside.request(at(60))
    while hillside.post.request(at(60)) is not none {
      hillside.run(1, detailed)
      waited += 1
    }

    expect hillside.post.trace(at(60)) == :exact(volcano.quake(1))
    waited
  })

  expect minutes[1] == minutes[0] and minutes[0] <= 32
}

test "requesting a late minute brings its rough version within minutes, though it was evicted" {
  var hillside = Hillside.new(1 << 20)
  calm = volcano.calm(1)
  for _ in 0..180 { hillside.record(calm) }
  expect hillside.station.marking(at(10)) is none

  hillside.request(at(10))
  hillside.run(10, calm)
  expect hillside.post.trace(at(10)) is some(:rough(_))
}
