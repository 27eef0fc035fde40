// Runs both ends together, through the package's public names, over a link that misbehaves.
import random
import tremor { Marking, News, Post, Station, WindowId }
import ./helpers { at, deliver }

const rough_bytes = 40

// The link loses, damages, repeats and delays each packet with these odds, in both directions.
type Link { rng: random.Rng, odds: F64, in_flight: List<List<u8>> = [] }

fn Link.send(edit self, take packet: List<u8>) {
  if @rng.chance(@odds) { return }
  if @rng.chance(@odds) { packet[@rng.below(packet.size)] ^= u8(1) << @rng.below(8) }
  if @rng.chance(@odds) { @in_flight.push(packet) }
  @in_flight.push(packet)
}

fn Link.arrivals(edit self) -> List<List<u8>> {
  var arrived = List<List<u8>>(), delayed = List<List<u8>>()
  for packet in @in_flight.take() {
    if @rng.chance(@odds) { delayed.push(packet) } else { arrived.push(packet) }
  }

  @in_flight = delayed
  arrived
}

type World {
  station: Station,
  post: Post,
  down: Link,
  up: Link,
  recorded: Map<WindowId, List<i32>> = Map(),
  answers: List<News> = [],
}

fn World.new(seed: Int, store_bytes: u16, odds: F64) -> World {
  World {
    station: Station.new(store_bytes, rough_bytes),
    post: Post.new(),
    down: Link { rng: random.stream(seed, 1), odds },
    up: Link { rng: random.stream(seed, 2), odds },
  }
}

// Records a window of noise, and checks the store's rule from outside.
fn World.record(edit self, id: WindowId, marking: Marking, edit rng: random.Rng) {
  loudness = 1 << rng.below(31)
  samples = List.filled_by(rng.below(120), _ => i32(rng.between(-loudness, loudness)))
  events = @recorded.keys().filter(each => @station.marking(each) == :event)
  _ = @station.record(id, samples, marking)
  @recorded[id] = samples
  if events.any(each => @station.marking(each) is none) {
    expect @recorded.all((each, _) => @station.marking(each) != :unmarked)
  }
}

fn World.ask(edit self, id: WindowId, up_to: Size = 1 << 30) {
  if @post.request(id, up_to, room: 30) is some(request) { @up.send(request) }
}

// Gives the station one turn on the link, and delivers what arrives at each end.
fn World.turn(edit self, capacity: Size) {
  for packet in @up.arrivals() {
    @station.receive(packet) catch :damaged {}
  }

  var left = capacity
  while @station.next_packet(min(left, 60)) is some(packet) {
    expect packet.size <= min(left, 60)
    left -= packet.size
    @down.send(packet)
  }

  for packet in @down.arrivals() {
    news = @post.receive(packet) catch :damaged { continue }
    if news is :marking(_, _, _) { @answers.push(news) }
    :piece(id) = news else continue
    trace = @post.trace(id) else continue
    expect trace.samples().size == @recorded[id].size
    if trace is :exact(samples) { expect samples == @recorded[id] }
  }
}

// Three sensors record for a while, as observers ask for, mark and release windows at random.
fn World.run(edit self, seed: Int) {
  var rng = random.new(seed)
  for minute in 0..12 {
    for sensor in 0..3 {
      id = at(u32(29_990_000 + minute), u32(sensor))
      @record(id, if rng.chance(0.2) { :event } else { :unmarked }, edit rng)

      picked = @recorded.key_at(rng.below(@recorded.size))
      match rng.below(5) {
        0 => {
          marking: Marking = if rng.chance(0.5) { :event } else { :unmarked }
          @up.send(@post.mark(picked, marking, time: u32(minute)))
        }
        1 => if @post.release(picked) is some(release) { @up.send(release) }
        2 => @ask(picked, rng.below(200))
        else => @ask(picked)
      }

      @turn(rng.below(200))
    }
  }
}

test "whatever the link does, asking again makes every held window exact" (seed: u16) {
  var world = World.new(seed, 3000, 0.15)
  world.run(seed)
  for _ in 0..40 {
    for id in world.recorded.keys() {
      if world.station.marking(id) is not none { world.ask(id) }
    }

    world.turn(10_000)
  }

  held = world.recorded.keys().filter(id => world.station.marking(id) is not none)
  expect 3 <= held.size < world.recorded.size
  for id in held { expect world.post.trace(id) == :exact(world.recorded[id]) }
}

test "whatever the link does, marking until it's confirmed leaves a window an event" (seed: u16) {
  var world = World.new(seed, 60_000, 0.15)
  world.run(seed)

  // A release that's still on its way would rightly get its window a :not_held.
  while not world.up.in_flight.is_empty() { world.turn(10_000) }
  held = world.recorded.keys().filter(id => world.station.marking(id) is not none)

  // Each of these unmarks may come late, or twice.
  for id in held { world.up.send(world.post.mark(id, :unmarked, 100)) }
  for _ in 0..40 {
    for id in held {
      if not world.answers.has(:marking(id, :event, 200)) {
        world.up.send(world.post.mark(id, :event, 200))
      }
    }

    world.turn(10_000)
  }

  expect not held.is_empty()
  for id in held {
    expect world.answers.has(:marking(id, :event, 200)) and world.station.marking(id) == :event
  }
}

test "over a sound link, every window is drawn, however small the store" (
  seed: u16,
  store_bytes: u8,
) {
  var world = World.new(seed, store_bytes, 0.0)
  world.run(seed)
  world.turn(10_000)
  expect world.station.backlog() == 0
  for id, _ in world.recorded { expect world.post.trace(id) is not none }
}

// Two stations record the same windows, and only one is asked for detail.
test "requests never make a rough version later" (seed: u16) {
  var rng = random.new(seed)
  var asked = World.new(seed, 60_000, 0.0), left_alone = World.new(seed, 60_000, 0.0)
  for minute in 0..40 {
    id = at(u32(minute))
    var twin_rng = copy rng
    asked.record(id, :unmarked, edit rng)
    left_alone.record(id, :unmarked, edit twin_rng)

    asked.ask(at(u32(rng.below(minute + 1))))
    capacity = rng.below(130)
    asked.turn(capacity)
    left_alone.turn(capacity)
    expect asked.station.backlog() == left_alone.station.backlog()
  }

  // A station that isn't asked sends no detail.
  left_alone.turn(10_000)
  for id, _ in left_alone.recorded {
    is_small = (left_alone.post.exact_bytes(id) else panic("it has arrived")) <= rough_bytes
    expect (left_alone.post.trace(id) is some(:exact(_))) == is_small
  }
}

test "a release of one recording doesn't free another that has its id" {
  id = at(0)
  calm = List.filled_by(200, i => i32(i % 3))
  quake = List.filled_by(200, i => i32(i * i % 1999))
  var world = World.new(0, 3000, 0.0)
  _ = world.station.record(id, calm)
  world.recorded[id] = calm
  world.ask(id)
  world.turn(10_000)
  release = world.post.release(id) else panic("the calm minute is exact")

  // The station restarts, and counts its minutes from 0 again.
  world.station = Station.new(3000, rough_bytes)
  _ = world.station.record(id, quake, :event)
  expect world.station.receive(release) fails :conflict(id)
  expect world.station.marking(id) == :event
}

test "one request makes a long window exact" {
  var rng = random.new(8), station = Station.new(1 << 20, 240), post = Post.new()
  id = at(0)
  samples = List.filled_by(30_000, _ => i32.wrap(rng.next()))
  receipt = station.record(id, samples)
  expect 120_000 < receipt.exact_bytes < 124_000

  deliver(edit station, edit post)
  expect post.exact_bytes(id) == receipt.exact_bytes

  station.receive(post.request(id) else panic("the window is rough"))
  deliver(edit station, edit post)
  expect post.trace(id) == :exact(samples) and post.request(id) is none
}

test "whatever the link does, catching up again draws every held window" (seed: u16) {
  var world = World.new(seed, 3000, 0.15)
  world.station = Station.new(3000, rough_bytes, live_limit: each(none, some(1)))
  world.run(seed)
  for _ in 0..40 {
    for sensor in [u32(0), 1, 2] {
      if world.post.catch_up(sensor, 0, u32.max_value()) is some(catch_up) {
        world.up.send(catch_up)
      }
    }

    world.turn(10_000)
  }

  for id, _ in world.recorded {
    expect world.station.marking(id) is none or world.post.trace(id) is not none
  }
}

test "a repeated request costs nothing before it's served, and is served again afterward" {
  var rng = random.new(8), station = Station.new(1 << 20, 240), post = Post.new()
  id = at(1)
  samples = List.filled_by(300, _ => i32.wrap(rng.next()))
  expect station.record(id, samples).exact_bytes > 1000
  deliver(edit station, edit post)

  request = post.request(id) else panic("the window is rough")
  rest = (post.exact_bytes(id) else panic("its start has come")) - 240
  for copies in [2, 1] {
    for _ in 0..copies { station.receive(request) }
    var carried = 0
    while station.next_packet(255) is some(packet) {
      expect post.receive(packet) == :piece(id)
      expect copies == 2 or post.trace(id) == :exact(samples)
      carried += packet.size - 9  // Each of these packets adds 9 bytes.
    }

    expect carried == rest and post.trace(id) == :exact(samples)
  }
}
