// Laws about several calls, each as a function that makes them. This file is only here for its
// proofs, and the package's users can't import it.
import ./codec/lifting
import ./codec/stream
import ./link/packet
import ./link/post { Post, Room }
import ./link/station { Station }
import ./marking { Marking }
import ./window_id { WindowId }

// A merge undoes a split, whatever numbers the band has, and whatever was in the buffers.
pub fn split_then_merge(band: [Int], edit low: [Int], edit high: [Int], edit merged: [Int]) {
  require band.size >= 2, merged.size == band.size
  require low.size == lifting.low_size(band.size), high.size == band.size / 2
  claim merged == band

  lifting.split(band, edit low, edit high)
  lifting.merge(edit low, edit high, edit merged)
}

// A packet that's been sent may reach the post at any later time, as often as it likes, or never.
// The station may hear any bytes at all.
pub type Happening =
  | record(WindowId, List<i32>, Marking)
  | mark(WindowId, Marking)
  | station_hears(List<u8>)
  | station_sends(Size)
  | post_hears(Size)
  | forget(WindowId)

// Records a window, and then lets anything happen but a second recording under its id. The post
// never has a wrong byte of it or a wrong size for it, and has something to ask for until it has
// every byte. Then it decodes just what was encoded.
pub fn follow_window(
  edit station: Station,
  edit post: Post,
  id: WindowId,
  samples: [i32],
  marking: Marking,
  happenings: [Happening],
) {
  require samples.size <= stream.max_samples
  spec whole = stream.encode(samples).bytes

  // Neither end has anything else under this id.
  proved require station.marking(id) is none
    and station.agrees_with(id, whole)
    and post.agrees_with(id, whole)
  claim succeeds and post.agrees_with(id, whole)
  claim post.exact_bytes(id) returns size and (size is none or size == whole.size)
  claim post.request(id) returns request
    and (request is none) == every at in 0..whole.size { post.has(id, at) }
  claim if every at in 0..whole.size { post.has(id, at) } {
    if stream.decode(whole) returns trace { post.trace(id) == trace }
  }

  _ = station.record(id, samples, marking)

  // The header is how the post learns the stream's size.
  prove stream.has_true_header(whole) and not whole.is_empty()

  var sent = List<List<u8>>()
  for happening in happenings {
    invariant station.agrees_with(id, whole) and post.agrees_with(id, whole)
    invariant every bytes in sent {
      if packet.decode(bytes) returns message
          and message.id == id
          and message.body is :piece(from, piece) {
        appears_at(whole, piece, from)
      }
    }

    match happening {
      :record(other, others, its_marking) => if other != id {
        _ = station.record(other, others, its_marking) catch _ { continue }
      }
      :mark(any_id, new_marking) => _ = station.mark(any_id, new_marking)
      :station_hears(bytes) => station.receive(bytes) catch _ {}
      :station_sends(room) => if station.next_packet(room) is some(bytes) { sent.push(bytes) }
      :post_hears(index) => if sent.get(index) is some(bytes) {
        _ = post.receive(bytes) catch _ { continue }
      }
      :forget(any_id) => post.forget(any_id)
    }
  }
}

// A release only costs the station a recording that the post has. Nothing ties the two ends
// together here, so the release may be from long ago, and the id may have been used again since.
pub fn release_window(edit station: Station, post: Post, id: WindowId, recorded: [i32]) {
  require recorded.size <= stream.max_samples
  proved require station.marking(id) is not none
  claim if stream.encode(recorded) returns encoded
      and (old station).agrees_with(id, encoded.bytes) {
    (station.marking(id) is none)
      == (post.trace(id) returns some(:exact(samples))
        and stream.checksum(samples) == stream.checksum(recorded))
  }

  release = (post.release(id) catch _ { return }) else return
  station.receive(release) catch _ {}
}

// The station gets one order, then anything happens while it holds the window, and then another
// order comes that's no newer. Returns whether that one left the marking as it found it.
pub fn ignore_late_order(
  edit station: Station,
  post: Post,
  id: WindowId,
  first_marking: Marking,
  first_time: u32,
  happenings: [Happening],
  late_marking: Marking,
  late_time: u32,
) -> Bool {
  proved require station.marking(id) is not none
  require late_time < first_time
    or (late_time == first_time and (late_marking == :unmarked or first_marking == :event))
  claim succeeds and result

  station.receive(post.mark(id, first_marking, first_time))
  for happening in happenings {
    invariant station.marking(id) is not none
    invariant not station.would_obey(id, first_marking, first_time)

    match happening {
      :record(other, samples, marking) => _ = station.record(other, samples, marking) catch _ {
        continue
      }
      :mark(any_id, marking) => _ = station.mark(any_id, marking)
      :station_hears(bytes) => station.receive(bytes) catch _ {}
      :station_sends(room) => _ = station.next_packet(room)
      :post_hears(_) | :forget(_) => {}
    }

    if station.marking(id) is none { return true }
  }

  before = station.marking(id)
  station.receive(post.mark(id, late_marking, late_time))
  station.marking(id) == before
}

// A catch-up only brings windows that the post had no trace of when it made it, and brings each
// that's held in the latest hole. The station may be in any state, so it may come long afterward.
pub fn catch_up_on_holes(
  edit station: Station,
  post: Post,
  sensor: u32,
  first: u32,
  last: u32,
  room: Room,
) {
  claim succeeds
  claim every id: WindowId {
    if station.is_waiting(id) and not (old station).is_waiting(id) {
      id.sensor == sensor and first <= id.minute <= last and post.trace(id) returns none
    }
  }

  claim every id: WindowId {
    if post.holes(sensor, first, last).first() is some(hole)
        and id.sensor == sensor
        and hole.first <= id.minute <= hole.last
        and (old station).marking(id) is not none {
      station.is_waiting(id)
    }
  }

  bytes = post.catch_up(sensor, first, last, room) else return
  prove packet.decode(bytes).body is :catch_up(named) and every minute: u32 {
    if packet.has_minute(named, minute) {
      packet.has_minute(post.holes(sensor, first, last), minute)
    }
  }

  station.receive(bytes)
}
