// Taking requests, orders, releases and catch-ups from the post.
part of station

// Takes a packet from the post.
pub fn Station.receive(edit self, bytes: [u8]) fails Rejected {
  // The exception is a SortedMap's limit of 2^48 entries, and a store has fewer than 2^32 pages.
  claim never panics except [sorted.SortedMap.count_one_more]
  claim if fails { identical(self, old self) }

  // No window leaves the store unless the post has said that it has all of it.
  claim every id: WindowId {
    if (old self).marking(id) is not none and @marking(id) is none {
      (old @store).contents(id) is some(whole)
        and checksum_in(whole) is some(checksum)
        and packet.decode(bytes) == Message { id, body: :release(checksum) }
    }
  }

  // An event stays one, unless the packet unmarks or releases that very window.
  claim every id: WindowId {
    if (old self).marking(id) == :event and @marking(id) != :event {
      packet.decode(bytes) returns message
        and message.id == id
        and message.body is :mark(:unmarked, _) | :release(_)
    }
  }

  // Every packet from the post is accepted, unless it releases another recording than the one
  // that's held.
  claim succeeds
    == (packet.decode(bytes) returns message and match message.body {
      :request(_) | :mark(_, _) | :catch_up(_) => true
      :release(checksum) => if (old @store).contents(message.id) is some(whole) {
        checksum_in(whole) == checksum
      }
      :piece(_, _) | :not_held | :marking(_, _) => false
    })

  // It changes the one window that it names, and an order only does if it's the newest.
  claim if succeeds {
    message = packet.decode(bytes)
    every id: WindowId {
      (@marking(id), @store.newest_order(id)) == match message.body {
        :mark(marking, time) if id == message.id and (old self).would_obey(id, marking, time) =>
          (some(marking), some(Order { marking, time }))
        :release(_) if id == message.id => (none, none)
        else => ((old self).marking(id), (old @store).newest_order(id))
      }
    }
  }

  // Detail is only owed once it's been asked for, and a request replaces the last for its window.
  claim if succeeds {
    message = packet.decode(bytes)
    requests.keeps_others(old @requests, @requests, message.id) and every at: Int {
      @requests.wants(message.id, at) == match message.body {
        :request(spans) => packet.covers(spans, at)
        :release(_) => false
        else => (old @requests).wants(message.id, at)
      }
    }
  }

  // A request for a window that had none waiting joins the back of the line.
  claim every id: WindowId {
    if @requests.has(id) and not (old @requests).has(id) {
      every other: WindowId {
        not (old @requests).has(other) or @requests.came_before(other, id)
      }
    }
  }

  // Every order is owed an answer, obeyed or not. One that's waiting keeps its place.
  claim if succeeds {
    message = packet.decode(bytes)
    before = (old @answers).waiting()
    @answers.waiting() == match message.body {
      :mark(_, _) if not before.has(message.id) => before + [message.id]
      :release(_) => before.filter(id => id != message.id)
      else => before
    }
  }

  // A catch-up queues the whole rough version of each window that it names, if that's held and
  // isn't waiting. Only a release takes any away, and only those of the recording that it names.
  claim if succeeds {
    message = packet.decode(bytes)
    every id: WindowId {
      before = (old @late).versions(id)
      match message.body {
        :catch_up(holes) if (old self).is_missed(id, message.id.sensor, holes) =>
          @has_whole_rough(id)
        :release(checksum) if id == message.id =>
          @late.versions(id) == before.filter(rough => rough.checksum != checksum)
        else => @late.versions(id) == before
      }
    }
  }

  message = packet.decode(bytes)
  id = message.id
  match message.body {
    :request(spans) => @put_request(id, spans)
    :mark(marking, time) => {
      @store.obey(id, Order { marking, time })
      mark_in_lines(id, @store.marking(id), edit @live, edit @late, edit @requests)
      @answers.add(id)
    }
    :release(checksum) => {
      if @stored_checksum(id) is some(stored) and stored != checksum { fail :conflict(id) }
      _ = @store.release(id)
      @late.cancel(id, checksum)
      mark_in_lines(id, none, edit @live, edit @late, edit @requests)
      @answers.remove(id)
      @put_request(id, [])
    }
    :catch_up(holes) => @catch_up(id.sensor, holes)
    :piece(_, _) | :not_held | :marking(_, _) => fail :wrong_direction
  }
}

spec fn Station.is_missed(self, id: WindowId, sensor: u32, holes: [Hole]) -> Bool {
  id.sensor == sensor
    and packet.has_minute(holes, id.minute)
    and @marking(id) is not none
    and not @is_waiting(id)
}

spec fn Station.has_whole_rough(self, id: WindowId) -> Bool {
  @late.versions(id) is [rough] and @is_whole_rough(rough)
}

spec fn Station.is_whole_rough(self, rough: Rough) -> Bool {
  @store.contents(rough.id) is some(whole)
    and rough.sent == 0
    and rough.bytes == whole[..min(whole.size, @rough_bytes)]
    and checksum_in(whole) == rough.checksum
}

// This goes through the windows that are held, since a hole may be billions of minutes long.
fn Station.catch_up(edit self, sensor: u32, holes: [Hole]) {
  proved require packet.descend_from(1 << 32, holes)
  claim identical(self, Station { ..old self, late: @late })
  claim every id: WindowId {
    if (old self).is_missed(id, sensor, holes) {
      @has_whole_rough(id)
    } else {
      @late.versions(id) == (old @late).versions(id)
    }
  }

  missed = @store.ids().filter(id => {
    id.sensor == sensor and is_in_hole(holes, id.minute) and not @live.has(id)
  })

  prove every id: WindowId {
    @is_missed(id, sensor, holes) == (missed.has(id) and not @late.has(id))
  }

  for i, id in missed {
    invariant every other: WindowId {
      if missed[..i].has(other) and not (old @late).has(other) {
        @has_whole_rough(other)
      } else {
        @late.versions(other) == (old @late).versions(other)
      }
    }

    if not @late.has(id) { @late.add(@stored_rough(id), @store.marking(id)) }
  }
}

fn is_in_hole(holes: [Hole], minute: u32) -> Bool {
  claim if packet.descend_from(1 << 32, holes) { result == packet.has_minute(holes, minute) }

  holes.get(holes.partition_point(hole => hole.first > minute)) is some(hole)
    and minute <= hole.last
}

fn Station.stored_rough(self, id: WindowId) -> Rough {
  proved require @marking(id) is not none
  claim result.id == id and @is_whole_rough(result)

  Rough {
    id,
    checksum: @stored_checksum(id) else never,
    bytes: @store.read(id, 0, min(@end_of(id), @rough_bytes)),
  }
}

// Returns none if the window isn't held.
fn Station.stored_checksum(self, id: WindowId) -> u32? {
  claim result == if @store.contents(id) is some(whole) { checksum_in(whole) } else { none }

  size = try @store.stream_size(id)
  @store.read(id, size - stream.checksum_size, size).load_le32(0)
}

spec fn checksum_in(whole: [u8]) -> u32? { whole.le32(whole.size - 4) }
