// Taking requests, orders, releases and catch-ups from the post.
part of station

// Takes a packet from the post.
pub fn Station.receive(edit self, bytes: [u8]) fails Rejected {
  // The exception is a SortedMap's limit of 2^48 entries, and a store has fewer than 2^32 pages.
  claim never panics except [sorted.SortedMap.count_one_more]
  claim if fails { identical(self, old self) }
  claim succeeds == (packet.decode(bytes) returns message and (old self).accepts(message))
  claim if succeeds {
    message = packet.decode(bytes)
    changes_only_its_window(old self, self, message)
      and owes_what_was_asked(old self, self, message)
      and owes_an_answer_to_each_order(old self, self, message)
      and queues_missed_and_cancels_released(old self, self, message)
      and loses_no_window_or_mark_unasked(old self, self, message)
  }

  message = packet.decode(bytes)
  id = message.id
  match message.body {
    :request(spans) => @put_request(id, spans)
    :mark(marking, time) => {
      @store.obey(id, Order { marking, time })
      mark_in_lines(id, @store.marking(id), edit @live, edit @late, edit @requests)
      @answers.add(id)
    }
    :release(checksum) => {
      if @stored_checksum(id) is some(stored) and stored != checksum { fail :conflict(id) }
      _ = @store.release(id)
      @late.cancel(id, checksum)
      mark_in_lines(id, none, edit @live, edit @late, edit @requests)
      @answers.remove(id)
      @put_request(id, [])
    }
    :catch_up(holes) => @catch_up(id.sensor, holes)
    :piece(_, _) | :not_held | :marking(_, _) => fail :wrong_direction
  }
}

// This goes through the windows that are held, since a hole may be billions of minutes long.
fn Station.catch_up(edit self, sensor: u32, holes: [Hole]) {
  proved require packet.descend_from(1 << 32, holes)
  claim identical(self, Station { ..old self, late: @late })
  claim every id: WindowId {
    if (old self).is_missed(id, sensor, holes) {
      @has_whole_rough(id)
    } else {
      @late.versions(id) == (old @late).versions(id)
    }
  }

  var missed = @store.ids().filter(id => {
    id.sensor == sensor and is_in_hole(holes, id.minute) and not @live.has(id)
  })

  // A line is quickest to join from its lowest place up.
  missed.sort_by_int(id => id.minute)
  prove every id: WindowId {
    @is_missed(id, sensor, holes) == (missed.has(id) and not @late.has(id))
  }

  for i, id in missed {
    invariant every other: WindowId {
      if missed[..i].has(other) and not (old @late).has(other) {
        @has_whole_rough(other)
      } else {
        @late.versions(other) == (old @late).versions(other)
      }
    }

    if not @late.has(id) { @late.add_window(@stored_rough(id), @store.marking(id)) }
  }
}

fn is_in_hole(holes: [Hole], minute: u32) -> Bool {
  claim if packet.descend_from(1 << 32, holes) { result == packet.has_minute(holes, minute) }

  holes.get(holes.partition_point(hole => hole.first > minute)) is some(hole)
    and minute <= hole.last
}

fn Station.stored_rough(self, id: WindowId) -> Rough {
  proved require @marking(id) is not none
  claim result.id == id and @is_whole_rough(result)

  Rough {
    id,
    checksum: @stored_checksum(id) else never,
    bytes: @store.read(id, 0, min(@end_of(id), @rough_bytes)),
  }
}

// Returns none if the window isn't held.
fn Station.stored_checksum(self, id: WindowId) -> u32? {
  claim result == if @store.contents(id) is some(whole) { checksum_in(whole) } else { none }

  size = try @store.stream_size(id)
  @store.read(id, size - stream.checksum_size, size).load_le32(0)
}
