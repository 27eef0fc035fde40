// Recording a window.
part of station

// What became of a window that was recorded.
pub data Receipt {
  exact_bytes: Size,  // This is the size of its rough version and all of its detail together.
  band_count: Size,
  is_held: Bool,  // If not, its rough version is all that the post can get.
  evicted: List<WindowId>,
}

pub type Unrecorded = too_many_samples | already_held(WindowId)

pub Unrecorded is Shown {
  fn text(self) -> Text {
    match self {
      :too_many_samples => "a window can't have more than {stream.max_samples} samples"
      :already_held(id) => "{id} has already been recorded"
    }
  }
}

// Queues a window's rough version, and holds its detail if the store can.
pub fn Station.record(
  edit self,
  id: WindowId,
  samples: [i32],
  marking: Marking = :unmarked,
) -> Receipt fails Unrecorded {
  claim fails == (samples.size > stream.max_samples or (old self).marking(id) is not none)
  claim if fails { identical(self, old self) }

  // The start of its stream is the newest live rough version, and the others are left alone,
  // except that the earliest becomes late if there are too many.
  claim if succeeds {
    rough = Rough {
      id,
      checksum: stream.checksum(samples),
      bytes: stream.encode(samples).bytes.first_items(@rough_bytes).list(),
    }

    is_over = @live_limit is some(limit) and (old @live).size() >= limit
    made_late = if is_over { (old @live).earliest_serial() } else { none }
    @live.last_serial == old @live.last_serial + 1
      and @live.at(@live.last_serial) == rough
      and (every serial: Int {
        serial == @live.last_serial
          or @live.at(serial) == if serial == made_late { none } else { (old @live).at(serial) }
      })
      and every other: WindowId {
        before = (old @late).versions(other)
        if made_late is some(serial)
            and (old @live).at(serial) is some(earliest)
            and earliest.id == other {
          @late.versions(other) == before + [earliest]
        } else {
          @late.versions(other) == before
        }
      }
  }

  claim if succeeds {
    @marking(id) == if result.is_held { some(marking) } else { none }
  }

  claim if succeeds { @store.newest_order(id) is none }
  claim if succeeds and result.is_held { @store.contents(id) == some(stream.encode(samples).bytes) }

  claim every other: WindowId {
    every whole: List<u8> {
      if (old self).agrees_with(other, whole)
          and (other != id or (succeeds and whole == stream.encode(samples).bytes)) {
        @agrees_with(other, whole)
      }
    }
  }

  // The store is offered the whole stream, and ranks it by its true peak.
  claim if succeeds {
    encoded = stream.encode(samples)
    result.exact_bytes == encoded.bytes.size
      and result.is_held == (old @store).has_room_for(encoded.bytes.size, marking)
      and (not result.is_held or @store.priority(id) == (encoded.peak.bit_width(), id.minute))
  }

  // None goes unless its room is needed, and then they go in order.
  claim if succeeds and result.exact_bytes <= (old self).free_bytes() { result.evicted.is_empty() }
  claim if succeeds {
    every gone in result.evicted {
      every kept: WindowId {
        if kept != id and @marking(kept) == (old self).marking(gone) {
          (old @store).may_go_before(gone, kept)
        }
      }
    }
  }

  // A window with a waiting request is never evicted while one of its group with none remains.
  claim if succeeds {
    every gone in result.evicted {
      every kept: WindowId {
        if (old @requests).has(gone)
            and kept != id
            and @marking(kept) == (old self).marking(gone)
            and (old @store).is_recent(kept) == (old @store).is_recent(gone) {
          (old @requests).has(kept)
        }
      }
    }
  }

  // A recent window only goes once every old one has, apart from the events that have to outlast
  // it.
  claim if succeeds {
    every gone in result.evicted {
      every kept: WindowId {
        if (old @store).is_recent(gone) and kept != id and @marking(kept) is not none {
          (old @store).is_recent(kept)
            or ((old self).marking(gone) == :unmarked and @marking(kept) == :event)
        }
      }
    }
  }

  // The new window starts afresh, and the others age even if it isn't held.
  claim if succeeds and result.is_held { @store.age(id) == 0 }
  claim every other: WindowId {
    if succeeds and other != id and @store.age(other) is some(age) {
      (old @store).age(other) == age - 1
    }
  }

  // Every other window keeps its mark, or is reported as evicted.
  claim every other: WindowId {
    if succeeds and other != id {
      @marking(other) == if result.evicted.has(other) { none } else { (old self).marking(other) }
    }
  }

  if samples.size > stream.max_samples { fail :too_many_samples }
  if @marking(id) is not none { fail :already_held(id) }

  encoded = stream.encode(samples)

  // The rough version is held too, since the detail would be useless if the link lost that.
  admission = @store.hold(id, encoded.bytes, encoded.peak, marking, @requests.has(id))
  prove every gone in admission.evicted {
    (old self).marking(gone) == :unmarked
      or every kept: WindowId { @store.marking(kept) != :unmarked }
  }

  for i, gone in admission.evicted {
    invariant every other: WindowId {
      @late.versions(other) == (old @late).versions(other)
        and @late.has_event(other)
          == ((old @late).has_event(other) and not admission.evicted[..i].has(other))
    }

    invariant @live.has_same_versions(old @live) and every other: WindowId {
      @live.has_event(other)
        == ((old @live).has_event(other) and not admission.evicted[..i].has(other))
    }

    invariant @requests.has_same_requests(old @requests) and every other: WindowId {
      @requests.has_event(other)
        == ((old @requests).has_event(other) and not admission.evicted[..i].has(other))
    }

    mark_in_lines(gone, none, edit @live, edit @late, edit @requests)
  }

  // An earlier recording may have had this id.
  mark_in_lines(id, @store.marking(id), edit @live, edit @late, edit @requests)

  bytes = encoded.bytes.first_items(@rough_bytes).list()
  @live.add(Rough { id, checksum: encoded.checksum, bytes }, @store.marking(id))
  if @live_limit is some(limit)
      and @live.size() > limit
      and @live.pop_earliest() is some(earliest) {
    its_marking = @store.marking(earliest.id)
    @late.add(earliest, its_marking)
  }

  Receipt {
    exact_bytes: encoded.bytes.size,
    band_count: encoded.band_count,
    is_held: admission.is_held,
    evicted: admission.evicted,
  }
}
