// Recording a window.
part of station

// What became of a window that was recorded.
pub data Receipt {
  exact_bytes: Size,  // This is the size of its rough version and all of its detail together.
  band_count: Size,
  is_held: Bool,  // If not, its rough version is all that the post can get.
  evicted: List<WindowId>,
}

pub type Unrecorded = too_many_samples | already_held(WindowId)

pub Unrecorded is Shown {
  fn text(self) -> Text {
    match self {
      :too_many_samples => "a window can't have more than {stream.max_samples} samples"
      :already_held(id) => "{id} has already been recorded"
    }
  }
}

// Queues a window's rough version, and holds its detail if the store can.
pub fn Station.record(
  edit self,
  id: WindowId,
  samples: [i32],
  marking: Marking = :unmarked,
) -> Receipt fails Unrecorded {
  claim fails == (samples.size > stream.max_samples or (old self).marking(id) is not none)
  claim if fails { identical(self, old self) }
  claim if succeeds {
    encoded = stream.encode(samples)
    bytes = encoded.bytes.first_items(@rough_bytes).list()
    queues_rough_version(old self, self, Rough { id, checksum: stream.checksum(samples), bytes })
      and offers_to_store(old self, self, id, encoded, marking, result)
      and mixes_no_streams(old self, self, id, encoded.bytes)
  }

  // No window goes unless its room is needed.
  claim if succeeds and result.exact_bytes <= (old self).free_bytes() { result.evicted.is_empty() }
  claim if succeeds {
    ages_or_evicts_the_others(old self, self, id, result.evicted)
      and evicts_in_order(old self, self, id, result.evicted)
      and spares_requested_windows(old self, self, id, result.evicted)
      and spares_recent_windows(old self, self, id, result.evicted)
  }

  if samples.size > stream.max_samples { fail :too_many_samples }
  if @marking(id) is not none { fail :already_held(id) }

  encoded = stream.encode(samples)

  // The rough version is held too, since the detail would be useless if the link lost that.
  admission = @store.hold(id, encoded.bytes, encoded.peak, marking, @requests.has(id))
  prove every gone in admission.evicted {
    (old self).marking(gone) == :unmarked
      or every kept: WindowId { @store.marking(kept) != :unmarked }
  }

  unmark_in_lines(admission.evicted, edit @live, edit @late, edit @requests)

  // An earlier recording may have had this id.
  held_as = @store.marking(id)
  mark_in_lines(id, held_as, edit @live, edit @late, edit @requests)

  bytes = encoded.bytes.first_items(@rough_bytes).list()
  @live.add(Rough { id, checksum: encoded.checksum, bytes }, held_as)
  if @live_limit is some(limit)
      and @live.size() > limit
      and @live.pop_earliest() is some(earliest) {
    its_marking = @store.marking(earliest.id)
    @late.add(earliest, its_marking)
  }

  Receipt {
    exact_bytes: encoded.bytes.size,
    band_count: encoded.band_count,
    is_held: admission.is_held,
    evicted: admission.evicted,
  }
}

// A window that's been evicted is no longer an event, so what waits for it goes back in line.
fn unmark_in_lines(
  ids: [WindowId],
  edit live_line: Live,
  edit late_line: Late,
  edit request_line: Requests,
) {
  claim live_line.has_same_versions(old live_line)
    and request_line.has_same_requests(old request_line)
  claim every id: WindowId {
    late_line.versions(id) == (old late_line).versions(id)
      and live_line.has_event(id) == ((old live_line).has_event(id) and not ids.has(id))
      and late_line.has_event(id) == ((old late_line).has_event(id) and not ids.has(id))
      and request_line.has_event(id) == ((old request_line).has_event(id) and not ids.has(id))
  }

  for i, gone in ids {
    invariant every id: WindowId {
      is_done = ids[..i].has(id)
      late_line.versions(id) == (old late_line).versions(id)
        and live_line.has_event(id) == ((old live_line).has_event(id) and not is_done)
        and late_line.has_event(id) == ((old late_line).has_event(id) and not is_done)
        and request_line.has_event(id) == ((old request_line).has_event(id) and not is_done)
    }

    mark_in_lines(gone, none, edit live_line, edit late_line, edit request_line)
  }
}
