import random
import ../tests/helpers { at }

// Holds a window of some pages, and returns the minutes that it evicted, or none if it was refused.
fn Store.offer(
  edit self,
  minute: u32,
  page_count: Size,
  peak: Size,
  marking: Marking,
) -> List<u32>? {
  admission = @hold(at(minute), List.filled(page_count * 64, u8(0)), peak, marking)
  if admission.is_held { admission.evicted.map(id => id.minute) } else { none }
}

test "the quietest goes first, the oldest among those alike, and even a faint event goes last" {
  var store = Store.new(4 * 64)
  for (minute, peak) in [(1, 9000), (2, 120), (3, 100)] {
    expect store.offer(u32(minute), 1, peak, :unmarked) == []
  }

  expect store.offer(4, 1, 1, :event) == []
  expect store.offer(5, 4, 50, :event) == [2, 3, 1, 4]
}

test "an unmarked window that would need an event's room evicts nothing" {
  var store = Store.new(4 * 64)
  expect store.offer(1, 3, 5, :event) == [] and store.offer(2, 1, 5, :unmarked) == []
  expect store.offer(3, 2, 9000, :unmarked) is none
  expect store.offer(4, 5, 9000, :event) is none
  expect store.marking(at(1)) == :event and store.marking(at(2)) == :unmarked
}

test "old unmarked windows go first, then recent ones, old events and recent events" {
  var store = Store.new(4 * 64, recent_count: 2)
  expect store.offer(1, 1, 900, :event) == [] and store.offer(2, 1, 9000, :unmarked) == []
  expect store.offer(3, 1, 1, :event) == [] and store.offer(4, 1, 90, :unmarked) == []
  expect store.offer(5, 4, 50, :event) == [2, 4, 1, 3]
}

test "however large the recent count is, only windows that are held are remembered" {
  var store = Store.new(2 * 64, recent_count: Int.max_value())
  for minute in 0..100 { _ = store.offer(u32(minute), 1 + minute % 3, 5, :unmarked) }
  expect store.ids() == [at(99)] and store.index.recent.values() == [at(99)]
}

type Minute = u32 where it < 12

type Step =
  | hold(Minute, u8, u8, Marking, Bool)
  | mark(Minute, Marking)
  | request(Minute, Bool)
  | release(Minute)

// A window is recent for `recent_for` more recordings.
data Modeled {
  minute: u32,
  stream: List<u8>,
  peak: Int,
  marking: Marking,
  recent_for: Int,
  is_requested: Bool,
}

fn pages_used(windows: [Modeled]) -> Int { windows.sum(window => (window.stream.size + 63) / 64) }

// The rules, on a plain list. Returns the minutes that are evicted, or none for a refusal.
fn model_hold(edit model: List<Modeled>, window: Modeled, capacity: Int) -> List<u32>? {
  var kept = model.sorted_by(each => {
    (
      each.marking == :event,
      each.recent_for > 0,
      each.is_requested,
      each.peak.bit_width(),
      each.minute,
    )
  })

  var evicted = List<u32>()
  while pages_used(kept + [window]) > capacity {
    first = try kept.first()
    if first.marking == :event and window.marking == :unmarked { return none }
    evicted.push(kept.remove(0).minute)
  }

  model = kept + [window]
  evicted
}

fn compare_with_model(capacity: Size, recent_count: RecentCount, steps: [Step]) {
  var store = Store.new(capacity * 64, recent_count), model = List<Modeled>(), rng = random.new(1)
  for step in steps {
    match step {
      :hold(minute, size, peak, marking, is_requested) => if store.marking(at(minute)) is none {
        window = Modeled {
          minute,
          stream: rng.bytes(size),
          peak,
          marking,
          recent_for: recent_count,
          is_requested,
        }

        admission = store.hold(at(minute), window.stream, peak, marking, is_requested)
        evicted = model_hold(edit model, window, capacity)
        expect admission.is_held == (evicted is not none)
        expect admission.evicted.map(id => id.minute) == (evicted else [])
        for edit other in model {
          if other.minute != minute and other.recent_for > 0 { other.recent_for -= 1 }
        }
      }
      :mark(minute, marking) => {
        expect store.mark(at(minute), marking) == model.any(each => each.minute == minute)
        if edit model.first_where(each => each.minute == minute) is some(found) {
          found.marking = marking
        }
      }
      :request(minute, is_requested) => {
        store.set_requested(at(minute), is_requested)
        if edit model.first_where(each => each.minute == minute) is some(found) {
          found.is_requested = is_requested
        }
      }
      :release(minute) => {
        expect store.release(at(minute)) == model.any(each => each.minute == minute)
        model.retain(each => each.minute != minute)
      }
    }

    expect store.free_bytes() == 64 * (capacity - pages_used(model))
    for minute in 0..12 {
      expect store.marking(at(u32(minute)))
        == model.first_where(each => each.minute == minute)?.marking
    }

    for window in model {
      expect store.stream_size(at(window.minute)) == window.stream.size
      expect store.read(at(window.minute), 0, window.stream.size) == window.stream
    }
  }
}

test "the store agrees with a plain list" (capacity: u8, steps: List<Step>) {
  compare_with_model(capacity % 10, each(0, 1, 3), steps)
}

// Generated lists are short, and seldom keep a store full.
test "it agrees through a long run with little room" (seed: u16) {
  var rng = random.new(seed)
  steps: List<Step> = List.filled_by(250, _ => {
    minute = Minute(rng.below(12))
    marking: Marking = if rng.chance(0.35) { :event } else { :unmarked }
    match rng.below(10) {
      0 => Step.release(minute)
      1 => Step.mark(minute, marking)
      2 | 3 => Step.request(minute, rng.chance(0.6))
      else => Step.hold(minute, u8(rng.below(256)), u8(rng.below(40)), marking, rng.chance(0.2))
    }
  })

  compare_with_model(9, each(0, 1, 2, 5, Int.max_value()), steps)
}
