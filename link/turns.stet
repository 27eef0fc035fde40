// The order in which requests are served: those for events first, and each kind as they came.
import sorted { SortedMap }
import ../marking { Marking }
import ../window_id { WindowId }

// A window keeps its place whatever its marking, so it goes back there if it's unmarked.
pub type Turns {
  places: Map<WindowId, Place> = Map(),
  line: SortedMap<Int, WindowId> = SortedMap.new(),
  events: SortedMap<Int, WindowId> = SortedMap.new(),  // These are in `line` too.
}
  claim @line.is_valid() and @events.is_valid()

  // Each window has one place, and each place has its window.
  claim every id, place in @places { @line.get(place) == id }
  claim every entry in @line.entries() { @places.get(entry.value) == entry.key }
  claim every entry in @events.entries() { @places.get(entry.value) == entry.key }

type Place = Int where it >= 0

pub spec fn Turns.has(self, id: WindowId) -> Bool { @places.has(id) }

// Whether a window is in line with the events.
pub spec fn Turns.has_event(self, id: WindowId) -> Bool {
  @places.get(id) is some(place) and @events.has(place)
}

// Whether both are in line, and `a` joined it first.
pub spec fn Turns.came_before(self, a: WindowId, b: WindowId) -> Bool {
  @places.get(a) is some(first) and @places.get(b) is some(second) and first < second
}

// The windows that stay in line are in the order that they were.
pub spec fn keeps_order(before: Turns, after: Turns) -> Bool {
  every a: WindowId {
    every b: WindowId {
      if before.came_before(a, b) and after.has(a) and after.has(b) { after.came_before(a, b) }
    }
  }
}

// Every other window is in line as it was.
pub spec fn keeps_others(before: Turns, after: Turns, id: WindowId) -> Bool {
  every other: WindowId {
    other == id
      or (after.has(other) == before.has(other)
        and after.has_event(other) == before.has_event(other))
  }
}

pub fn Turns.new() -> Turns { Turns {} }

// The marking is its window's in the store, which is none if that isn't held.
pub fn Turns.join(edit self, id: WindowId, marking: Marking?) {
  proved require not @has(id)
  claim @has(id) and @has_event(id) == (marking == :event)
  claim every other: WindowId { not (old self).has(other) or @came_before(other, id) }
  claim keeps_others(old self, self, id) and keeps_order(old self, self)

  if @line.last()?.key == Int.max_value() { @close_up() }
  place = if @line.last() is some(last) { last.key + 1 } else { 0 }
  @insert(id, place, marking == :event)
}

// Moves a window to its place in line, once its marking in the store has changed.
pub fn Turns.mark(edit self, id: WindowId, marking: Marking?) {
  claim @has(id) == (old self).has(id) and @has_event(id) == (@has(id) and marking == :event)
  claim keeps_others(old self, self, id) and keeps_order(old self, self)

  place = @places.get(id) else return
  _ = if marking == :event { @events.put(place, id) } else { @events.remove(place) }
}

pub fn Turns.leave(edit self, id: WindowId) {
  claim not @has(id) and keeps_others(old self, self, id)
  claim every other: WindowId {
    other == id or @places.get(other) == (old @places).get(other)
  }

  place = @places.swap_remove(id) else return
  _ = @line.remove(place)
  _ = @events.remove(place)
}

pub fn Turns.first(self) -> WindowId? {
  claim if result is some(first) { @has(first) }
  claim every id: WindowId {
    if @has(id) and result != id {
      result is some(first)
        and if @has_event(first) == @has_event(id) {
          @came_before(first, id)
        } else {
          @has_event(first)
        }
    }
  }

  @events.first()?.value else @line.first()?.value
}

fn Turns.insert(edit self, id: WindowId, place: Place, is_event: Bool) {
  proved require not @has(id) and every _, taken in @places { taken != place }
  claim @places.get(id) == place and @has_event(id) == is_event and keeps_others(old self, self, id)
  claim every other: WindowId {
    other == id or @places.get(other) == (old @places).get(other)
  }

  @places[id] = place
  _ = @line.put(place, id)
  if is_event { _ = @events.put(place, id) }
}

// Numbers the places from 0 again, so that no run of packets can overflow them.
fn Turns.close_up(edit self) {
  claim every _, place in @places { place < Int.max_value() }
  claim keeps_order(old self, self)
  claim every id: WindowId {
    @has(id) == (old self).has(id) and @has_event(id) == (old self).has_event(id)
  }

  ids = @line.values()
  spec entries = @line.entries()
  prove every id, _ in @places { ids.has(id) }
  prove every j in 0..ids.size { @places.get(ids[j]) == entries[j].key }
  prove every j in 0..ids.size {
    every k in 0..j { entries[k].key < entries[j].key and ids[k] != ids[j] }
  }

  for i, id in ids {
    invariant i == ids.size or entries[i].key >= i
    invariant every j in 0..ids.size {
      @places.get(ids[j]) == if j < i { j } else { entries[j].key }
    }

    invariant every other: WindowId {
      @has(other) == (old self).has(other) and @has_event(other) == (old self).has_event(other)
    }

    is_event = @events.has(@places[id])
    @leave(id)
    @insert(id, i, is_event)
  }
}
