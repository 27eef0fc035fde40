// The order in which requests are served: those for events first, and each kind as they came.
import ../marking { Marking }
import ../window_id { WindowId }
import ./line { Line }

// Each window joins below the lowest place that's taken.
pub type Turns { line: Line<WindowId> = Line.new(), places: Map<WindowId, Int> = Map() }
  // Each window has one place, and each place has its window.
  claim every id, place in @places { @line.items.get(place) == id }
  claim every entry in @line.items.entries() { @places.get(entry.value) == entry.key }

pub spec fn Turns.has(self, id: WindowId) -> Bool { @places.has(id) }

// Whether a window is in line with the events.
pub spec fn Turns.has_event(self, id: WindowId) -> Bool {
  @places.get(id) is some(place) and @line.has_event(place)
}

// Whether both are in line, and `a` joined it first.
pub spec fn Turns.came_before(self, a: WindowId, b: WindowId) -> Bool {
  @places.get(a) is some(first) and @places.get(b) is some(second) and first > second
}

// The windows that stay in line are in the order that they were.
pub spec fn keeps_order(before: Turns, after: Turns) -> Bool {
  every a: WindowId {
    every b: WindowId {
      if before.came_before(a, b) and after.has(a) and after.has(b) { after.came_before(a, b) }
    }
  }
}

// Every other window is in line as it was.
pub spec fn keeps_others(before: Turns, after: Turns, id: WindowId) -> Bool {
  every other: WindowId {
    other == id
      or (after.has(other) == before.has(other)
        and after.has_event(other) == before.has_event(other))
  }
}

pub fn Turns.new() -> Turns { Turns {} }

pub fn Turns.join(edit self, id: WindowId, marking: Marking?) {
  proved require not @has(id)
  claim @has(id) and @has_event(id) == (marking == :event)
  claim every other: WindowId { not (old self).has(other) or @came_before(other, id) }
  claim keeps_others(old self, self, id) and keeps_order(old self, self)

  var lowest = @line.items.first()?.key else 0
  if lowest == Int.min_value() {
    @close_up()
    lowest = 0
  }

  @insert(id, lowest - 1, marking)
}

// Moves a window to its place in line, once its marking in the store has changed.
pub fn Turns.mark(edit self, id: WindowId, marking: Marking?) {
  claim @has(id) == (old self).has(id) and @has_event(id) == (@has(id) and marking == :event)
  claim keeps_others(old self, self, id) and keeps_order(old self, self)

  if @places.get(id) is some(place) { @line.mark(place, marking) }
}

pub fn Turns.leave(edit self, id: WindowId) {
  claim not @has(id) and keeps_others(old self, self, id)
  claim every other: WindowId {
    other == id or @places.get(other) == (old @places).get(other)
  }

  place = @places.swap_remove(id) else return
  _ = @line.remove(place)
}

pub fn Turns.first(self) -> WindowId? {
  claim if result is some(first) { @has(first) }
  claim every id: WindowId {
    if @has(id) and result != id {
      result is some(first)
        and if @has_event(first) == @has_event(id) {
          @came_before(first, id)
        } else {
          @has_event(first)
        }
    }
  }

  @line.first()
}

fn Turns.insert(edit self, id: WindowId, place: Int, marking: Marking?) {
  proved require not @has(id) and every _, taken in @places { taken != place }
  claim @places.get(id) == place and @has_event(id) == (marking == :event)
  claim keeps_others(old self, self, id)
  claim every other: WindowId {
    other == id or @places.get(other) == (old @places).get(other)
  }

  @places[id] = place
  @line.add(place, id, marking)
}

// Numbers the places from 0 again, so that no run of packets can overflow them.
fn Turns.close_up(edit self) {
  claim every _, place in @places { place >= 0 }
  claim keeps_order(old self, self)
  claim every id: WindowId {
    @has(id) == (old self).has(id) and @has_event(id) == (old self).has_event(id)
  }

  ids = @line.items.values()
  spec entries = @line.items.entries()
  prove every id, _ in @places { ids.has(id) }
  prove every j in 0..ids.size { @places.get(ids[j]) == entries[j].key }
  prove every j in 0..ids.size {
    every k in 0..j { entries[k].key < entries[j].key and ids[k] != ids[j] }
  }

  var renumbered = Turns.new()
  for i, id in ids {
    invariant every j in 0..i { renumbered.places.get(ids[j]) == j }
    invariant every other, place in renumbered.places { 0 <= place < i and ids[place] == other }
    invariant every other, _ in renumbered.places {
      renumbered.has_event(other) == @has_event(other)
    }

    renumbered.insert(id, i, if @line.has_event(@places[id]) { :event } else { :unmarked })
  }

  self = renumbered
}
