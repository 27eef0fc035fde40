// A line for the radio, in which events go first, and each kind from the highest place down. Live
// rough versions, late ones and requests each wait in one, and choose their own places.
import sorted { SortedMap }
import ../marking { Marking }

// An item keeps its place whatever its marking, so it goes back there if it's unmarked. A marking
// here is a window's in the store, which is none if that isn't held.
pub type Line<Item: Owned> {
  pub readonly items: SortedMap<Int, Item>,
  events: SortedMap<Int, ()>,  // The places of the items that are events'.
}
  claim @items.is_valid() and @events.is_valid()
  claim every place: Int { not @events.has(place) or @items.has(place) }

pub fn Line.new() -> Line<Item> {
  claim every place: Int { not result.items.has(place) }

  Line { items: SortedMap.new(), events: SortedMap.new() }
}

pub fn Line.has_event(self, place: Int) -> Bool { @events.has(place) }

pub fn Line.has_events(self) -> Bool { @events.last() is not none }

pub fn Line.get(self, place: Int) -> edit Item? { @items.get(place) }

pub fn Line.add(edit self, place: Int, take item: Item, marking: Marking?) {
  proved require not @items.has(place)

  _ = @items.put(place, item)
  if marking == :event { _ = @events.put(place, ()) }
}

pub fn Line.mark(edit self, place: Int, marking: Marking?) {
  proved require @items.has(place)

  _ = if marking == :event { @events.put(place, ()) } else { @events.remove(place) }
}

// Returns the item, and the marking that it had in line.
pub fn Line.remove(edit self, place: Int) -> (Item, Marking)? {
  item = try @items.remove(place)
  (item, if @events.remove(place) is none { :unmarked } else { :event })
}

// The place whose turn it is.
pub fn Line.first_place(self) -> Int? {
  claim if result is some(first) { @items.has(first) }
  claim every place: Int {
    if @items.has(place) {
      result is some(first) and (@has_event(first), first) >= (@has_event(place), place)
    }
  }

  @events.last()?.key else @items.last()?.key
}

// The item whose turn it is. Only an event's needs a search.
pub fn Line.first(self) -> read Item? {
  if @events.last() is some(event) { return @items.get(event.key) }
  (try @items.last()).value
}
