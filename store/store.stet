// Holds windows' streams in a fixed amount of memory, and chooses which to evict when it's full.
import sorted { SortedMap }
import ../marking { Marking }
import ../window_id { WindowId }
import ./pages { Capacity, Pages, Run }

// A mark or an unmark from the post, with the time that the observer gave it.
pub data Order { marking: Marking, time: u32 }

// A mark wins a tie, since losing an event is worse than keeping a calm minute.
pub fn Order.is_newer_than(self, other: Order) -> Bool {
  (@time, @marking == :event) > (other.time, other.marking == :event)
}

pub data Admission { is_held: Bool, evicted: List<WindowId> }

// How many of the next recordings a window is recent for.
pub type RecentCount = Int where it >= 0

pub type Store {
  pages: Pages,
  unmarked: Tier,
  events: Tier,
  pub readonly recent_count: RecentCount,
  last_serial: Size = 0,  // Each recording gets the next serial number, held or not.
}
  claim every id: WindowId { not (@events.windows.has(id) and @unmarked.windows.has(id)) }

  // Each window has pages of its own, and every other page is free.
  claim @events.is_in(@pages) and @unmarked.is_in(@pages)
  claim every _, event in @events.windows {
    every _, other in @unmarked.windows {
      pages.are_apart(event.run, other.run) and pages.are_apart(other.run, event.run)
    }
  }
  claim (@pages.free + @events.page_count + @unmarked.page_count) * pages.page_size == @pages.size()

  // A window is ranked as recent just until its count of recordings has passed.
  claim @events.is_up_to_date(@last_serial, @recent_count)
  claim @unmarked.is_up_to_date(@last_serial, @recent_count)
  claim every serial: Int {
    not (@events.recent.has(serial) and @unmarked.recent.has(serial))
  }

  claim every pub method { keeps_contents(old self, self) }
  claim every pub method except [hold] { keeps_ages(old self, self) }
  claim every pub method { @recent_count == old @recent_count }
  claim every pub method except [obey] { keeps_orders(old self, self) }
  claim every pub method except [set_requested] { keeps_requests(old self, self) }
  claim every pub method { @size() == (old self).size() }
  claim every pub method except [release] { spares_events(old self, self) }

// No event was lost while an unmarked window remains.
pub spec fn spares_events(before: Store, after: Store) -> Bool {
  every id: WindowId {
    if before.marking(id) == :event and after.marking(id) is none {
      every other: WindowId { after.marking(other) != :unmarked }
    }
  }
}

// A window that stays has the bytes that it had.
pub spec fn keeps_contents(before: Store, after: Store) -> Bool {
  every id: WindowId {
    before.contents(id) is none
      or after.contents(id) is none
      or before.contents(id) == after.contents(id)
  }
}

// A window that stays has the newest order that it had.
pub spec fn keeps_orders(before: Store, after: Store) -> Bool {
  every id: WindowId {
    before.marking(id) is none
      or after.marking(id) is none
      or before.newest_order(id) == after.newest_order(id)
  }
}

// A window that stays is no older or younger than it was.
pub spec fn keeps_ages(before: Store, after: Store) -> Bool {
  every id: WindowId { after.marking(id) is none or after.age(id) == before.age(id) }
}

// A window that stays is requested just if it was before.
pub spec fn keeps_requests(before: Store, after: Store) -> Bool {
  every id: WindowId {
    before.marking(id) is none
      or after.marking(id) is none
      or before.is_requested(id) == after.is_requested(id)
  }
}

// They differ at most in which windows are requested.
pub spec fn keeps_windows(before: Store, after: Store) -> Bool {
  identical(after.pages, before.pages)
    and after.recent_count == before.recent_count
    and after.last_serial == before.last_serial
    and every id: WindowId {
      after.marking(id) == before.marking(id)
        and identical(after.find(id), before.find(id))
        and after.newest_order(id) == before.newest_order(id)
        and after.age(id) == before.age(id)
        and after.priority(id) == before.priority(id)
    }
}

// The stream that `hold` was given, which is what `read` reads from.
pub spec fn Store.contents(self, id: WindowId) -> List<u8>? {
  if @find(id) is some(run) { some(run.contents) } else { none }
}

// How many recordings there have been since a window's own. Returns none if it isn't held.
pub spec fn Store.age(self, id: WindowId) -> Int? {
  held = try (@events.windows.get(id) else @unmarked.windows.get(id))
  @last_serial - held.serial
}

// Whether a window is held, and will be recent during the next recording.
pub spec fn Store.is_recent(self, id: WindowId) -> Bool {
  @age(id) is some(age) and age < @recent_count
}

// Whether a window is held, and has a request waiting.
pub spec fn Store.is_requested(self, id: WindowId) -> Bool {
  (@events.windows.get(id) else @unmarked.windows.get(id))?.is_requested == true
}

// Among windows with one marking, the old go before the recent. Within each of those, the requested
// go last, and then priority decides.
pub spec fn Store.may_go_before(self, a: WindowId, b: WindowId) -> Bool {
  (@is_recent(a), @is_requested(a), @priority(a)) <= (@is_recent(b), @is_requested(b), @priority(b))
}

// Loudness and then minute.
pub spec fn Store.priority(self, id: WindowId) -> (Int, u32) {
  (@events.windows.get(id)?.loudness else @unmarked.windows.get(id)?.loudness else 0, id.minute)
}

// An event may take the whole store, and any other window only the room that events leave.
pub spec fn Store.has_room_for(self, size: Size, marking: Marking) -> Bool {
  size.round_up(64) <= @size() - if marking == :event { 0 } else { 64 * @events.page_count }
}

// An order has to be later than the newest that was obeyed, or a mark that ties with an unmark.
pub spec fn Store.would_obey(self, id: WindowId, order: Order) -> Bool {
  @marking(id) is not none
    and if @newest_order(id) is some(newest) {
      order.time > newest.time
        or (order.time == newest.time and order.marking == :event and newest.marking == :unmarked)
    }
}

pub fn Store.new(capacity: Capacity, recent_count: RecentCount = 0) -> Store {
  claim result.size() <= capacity and result.recent_count == recent_count
  claim every id: WindowId { result.marking(id) is none }

  Store { pages: Pages.new(capacity), unmarked: Tier {}, events: Tier {}, recent_count }
}

// How many bytes there are, in use or not.
pub fn Store.size(self) -> Size { @pages.size() }

pub fn Store.free_bytes(self) -> Size { @pages.free * pages.page_size }

// Returns none if the window isn't held.
pub fn Store.marking(self, id: WindowId) -> Marking? {
  if @events.windows.has(id) { return :event }
  if @unmarked.windows.has(id) { :unmarked } else { none }
}

// The windows that are held, in no particular order.
pub fn Store.ids(self) -> List<WindowId> {
  claim every id: WindowId { result.has(id) == (@marking(id) is not none) }

  @events.windows.keys() + @unmarked.windows.keys()
}

// The newest order that a window has obeyed. Returns none if there's been none, or it isn't held.
pub fn Store.newest_order(self, id: WindowId) -> Order? {
  if @events.windows.get(id) is some(held) { return held.newest_order }
  @unmarked.windows.get(id)?.newest_order
}

// Evicts windows until a new one fits. If it never would, it evicts none. Either way, the others
// are then one recording older.
pub fn Store.hold(
  edit self,
  id: WindowId,
  stream: [u8],
  peak: Size,
  marking: Marking,
  is_requested: Bool = false,
) -> Admission {
  require @marking(id) is none
  claim @marking(id) == if result.is_held { some(marking) } else { none }
  claim if result.is_held {
    @contents(id) == some(stream) and @is_requested(id) == is_requested
  }

  claim @newest_order(id) is none
  claim if not result.is_held { result.evicted.is_empty() and identical(@pages, old @pages) }

  // An event is only turned away if it's larger than the whole store.
  claim if marking == :event { result.is_held == (stream.size.round_up(64) <= @size()) }

  // A window that isn't an event never costs one its place, and is held if it fits beside them.
  claim if marking == :unmarked {
    every other: WindowId {
      (@marking(other) == :event) == ((old self).marking(other) == :event)
    }
  }

  claim result.is_held == (old self).has_room_for(stream.size, marking)

  // The windows that go are just those that are reported, and the rest keep their marks.
  claim every other in result.evicted { (old self).marking(other) is not none }
  claim every other: WindowId {
    other == id
      or @marking(other) == if result.evicted.has(other) { none } else { (old self).marking(other) }
  }

  // None goes unless its room is needed, and then they go in order.
  claim if stream.size <= (old self).free_bytes() { result.evicted.is_empty() }
  claim every gone in result.evicted {
    every kept: WindowId {
      if kept != id and @marking(kept) == (old self).marking(gone) {
        (old self).may_go_before(gone, kept)
      }
    }
  }

  claim if result.is_held { @priority(id).0 == peak.bit_width() }
  claim every other: WindowId {
    other == id or @marking(other) is none or @priority(other) == (old self).priority(other)
  }

  // The new window starts afresh, and the others age even if it isn't held.
  claim if result.is_held { @age(id) == 0 }
  claim every other: WindowId {
    if other != id and @age(other) is some(age) { (old self).age(other) == age - 1 }
  }

  needed = pages.pages_for(stream.size)
  protected = if marking == :event { 0 } else { @events.page_count }
  if needed > @size() / pages.page_size - protected {
    @count_recording()
    return Admission { is_held: false, evicted: [] }
  }

  var evicted = List<WindowId>()
  @unmarked.make_room(needed, edit @pages, edit evicted)
  if marking == :event { @events.make_room(needed, edit @pages, edit evicted) }

  // This comes after the evictions, since a window is still recent during its last recording.
  @count_recording()

  edit tier = if marking == :event { @events } else { @unmarked }
  tier.add(id, Held {
    run: @pages.put(stream),
    loudness: peak.bit_width(),
    serial: @last_serial,
    is_recent: @recent_count > 0,
    is_requested,
  })

  Admission { is_held: true, evicted }
}

// At most one window becomes old each time, so the work doesn't depend on the recent count.
fn Store.count_recording(edit self) {
  claim identical(@pages, old @pages) and @recent_count == old @recent_count
  claim @last_serial == old @last_serial + 1
  claim @unmarked.has_same_windows(old @unmarked) and @events.has_same_windows(old @events)

  @last_serial += 1
  @unmarked.make_old(@last_serial - @recent_count)
  @events.make_old(@last_serial - @recent_count)
}

// Returns false if the window isn't held.
pub fn Store.mark(edit self, id: WindowId, marking: Marking) -> Bool {
  claim result == ((old self).marking(id) is not none)
  claim @marking(id) == if result { some(marking) } else { none }
  claim every other: WindowId { other == id or @marking(other) == (old self).marking(other) }
  claim every other: WindowId { @priority(other) == (old self).priority(other) }

  held = @events.remove(id) else @unmarked.remove(id) else return false
  edit tier = if marking == :event { @events } else { @unmarked }
  tier.add(id, held)
  true
}

// Marks a window as an order says, unless it isn't held, or has obeyed one that's at least as new.
pub fn Store.obey(edit self, id: WindowId, order: Order) {
  claim if (old self).would_obey(id, order) {
    @marking(id) == order.marking and @newest_order(id) == order
  } else {
    identical(self, old self)
  }

  claim every other: WindowId {
    other == id
      or (@marking(other) == (old self).marking(other)
        and @newest_order(other) == (old self).newest_order(other))
  }

  claim every other: WindowId { @priority(other) == (old self).priority(other) }

  if @newest_order(id) is some(newest) and not order.is_newer_than(newest) { return }
  held = @events.remove(id) else @unmarked.remove(id) else return
  edit tier = if order.marking == :event { @events } else { @unmarked }
  tier.add(id, Held { ..held, newest_order: order })
}

// Notes whether a request for a window is waiting. Does nothing if it isn't held.
pub fn Store.set_requested(edit self, id: WindowId, is_requested: Bool) {
  claim keeps_windows(old self, self)
  claim @is_requested(id) == (is_requested and @marking(id) is not none)
  claim every other: WindowId {
    other == id or @is_requested(other) == (old self).is_requested(other)
  }

  edit tier = if @marking(id) == :event { @events } else { @unmarked }
  if tier.windows.get(id)?.is_requested == is_requested { return }
  held = tier.remove(id) else return
  tier.add(id, Held { ..held, is_requested })
}

// Frees a window's room, even if it's an event. Returns false if it isn't held.
pub fn Store.release(edit self, id: WindowId) -> Bool {
  claim result == ((old self).marking(id) is not none) and @marking(id) is none
  claim every other: WindowId { other == id or @marking(other) == (old self).marking(other) }

  held = @events.remove(id) else @unmarked.remove(id) else return false
  @pages.release(held.run)
  true
}

pub fn Store.stream_size(self, id: WindowId) -> Size? {
  claim result == @contents(id)?.size

  @find(id)?.size
}

// Returns part of the stream of a window that's held.
pub fn Store.read(self, id: WindowId, from: Size, to: Size) -> List<u8> {
  require @stream_size(id) is some(size) and from <= to <= size
  claim @contents(id) is some(stream) and result == stream[from..to]

  @pages.read(@find(id) else never, from, to)
}

fn Store.find(self, id: WindowId) -> Run? {
  @events.windows.get(id)?.run else @unmarked.windows.get(id)?.run
}

// Loudness is the bit width of the peak. It's that coarse so that minutes of the same background
// noise tie, and go by minute, which leaves observers the latest ones.
//
// The newest order is kept whole, since the station's own program may have changed the marking.
data Held {
  run: Run,
  loudness: Int,
  serial: Size,
  is_recent: Bool,
  is_requested: Bool,
  newest_order: Order? = none,
}

// The windows that have one marking.
type Tier {
  windows: Map<WindowId, Held> = Map(),
  eviction_order: SortedMap<Rank, ()> = SortedMap.new(),
  recent: Map<Int, WindowId> = Map(),  // The recent windows, by serial.
  page_count: Size = 0,
}
  claim @page_count == @windows.values().sum(held => pages.pages_for(held.run.size))
  claim every a, first in @windows {
    every b, second in @windows { a == b or pages.are_apart(first.run, second.run) }
  }

  // Each window has one rank, and each rank has its window.
  claim @eviction_order.is_valid()
  claim every id, held in @windows { @eviction_order.has(rank(id, held)) }
  claim every entry in @eviction_order.entries() {
    @windows.get(entry.key.id()) is some(held) and rank(entry.key.id(), held) == entry.key
  }

  // Each recent window can be found by its serial, and nothing else can.
  claim every id, held in @windows { not held.is_recent or @recent.get(held.serial) == id }
  claim every serial, id in @recent {
    @windows.get(id) is some(held) and held.is_recent and held.serial == serial
  }

spec fn Tier.is_up_to_date(self, last_serial: Int, recent_count: Int) -> Bool {
  every _, held in @windows {
    held.serial <= last_serial and held.is_recent == (last_serial - held.serial < recent_count)
  }
}

// They differ at most in which windows are recent.
spec fn Tier.has_same_windows(self, other: Tier) -> Bool {
  @page_count == other.page_count and every id: WindowId {
    @windows.has(id) == other.windows.has(id)
      and if @windows.get(id) is some(held) and other.windows.get(id) is some(twin) {
        identical(held, Held { ..twin, is_recent: held.is_recent })
      }
  }
}

spec fn Tier.is_in(self, memory: Pages) -> Bool {
  every _, held in @windows { memory.holds(held.run) }
}

spec fn Tier.is_apart_from(self, run: Run) -> Bool {
  every _, held in @windows {
    pages.are_apart(held.run, run) and pages.are_apart(run, held.run)
  }
}

data Rank { is_recent: Bool, is_requested: Bool, loudness: Int, minute: u32, sensor: u32 }

Rank is Ordered

fn rank(id: WindowId, held: Held) -> Rank {
  Rank {
    is_recent: held.is_recent,
    is_requested: held.is_requested,
    loudness: held.loudness,
    minute: id.minute,
    sensor: id.sensor,
  }
}

fn Rank.id(self) -> WindowId { WindowId { sensor: @sensor, minute: @minute } }

fn Tier.add(edit self, id: WindowId, held: Held) {
  proved require not @windows.has(id) and @is_apart_from(held.run)
  proved require not (held.is_recent and @recent.has(held.serial))
  proved require @page_count + pages.pages_for(held.run.size) < 1 << 32
  claim identical(@windows.get(id), some(held))
  claim every other: WindowId {
    other == id or identical(@windows.get(other), (old @windows).get(other))
  }

  claim @page_count == old @page_count + pages.pages_for(held.run.size)

  @windows[id] = held
  _ = @eviction_order.put(rank(id, held), ())
  if held.is_recent { @recent[held.serial] = id }
  @page_count += pages.pages_for(held.run.size)
}

fn Tier.remove(edit self, id: WindowId) -> Held? {
  claim result is none or @windows.size < old @windows.size
  claim identical(result, (old @windows).get(id)) and not @windows.has(id)
  claim every other: WindowId {
    other == id or identical(@windows.get(other), (old @windows).get(other))
  }

  claim if result is some(held) {
    @is_apart_from(held.run) and @page_count == old @page_count - pages.pages_for(held.run.size)
  } else {
    identical(self, old self)
  }

  held = try @windows.swap_remove(id)
  _ = @eviction_order.remove(rank(id, held))
  if held.is_recent { _ = @recent.swap_remove(held.serial) }
  @page_count -= pages.pages_for(held.run.size)
  held
}

// Does nothing if no recent window here has this serial.
fn Tier.make_old(edit self, serial: Int) {
  proved require @page_count < 1 << 32
  claim @has_same_windows(old self)
  claim every id, held in @windows {
    held.is_recent == ((old @windows).get(id)?.is_recent == true and held.serial != serial)
  }

  id = @recent.get(serial) else return
  held = @remove(id) else never
  @add(id, Held { ..held, is_recent: false })
}

// Evicts windows in order of rank until enough pages are free, or none is left.
fn Tier.make_room(edit self, needed: Size, edit memory: Pages, edit evicted: List<WindowId>) {
  proved require @is_in(memory)
  claim terminates
  claim @is_in(memory) and memory.size() == (old memory).size()
  claim memory.free + @page_count == old memory.free + old @page_count
  claim every run: Run {
    if (old memory).holds(run) and (old self).is_apart_from(run) { memory.holds(run) }
  }

  claim memory.free >= needed or @windows.is_empty()
  claim if old memory.free >= needed { identical(self, old self) and evicted == old evicted }
  claim every id, kept in @windows { identical((old @windows).get(id), some(kept)) }

  claim every id: WindowId {
    evicted.has(id) == ((old evicted).has(id) or ((old @windows).has(id) and not @windows.has(id)))
  }

  // Each window that goes ranks below all that stay.
  claim every gone, held in old @windows {
    @windows.has(gone) or every id, kept in @windows { rank(gone, held) < rank(id, kept) }
  }

  while memory.free < needed and @eviction_order.first() is some(first) {
    decreases @windows.size
    invariant @is_in(memory) and memory.size() == (old memory).size()
    invariant memory.free + @page_count == old memory.free + old @page_count
    invariant every run: Run {
      if (old memory).holds(run) and (old self).is_apart_from(run) { memory.holds(run) }
    }

    invariant every id, kept in @windows { identical((old @windows).get(id), some(kept)) }
    invariant every gone, held in old @windows {
      @windows.has(gone) or every id, kept in @windows { rank(gone, held) < rank(id, kept) }
    }

    id = first.key.id()
    held = @remove(id) else never
    memory.release(held.run)
    evicted.push(id)
  }
}
