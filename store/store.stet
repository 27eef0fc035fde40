// Holds windows' streams in a fixed amount of memory, and chooses which to evict when it's full.
import sorted { SortedMap }
import ../marking { Marking }
import ../window_id { WindowId }
import ./pages { Capacity, Pages, Run, page_size }

// A mark or an unmark from the post, with the time that the observer gave it.
pub data Order { marking: Marking, time: u32 }

// A mark wins a tie, since losing an event is worse than keeping a calm minute.
pub fn Order.is_newer_than(self, other: Order) -> Bool {
  (@time, @marking == :event) > (other.time, other.marking == :event)
}

pub data Admission { is_held: Bool, evicted: List<WindowId> }

// How many of the next recordings a window is recent for.
pub type RecentCount = Int where it >= 0

pub type Store {
  pages: Pages,
  index: Index,
  pub readonly recent_count: RecentCount,
  last_serial: Size = 0,  // Each recording gets the next serial number, held or not.
}
  // Each window has pages of its own, and every other page is free.
  claim @index.is_in(@pages)
  claim (@pages.free + @index.event_pages + @index.unmarked_pages()) * page_size == @pages.size()

  // A window is ranked as recent just until its count of recordings has passed.
  claim every _, held in @index.windows {
    held.serial <= @last_serial and held.is_recent == (@last_serial - held.serial < @recent_count)
  }

  claim every pub method { keeps_contents(old self, self) }
  claim every pub method except [hold] { keeps_ages(old self, self) }
  claim every pub method { @recent_count == old @recent_count }
  claim every pub method except [obey] { keeps_orders(old self, self) }
  claim every pub method except [set_requested] { keeps_requests(old self, self) }
  claim every pub method { @size() == (old self).size() }
  claim every pub method except [release] { spares_events(old self, self) }

// No event was lost while an unmarked window remains.
pub spec fn spares_events(before: Store, after: Store) -> Bool {
  every id: WindowId {
    if before.marking(id) == :event and after.marking(id) is none {
      every other: WindowId { after.marking(other) != :unmarked }
    }
  }
}

// A window that stays has the bytes that it had.
pub spec fn keeps_contents(before: Store, after: Store) -> Bool {
  every id: WindowId {
    before.contents(id) is none
      or after.contents(id) is none
      or before.contents(id) == after.contents(id)
  }
}

// A window that stays has the newest order that it had.
pub spec fn keeps_orders(before: Store, after: Store) -> Bool {
  every id: WindowId {
    before.marking(id) is none
      or after.marking(id) is none
      or before.newest_order(id) == after.newest_order(id)
  }
}

// A window that stays is no older or younger than it was.
pub spec fn keeps_ages(before: Store, after: Store) -> Bool {
  every id: WindowId { after.marking(id) is none or after.age(id) == before.age(id) }
}

// A window that stays is requested just if it was before.
pub spec fn keeps_requests(before: Store, after: Store) -> Bool {
  every id: WindowId {
    before.marking(id) is none
      or after.marking(id) is none
      or before.is_requested(id) == after.is_requested(id)
  }
}

// They differ at most in which windows are requested.
pub spec fn keeps_windows(before: Store, after: Store) -> Bool {
  identical(after.pages, before.pages)
    and after.recent_count == before.recent_count
    and after.last_serial == before.last_serial
    and every id: WindowId {
      after.marking(id) == before.marking(id)
        and identical(after.find(id)?.run, before.find(id)?.run)
        and after.newest_order(id) == before.newest_order(id)
        and after.age(id) == before.age(id)
        and after.priority(id) == before.priority(id)
    }
}

// The stream that `hold` was given, which is what `read` reads from.
pub spec fn Store.contents(self, id: WindowId) -> List<u8>? {
  if @find(id) is some(held) { some(held.run.contents) } else { none }
}

// How many recordings there have been since a window's own. Returns none if it isn't held.
pub spec fn Store.age(self, id: WindowId) -> Int? { @last_serial - (try @find(id)).serial }

// Whether a window is held, and will be recent during the next recording.
pub spec fn Store.is_recent(self, id: WindowId) -> Bool {
  @age(id) is some(age) and age < @recent_count
}

// Whether a window is held, and has a request waiting.
pub spec fn Store.is_requested(self, id: WindowId) -> Bool { @find(id)?.is_requested == true }

// Among windows with one marking, the old go before the recent. Within each of those, the requested
// go last, and then priority decides.
pub spec fn Store.may_go_before(self, a: WindowId, b: WindowId) -> Bool {
  (@is_recent(a), @is_requested(a), @priority(a)) <= (@is_recent(b), @is_requested(b), @priority(b))
}

// Loudness and then minute.
pub spec fn Store.priority(self, id: WindowId) -> (Int, u32) {
  (@find(id)?.loudness else 0, id.minute)
}

// An event may take the whole store, and any other window only the room that events leave.
pub spec fn Store.has_room_for(self, size: Size, marking: Marking) -> Bool {
  size.round_up(page_size)
    <= @size() - if marking == :event { 0 } else { page_size * @index.event_pages }
}

// An order has to be later than the newest that was obeyed, or a mark that ties with an unmark.
pub spec fn Store.would_obey(self, id: WindowId, order: Order) -> Bool {
  @marking(id) is not none
    and if @newest_order(id) is some(newest) {
      order.time > newest.time
        or (order.time == newest.time and order.marking == :event and newest.marking == :unmarked)
    }
}

pub fn Store.new(capacity: Capacity, recent_count: RecentCount = 0) -> Store {
  claim result.size() <= capacity and result.recent_count == recent_count
  claim every id: WindowId { result.marking(id) is none }

  Store { pages: Pages.new(capacity), index: Index {}, recent_count }
}

// How many bytes there are, in use or not.
pub fn Store.size(self) -> Size { @pages.size() }

pub fn Store.free_bytes(self) -> Size { @pages.free * page_size }

// Returns none if the window isn't held.
pub fn Store.marking(self, id: WindowId) -> Marking? { @find(id)?.marking }

// The windows that are held, in no particular order.
pub fn Store.ids(self) -> List<WindowId> {
  claim every id: WindowId { result.has(id) == (@marking(id) is not none) }

  @index.windows.keys()
}

// The newest order that a window has obeyed. Returns none if there's been none, or it isn't held.
pub fn Store.newest_order(self, id: WindowId) -> Order? { @find(id)?.newest_order }

// Evicts windows until a new one fits. If it never would, it evicts none. Either way, the others
// are then one recording older.
pub fn Store.hold(
  edit self,
  id: WindowId,
  stream: [u8],
  peak: Size,
  marking: Marking,
  is_requested: Bool = false,
) -> Admission {
  require @marking(id) is none
  claim @marking(id) == if result.is_held { some(marking) } else { none }
  claim if result.is_held {
    @contents(id) == some(stream) and @is_requested(id) == is_requested
  }

  claim @newest_order(id) is none
  claim if not result.is_held { result.evicted.is_empty() and identical(@pages, old @pages) }

  // A window that isn't an event never costs one its place.
  claim if marking == :unmarked {
    every other: WindowId {
      (@marking(other) == :event) == ((old self).marking(other) == :event)
    }
  }

  // It's only turned away if it's larger than the store, or isn't an event and needs their room.
  claim result.is_held == (old self).has_room_for(stream.size, marking)

  // The windows that go are just those that are reported, and the rest keep their marks.
  claim every other in result.evicted { (old self).marking(other) is not none }
  claim every other: WindowId {
    other == id
      or @marking(other) == if result.evicted.has(other) { none } else { (old self).marking(other) }
  }

  // None goes unless its room is needed, and then they go in order.
  claim if stream.size <= (old self).free_bytes() { result.evicted.is_empty() }
  claim every gone in result.evicted {
    every kept: WindowId {
      if kept != id and @marking(kept) == (old self).marking(gone) {
        (old self).may_go_before(gone, kept)
      }
    }
  }

  claim if result.is_held { @priority(id).0 == peak.bit_width() }
  claim every other: WindowId {
    other == id or @marking(other) is none or @priority(other) == (old self).priority(other)
  }

  // The new window starts afresh, and the others age even if it isn't held.
  claim if result.is_held { @age(id) == 0 }
  claim every other: WindowId {
    if other != id and @age(other) is some(age) { (old self).age(other) == age - 1 }
  }

  needed = pages.pages_for(stream.size)
  protected = if marking == :event { 0 } else { @index.event_pages }
  if needed > @size() / page_size - protected {
    @count_recording()
    return Admission { is_held: false, evicted: [] }
  }

  evicted = @index.make_room(needed, edit @pages)

  // This comes after the evictions, since a window is still recent during its last recording.
  @count_recording()

  @index.add(id, Held {
    run: @pages.put(stream),
    marking,
    loudness: peak.bit_width(),
    serial: @last_serial,
    is_recent: @recent_count > 0,
    is_requested,
  })

  Admission { is_held: true, evicted }
}

// At most one window becomes old each time, so the work doesn't depend on the recent count.
fn Store.count_recording(edit self) {
  claim identical(@pages, old @pages) and @recent_count == old @recent_count
  claim @last_serial == old @last_serial + 1
  claim @index.has_same_windows(old @index)

  @last_serial += 1
  id = @index.recent.get(@last_serial - @recent_count) else return
  @index.update(id, Held { ..@index.windows[id], is_recent: false })
}

// Returns false if the window isn't held.
pub fn Store.mark(edit self, id: WindowId, marking: Marking) -> Bool {
  claim result == ((old self).marking(id) is not none)
  claim @marking(id) == if result { some(marking) } else { none }
  claim every other: WindowId { other == id or @marking(other) == (old self).marking(other) }
  claim every other: WindowId { @priority(other) == (old self).priority(other) }

  held = @find(id) else return false
  @index.update(id, Held { ..held, marking })
  true
}

// Marks a window as an order says, unless it isn't held, or has obeyed one that's at least as new.
pub fn Store.obey(edit self, id: WindowId, order: Order) {
  claim if (old self).would_obey(id, order) {
    @marking(id) == order.marking and @newest_order(id) == order
  } else {
    identical(self, old self)
  }

  claim every other: WindowId {
    other == id
      or (@marking(other) == (old self).marking(other)
        and @newest_order(other) == (old self).newest_order(other))
  }

  claim every other: WindowId { @priority(other) == (old self).priority(other) }

  held = @find(id) else return
  if held.newest_order is some(newest) and not order.is_newer_than(newest) { return }
  @index.update(id, Held { ..held, marking: order.marking, newest_order: order })
}

// Notes whether a request for a window is waiting. Does nothing if it isn't held.
pub fn Store.set_requested(edit self, id: WindowId, is_requested: Bool) {
  claim keeps_windows(old self, self)
  claim @is_requested(id) == (is_requested and @marking(id) is not none)
  claim every other: WindowId {
    other == id or @is_requested(other) == (old self).is_requested(other)
  }

  held = @find(id) else return
  if held.is_requested != is_requested { @index.update(id, Held { ..held, is_requested }) }
}

// Frees a window's room, even if it's an event. Returns false if it isn't held.
pub fn Store.release(edit self, id: WindowId) -> Bool {
  claim result == ((old self).marking(id) is not none) and @marking(id) is none
  claim every other: WindowId { other == id or @marking(other) == (old self).marking(other) }

  held = @index.remove(id) else return false
  @pages.release(held.run)
  true
}

pub fn Store.stream_size(self, id: WindowId) -> Size? {
  claim result == @contents(id)?.size

  @find(id)?.run.size
}

// Returns part of the stream of a window that's held.
pub fn Store.read(self, id: WindowId, from: Size, to: Size) -> List<u8> {
  require @stream_size(id) is some(size) and from <= to <= size
  claim @contents(id) is some(stream) and result == stream[from..to]

  @pages.read(@index.windows[id].run, from, to)
}

fn Store.find(self, id: WindowId) -> read Held? { @index.windows.get(id) }

// Loudness is the bit width of the peak. It's that coarse so that minutes of the same background
// noise tie, and go by minute, which leaves observers the latest ones.
//
// The newest order is kept whole, since the station's own program may have changed the marking.
data Held {
  run: Run,
  marking: Marking,
  loudness: Int,
  serial: Size,
  is_recent: Bool,
  is_requested: Bool,
  newest_order: Order? = none,
}

// The pages that it takes if it has this marking, and otherwise none.
fn Held.pages_as(self, marking: Marking) -> Size {
  if @marking == marking { pages.pages_for(@run.size) } else { 0 }
}

// The order of eviction, in which the lowest goes first. Being an event counts for most, then being
// recent, and then being requested. Those three are one number, since that's quicker to compare.
data Rank { standing: Int, loudness: Int, minute: u32, sensor: u32 }

Rank is Ordered

fn rank(id: WindowId, held: Held) -> Rank {
  standing = 4 * Int(held.marking == :event) + 2 * Int(held.is_recent) + Int(held.is_requested)
  Rank { standing, loudness: held.loudness, minute: id.minute, sensor: id.sensor }
}

fn Rank.id(self) -> WindowId { WindowId { sensor: @sensor, minute: @minute } }

// The windows that are held, by id, by rank and by serial.
type Index {
  windows: Map<WindowId, Held> = Map(),
  eviction_order: SortedMap<Rank, ()> = SortedMap.new(),
  recent: Map<Int, WindowId> = Map(),  // The recent windows, by serial.
  event_pages: Size = 0,
}
  claim @event_pages == @windows.values().sum(held => held.pages_as(:event))
  claim every a, first in @windows {
    every b, second in @windows { a == b or pages.are_apart(first.run, second.run) }
  }

  // Each window has one rank, and each rank has its window.
  claim @eviction_order.is_valid()
  claim every id, held in @windows { @eviction_order.has(rank(id, held)) }
  claim every entry in @eviction_order.entries() {
    @windows.get(entry.key.id()) is some(held) and rank(entry.key.id(), held) == entry.key
  }

  // Each recent window can be found by its serial, and nothing else can.
  claim every id, held in @windows { not held.is_recent or @recent.get(held.serial) == id }
  claim every serial, id in @recent {
    @windows.get(id) is some(held) and held.is_recent and held.serial == serial
  }

spec fn Index.unmarked_pages(self) -> Int {
  claim result >= 0

  @windows.values().sum(held => held.pages_as(:unmarked))
}

// They differ at most in which windows are recent.
spec fn Index.has_same_windows(self, other: Index) -> Bool {
  @event_pages == other.event_pages and every id: WindowId {
    @windows.has(id) == other.windows.has(id)
      and if @windows.get(id) is some(held) and other.windows.get(id) is some(twin) {
        identical(held, Held { ..twin, is_recent: held.is_recent })
      }
  }
}

spec fn Index.is_in(self, memory: Pages) -> Bool {
  every _, held in @windows { memory.holds(held.run) }
}

spec fn Index.is_apart_from(self, run: Run) -> Bool {
  every _, held in @windows {
    pages.are_apart(held.run, run) and pages.are_apart(run, held.run)
  }
}

// Every other window is as it was.
spec fn keeps_others(before: Index, after: Index, id: WindowId) -> Bool {
  every other: WindowId {
    other == id or identical(after.windows.get(other), before.windows.get(other))
  }
}

fn Index.add(edit self, id: WindowId, held: Held) {
  proved require not @windows.has(id) and @is_apart_from(held.run)
  proved require not (held.is_recent and @recent.has(held.serial))
  proved require @event_pages + held.pages_as(:event) < 1 << 32
  claim identical(@windows.get(id), some(held)) and keeps_others(old self, self, id)
  claim @event_pages == old @event_pages + held.pages_as(:event)
  claim @unmarked_pages() == (old self).unmarked_pages() + held.pages_as(:unmarked)

  @windows[id] = held
  _ = @eviction_order.put(rank(id, held), ())
  if held.is_recent { @recent[held.serial] = id }
  @event_pages += held.pages_as(:event)
}

// Changes what's known of a window, which stays the same recording and can't become recent again.
fn Index.update(edit self, id: WindowId, held: Held) {
  proved require @windows.get(id) is some(before)
    and identical(held.run, before.run)
    and held.serial == before.serial
    and (before.is_recent or not held.is_recent)
  proved require @event_pages + @unmarked_pages() < 1 << 32
  claim identical(@windows.get(id), some(held)) and keeps_others(old self, self, id)
  claim @event_pages + @unmarked_pages() == old @event_pages + (old self).unmarked_pages()
  claim if held.marking == (old @windows).get(id)?.marking { @event_pages == old @event_pages }

  before = replace(edit @windows[id], held)
  if rank(id, held) == rank(id, before) { return }
  _ = @eviction_order.remove(rank(id, before))
  _ = @eviction_order.put(rank(id, held), ())
  if before.is_recent and not held.is_recent { _ = @recent.swap_remove(held.serial) }
  @event_pages += held.pages_as(:event) - before.pages_as(:event)
}

fn Index.remove(edit self, id: WindowId) -> Held? {
  claim result is none or @windows.size < old @windows.size
  claim identical(result, (old @windows).get(id)) and not @windows.has(id)
  claim keeps_others(old self, self, id)
  claim if result is some(held) {
    @is_apart_from(held.run)
      and @event_pages == old @event_pages - held.pages_as(:event)
      and @unmarked_pages() == (old self).unmarked_pages() - held.pages_as(:unmarked)
  } else {
    identical(self, old self)
  }

  held = try @windows.swap_remove(id)
  _ = @eviction_order.remove(rank(id, held))
  if held.is_recent { _ = @recent.swap_remove(held.serial) }
  @event_pages -= held.pages_as(:event)
  held
}

// Evicts windows in order of rank until enough pages are free, or none is left. Returns those that
// went.
fn Index.make_room(edit self, needed: Size, edit memory: Pages) -> List<WindowId> {
  proved require @is_in(memory)
  spec total = old memory.free + old @event_pages + (old self).unmarked_pages()
  spec needs_events = needed > old memory.free + (old self).unmarked_pages()
  claim terminates
  claim @is_in(memory) and memory.size() == (old memory).size()
  claim memory.free + @event_pages + @unmarked_pages() == total
  claim memory.free >= min(needed, total)
  claim if old memory.free >= needed { identical(self, old self) and result.is_empty() }
  claim every id, kept in @windows { identical((old @windows).get(id), some(kept)) }
  claim every id: WindowId {
    result.has(id) == ((old @windows).has(id) and not @windows.has(id))
  }

  // Each window that goes ranks below all that stay, and is only an event if it has to be.
  claim every gone, held in old @windows {
    @windows.has(gone) or every id, kept in @windows { rank(gone, held) < rank(id, kept) }
  }

  claim every id, held in old @windows {
    needs_events or held.marking != :event or @windows.has(id)
  }

  var evicted = List<WindowId>()
  while memory.free < needed and @eviction_order.first() is some(first) {
    decreases @windows.size
    invariant @is_in(memory) and memory.size() == (old memory).size()
    invariant memory.free + @event_pages + @unmarked_pages() == total
    invariant every id, kept in @windows { identical((old @windows).get(id), some(kept)) }
    invariant every gone, held in old @windows {
      @windows.has(gone) or every id, kept in @windows { rank(gone, held) < rank(id, kept) }
    }

    invariant needs_events or @event_pages == old @event_pages
    invariant every id, held in old @windows {
      needs_events or held.marking != :event or @windows.has(id)
    }

    // An event only comes first once no unmarked window is left.
    id = first.key.id()
    spec is_event = @windows.get(id)?.marking == :event
    prove every _, other in @windows { not is_event or other.marking == :event }
    prove not is_event or @unmarked_pages() == 0

    held = @remove(id) else never
    memory.release(held.run)
    evicted.push(id)
  }

  evicted
}
