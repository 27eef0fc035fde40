// The rough versions that are live, in the order that a station sends them.
import ../marking { Marking }
import ../window_id { WindowId }
import ./line { Line }
import ./packet { Message }
import ./rough { Rough }

// Each rough version gets the next serial number as it's recorded, which is its place in line.
pub type Live {
  line: Line<Waiting> = Line.new(),
  newest: Map<WindowId, Int> = Map(),  // Each window's highest serial.
  pub readonly last_serial: Size = 0,
}
  // Each rough version can be reached from its window's newest.
  claim every id, serial in @newest { @at(serial)?.id == id }
  claim every serial: Int {
    if @line.items.get(serial) is some(entry) {
      @newest.get(entry.rough.id) is some(newest)
        and serial <= newest <= @last_serial
        and if entry.previous is some(previous) {
          previous < serial and (@at(previous) is none or @at(previous)?.id == entry.rough.id)
        }
    }
  }
  claim every serial: Int {
    every earlier: Int {
      if earlier < serial
          and @line.items.get(serial) is some(entry)
          and @at(earlier)?.id == entry.rough.id {
        entry.previous is some(previous) and earlier <= previous and @line.items.has(previous)
      }
    }
  }

  // Only a window's newest stands with the events, so that a mark moves one entry. The one before
  // takes over once that has gone.
  claim every serial: Int {
    if @line.has_event(serial) {
      @at(serial) is some(rough) and @newest.get(rough.id) == serial
    }
  }

// If its id was reused, `previous` is the serial that was that window's newest before this one.
// They're a chain, and not a list as late ones are, since each has a place of its own: other
// windows come between them, and the earliest may become late without the rest.
data Waiting { rough: Rough, previous: Int? }

// The rough version with this serial, if it's still live.
pub spec fn Live.at(self, serial: Int) -> Rough? { @line.items.get(serial)?.rough }

pub spec fn Live.earliest_serial(self) -> Int? {
  claim if result is some(earliest) { @at(earliest) is not none }
  claim every serial: Int {
    @at(serial) is none or (result is some(earliest) and earliest <= serial)
  }

  @line.items.first()?.key
}

// Whether a window is in line with the events.
pub spec fn Live.has_event(self, id: WindowId) -> Bool {
  @newest.get(id) is some(serial) and @line.has_event(serial)
}

// They differ at most in which windows are events.
pub spec fn Live.has_same_versions(self, other: Live) -> Bool {
  identical(@line.items, other.line.items)
    and identical(@newest, other.newest)
    and @last_serial == other.last_serial
}

// The message has the next bytes of the first in line. That stays until its last byte has gone, and
// the others are left alone.
pub spec fn sends_first(before: Live, after: Live, message: Message) -> Bool {
  before.first_serial() is some(first)
    and before.at(first) is some(rough)
    and rough.goes_on_in(message)
    and message.body is :piece(from, piece)
    and after.at(first)
      == (if from + piece.size < rough.bytes.size {
        some(Rough { ..rough, sent: from + piece.size })
      } else {
        none
      })
    and every serial: Int { serial == first or after.at(serial) == before.at(serial) }
}

// No window has joined the line, and those that stay are events if they were before.
pub spec fn keeps_events(before: Live, after: Live) -> Bool {
  every id: WindowId {
    if after.has(id) {
      before.has(id) and after.has_event(id) == before.has_event(id)
    }
  }
}

pub fn Live.new() -> Live { Live {} }

pub fn Live.size(self) -> Size {
  claim (result == 0) == (@first_serial() is none)
  claim every id: WindowId { result > 0 or not @has(id) }

  @line.items.size
}

pub fn Live.has(self, id: WindowId) -> Bool { @newest.has(id) }

pub fn Live.add(edit self, take rough: Rough, marking: Marking?) {
  claim @last_serial == old @last_serial + 1 and @size() == (old self).size() + 1
  claim (old self).size() == 0 or @earliest_serial() == (old self).earliest_serial()
  claim every serial: Int {
    @at(serial) == if serial == @last_serial { some(old rough) } else { (old self).at(serial) }
  }

  claim every id: WindowId {
    @has(id) == (id == old rough.id or (old self).has(id))
      and @has_event(id)
        == if id == old rough.id { marking == :event } else { (old self).has_event(id) }
  }

  @last_serial += 1
  previous = @newest.put(rough.id, @last_serial)
  @line.add(@last_serial, Waiting { rough, previous }, marking)
  if previous is some(serial) { @line.mark(serial, none) }
}

// Moves a window to its place in line, once its marking in the store has changed.
pub fn Live.mark(edit self, id: WindowId, marking: Marking?) {
  claim @has_same_versions(old self)
  claim @has_event(id) == (@has(id) and marking == :event)
  claim every other: WindowId {
    other == id or @has_event(other) == (old self).has_event(other)
  }

  if @newest.get(id) is some(serial) { @line.mark(serial, marking) }
}

// The serial of the rough version whose turn it is.
pub fn Live.first_serial(self) -> Int? {
  claim if result is some(first) { @at(first) is some(rough) and @newest.get(rough.id) == first }

  // Events go first, and within each kind, the last that was recorded.
  claim every serial: Int {
    if @at(serial) is some(other) {
      result is some(first)
        and @at(first) is some(rough)
        and (@has_event(rough.id), first) >= (@has_event(other.id), serial)
    }
  }

  @line.first_place()
}

pub spec fn Live.first(self) -> Rough? { @at(try @first_serial()) }

// Takes a piece of the first in line. Returns none if there's none, or too little room.
pub fn Live.next_piece(edit self, room: Size) -> Message? {
  claim keeps_events(old self, self)
  claim if result is some(message) {
    sends_first(old self, self, message) and message.fits(room)
  } else {
    identical(self, old self) and (@size() == 0 or room < packet.min_room)
  }

  first = try @first_serial()
  edit entry = @line.get(first) else never
  next = try entry.rough.next_piece(room)
  if not next.is_last { return next.message }

  (done, marking) = @line.remove(first) else never
  if done.previous is some(previous) and @line.items.has(previous) {
    @newest[done.rough.id] = previous
    @line.mark(previous, marking)
  } else {
    @newest.swap_remove(done.rough.id)
  }

  next.message
}

// Takes out the rough version that was recorded earliest, whatever its marking.
pub fn Live.pop_earliest(edit self) -> Rough? {
  claim (result is none) == ((old self).size() == 0)
  claim @last_serial == old @last_serial and keeps_events(old self, self)
  claim if (old self).earliest_serial() is some(earliest) { result == (old self).at(earliest) }
  claim every serial: Int {
    @at(serial) == if serial == (old self).earliest_serial() { none } else { (old self).at(serial) }
  }

  proof @line.items.size_counts_entries()
  serial = (try @line.items.first()).key
  rough = (@line.remove(serial) else never).0.rough
  if @newest.get(rough.id) == serial { @newest.swap_remove(rough.id) }
  rough
}
