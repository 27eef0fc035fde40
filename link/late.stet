// The rough versions that are late, in the order that a station sends them.
import ../marking { Marking }
import ../window_id { WindowId }
import ./line { Line }
import ./packet { Message, Offset }
import ./rough { Rough, after_detail, after_sending }

// A list has the same limit.
type Count = Int where 0 <= it <= 1 << 48

// A window only has several rough versions if its id was reused. They're a list, and not a chain as
// live ones are, since they share one place, and a release or a piece of detail may end any of
// them.
//
// `repeats` counts those beyond each window's first, which only a recording adds. A plain total
// would grow in a catch-up too, and no packet may lead to a sum that could overflow.
pub type Late {
  line: Line<WindowId> = Line.new(),
  windows: Map<WindowId, List<Rough>> = Map(),
  repeats: Count = 0,
}
  claim @windows.size + @repeats == @windows.values().sum(versions => versions.size)
  claim every id, versions in @windows {
    not versions.is_empty() and every rough in versions { rough.id == id }
  }

  // Each window has one place, and each place has its window.
  claim every id, _ in @windows { @line.items.has(place_of(id)) }
  claim every entry in @line.items.entries() {
    @windows.has(entry.value) and entry.key == place_of(entry.value)
  }

// Places go up with the minute, and then down with the sensor. They take up all of an Int's range.
fn place_of(id: WindowId) -> Int {
  (Int(id.minute) - (1 << 31)) * (1 << 32) + (u32.max_value() - id.sensor)
}

// A window's late rough versions, of which the last goes first.
pub spec fn Late.versions(self, id: WindowId) -> [Rough] {
  if @windows.get(id) is some(versions) { versions } else { [] }
}

// Whether a window is in line with the events.
pub spec fn Late.has_event(self, id: WindowId) -> Bool { @line.has_event(place_of(id)) }

// Every other window is as it was.
pub spec fn keeps_others(before: Late, after: Late, id: WindowId) -> Bool {
  every other: WindowId {
    other == id
      or (identical(after.windows.get(other), before.windows.get(other))
        and after.has_event(other) == before.has_event(other))
  }
}

// The message has the next bytes of its window's last rough version, which stays until its last
// byte has gone.
pub spec fn sends_next(before: Late, after: Late, message: Message) -> Bool {
  before.versions(message.id).last() is some(rough)
    and rough.goes_on_in(message)
    and message.body is :piece(from, piece)
    and after.versions(rough.id) == after_sending(before.versions(rough.id), from + piece.size)
    and keeps_others(before, after, rough.id)
}

pub fn Late.new() -> Late { Late {} }

pub fn Late.size(self) -> Size { @windows.size + @repeats }

pub fn Late.has(self, id: WindowId) -> Bool { @windows.has(id) }

pub fn Late.add(edit self, take rough: Rough, marking: Marking?) {
  claim @versions(old rough.id) == (old self).versions(old rough.id) + [old rough]
  claim @has_event(old rough.id) == (marking == :event)
  claim keeps_others(old self, self, old rough.id) and @size() == (old self).size() + 1

  id = rough.id
  edit versions = @windows.get(id) else return @add_window(rough, marking)
  versions.push(rough)
  @repeats = Count.of(@repeats + 1) else panic("no memory holds 2^48 rough versions")
  @line.mark(place_of(id), marking)
}

// This is `add` for a window that has none waiting, so it can't overflow `repeats`.
pub fn Late.add_window(edit self, take rough: Rough, marking: Marking?) {
  proved require not @has(rough.id)
  claim @versions(old rough.id) == [old rough] and @has_event(old rough.id) == (marking == :event)
  claim keeps_others(old self, self, old rough.id) and @size() == (old self).size() + 1

  id = rough.id
  @windows[id] = [rough]
  @line.add(place_of(id), id, marking)
}

// Moves a window to its place in line, once its marking in the store has changed.
pub fn Late.mark(edit self, id: WindowId, marking: Marking?) {
  claim @has_event(id) == (@has(id) and marking == :event)
  claim @versions(id) == (old self).versions(id)
  claim keeps_others(old self, self, id)

  if @has(id) { @line.mark(place_of(id), marking) }
}

// The window whose turn it is.
pub fn Late.first(self) -> WindowId? {
  claim if result is some(first) { @has(first) }

  // Events go first, then the highest minute, and then the lowest sensor.
  claim every id: WindowId {
    if @has(id) {
      result is some(first)
        and (@has_event(first), first.minute, id.sensor)
          >= (@has_event(id), id.minute, first.sensor)
    }
  }

  @line.first()
}

// The window whose turn it is, if that's an event.
pub fn Late.first_event(self) -> WindowId? {
  claim if result is some(first) { @first() == first and @has_event(first) }
  claim every id: WindowId { result is not none or not @has_event(id) }

  if @line.has_events() { @first() } else { none }
}

// Takes a piece of a window's next rough version, wherever it is in line. Returns none if there's
// too little room.
pub fn Late.next_piece(edit self, id: WindowId, room: Size) -> Message? {
  proved require @has(id)
  claim @has_event(id) == (@has(id) and (old self).has_event(id))
  claim if result is some(message) {
    message.id == id and sends_next(old self, self, message) and message.fits(room)
  } else {
    identical(self, old self) and room < packet.min_room
  }

  edit versions = @windows[id]
  edit rough = versions[versions.size - 1]
  next = try rough.next_piece(room)
  if not next.is_last { return next.message }

  versions.pop()
  if versions.is_empty() { drop(edit @windows, edit @line, id) } else { @repeats -= 1 }
  next.message
}

// Has a window's rough versions skip what a piece of its detail has just carried.
pub fn Late.cross_off(edit self, id: WindowId, from: Offset, piece: [u8]) {
  claim @versions(id) == after_detail((old self).versions(id), from, piece)
  claim @has_event(id) == (@has(id) and (old self).has_event(id))
  claim keeps_others(old self, self, id)

  @retain(id, rough => rough.sent_after(from, piece) < rough.bytes.size)
  edit versions = @windows.get(id) else return
  spec kept = versions
  for i, edit rough in versions {
    invariant every j in 0..kept.size {
      versions[j]
        == if j < i { Rough { ..kept[j], sent: kept[j].sent_after(from, piece) } } else { kept[j] }
    }

    rough.sent = rough.sent_after(from, piece)
  }
}

// Any other recording that had this id stays, since the post may never have seen it.
pub fn Late.cancel(edit self, id: WindowId, checksum: u32) {
  claim @versions(id) == (old self).versions(id).filter(rough => rough.checksum != checksum)
  claim keeps_others(old self, self, id)

  @retain(id, rough => rough.checksum != checksum)
}

fn Late.retain(edit self, id: WindowId, is_kept: pure fn(Rough) -> Bool) {
  edit versions = @windows.get(id) else return
  count = versions.size
  prove every rough in versions { rough.id == id }
  versions.retain(rough => is_kept(rough))
  prove every rough in versions { rough.id == id }
  @repeats -= count - max(versions.size, 1)
  if versions.is_empty() { drop(edit @windows, edit @line, id) }
}

fn drop(edit windows: Map<WindowId, List<Rough>>, edit places: Line<WindowId>, id: WindowId) {
  _ = places.remove(place_of(id))
  windows.swap_remove(id)
}
