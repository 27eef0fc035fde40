// The rough versions that are late, in the order that a station sends them.
import sorted { SortedMap }
import ../marking { Marking }
import ../window_id { WindowId }
import ./packet { Offset }
import ./rough { Rough, after_detail, after_sending }

// A list has the same limit.
type Count = Int where 0 <= it <= 1 << 48

pub type Late {
  windows: Map<WindowId, Waiting> = Map(),
  line: SortedMap<Rank, WindowId> = SortedMap.new(),
  repeats: Count = 0,  // This counts the rough versions beyond each window's first.
}
  claim @windows.size + @repeats == @windows.values().sum(waiting => waiting.versions.size)
  claim every id, waiting in @windows {
    not waiting.versions.is_empty() and every rough in waiting.versions { rough.id == id }
  }

  // Each window has one rank, and each rank has its window.
  claim @line.is_valid()
  claim every id, waiting in @windows { @line.has(rank(id, waiting.is_event)) }
  claim every entry in @line.entries() {
    @windows.get(entry.value) is some(waiting) and entry.key == rank(entry.value, waiting.is_event)
  }

// A window's late rough versions, of which the last goes first.
pub spec fn Late.versions(self, id: WindowId) -> [Rough] {
  if @windows.get(id) is some(waiting) { waiting.versions } else { [] }
}

// Whether a window is in line with the events.
pub spec fn Late.has_event(self, id: WindowId) -> Bool { @windows.get(id)?.is_event == true }

// Every other window is as it was.
pub spec fn keeps_others(before: Late, after: Late, id: WindowId) -> Bool {
  every other: WindowId {
    other == id or identical(after.windows.get(other), before.windows.get(other))
  }
}

// A window only has several rough versions if its id was reused. The last of them goes first.
data Waiting { is_event: Bool, versions: List<Rough> }

// The highest goes first.
data Rank { is_event: Bool, minute: u32, negated_sensor: Int }

Rank is Ordered

fn rank(id: WindowId, is_event: Bool) -> Rank {
  Rank { is_event, minute: id.minute, negated_sensor: -Int(id.sensor) }
}

pub fn Late.new() -> Late { Late {} }

pub fn Late.size(self) -> Size { @windows.size + @repeats }

pub fn Late.has(self, id: WindowId) -> Bool { @windows.has(id) }

// The marking is its window's in the store, which is none if that isn't held.
pub fn Late.add(edit self, take rough: Rough, marking: Marking?) {
  claim @versions(old rough.id) == (old self).versions(old rough.id) + [old rough]
  claim @has_event(old rough.id)
    == if (old self).has(old rough.id) {
      (old self).has_event(old rough.id)
    } else {
      marking == :event
    }

  claim keeps_others(old self, self, old rough.id) and @size() == (old self).size() + 1

  (id, is_event) = (rough.id, marking == :event)
  if edit @windows.get(id) is some(waiting) {
    waiting.versions.push(rough)
    @repeats = Count.of(@repeats + 1) else panic("no memory holds 2^48 rough versions")
  } else {
    @windows[id] = Waiting { is_event, versions: [rough] }
    _ = @line.put(rank(id, is_event), id)
  }
}

// Moves a window to its place in line, once its marking in the store has changed.
pub fn Late.mark(edit self, id: WindowId, marking: Marking?) {
  claim @has_event(id) == (@has(id) and marking == :event)
  claim @versions(id) == (old self).versions(id)
  claim keeps_others(old self, self, id)

  edit waiting = @windows.get(id) else return
  _ = @line.remove(rank(id, waiting.is_event))
  waiting.is_event = marking == :event
  _ = @line.put(rank(id, waiting.is_event), id)
}

pub fn Late.first(self) -> read Rough? {
  claim if result is some(first) { @versions(first.id).last() == first }

  // Events go first, then the highest minute, and then the lowest sensor.
  claim every id: WindowId {
    if @has(id) {
      result is some(first)
        and (@has_event(first.id), first.id.minute, id.sensor)
          >= (@has_event(id), id.minute, first.id.sensor)
    }
  }

  @windows[(try @line.last()).value].versions.last()
}

// The next of one window's rough versions, wherever it is in line.
pub fn Late.first_of(self, id: WindowId) -> read Rough? {
  claim (result is not none) == @has(id)
  claim if result is some(first) { first.id == id and @versions(id).last() == first }

  (try @windows.get(id)).versions.last()
}

// Notes that a window's next rough version has been sent up to this offset.
pub fn Late.advance(edit self, id: WindowId, to: Offset) {
  proved require @has(id)
  claim @versions(id) == after_sending((old self).versions(id), to)
  claim @has_event(id) == (@has(id) and (old self).has_event(id))
  claim keeps_others(old self, self, id)

  edit waiting = @windows[id]
  edit rough = waiting.versions[waiting.versions.size - 1]
  if to < rough.bytes.size {
    rough.sent = to
    return
  }

  waiting.versions.pop()
  if not waiting.versions.is_empty() { @repeats -= 1 }
  drop_if_done(edit @windows, edit @line, id)
}

// Has a window's rough versions skip what a piece of its detail has just carried.
pub fn Late.cross_off(edit self, id: WindowId, from: Offset, piece: [u8]) {
  claim @versions(id) == after_detail((old self).versions(id), from, piece)
  claim @has_event(id) == (@has(id) and (old self).has_event(id))
  claim keeps_others(old self, self, id)

  @retain(id, rough => rough.sent_after(from, piece) < rough.bytes.size)
  edit waiting = @windows.get(id) else return
  spec kept = waiting.versions
  for i, edit rough in waiting.versions {
    invariant every j in 0..kept.size {
      waiting.versions[j]
        == if j < i { Rough { ..kept[j], sent: kept[j].sent_after(from, piece) } } else { kept[j] }
    }

    rough.sent = rough.sent_after(from, piece)
  }
}

// Any other recording that had this id stays, since the post may never have seen it.
pub fn Late.cancel(edit self, id: WindowId, checksum: u32) {
  claim @versions(id) == (old self).versions(id).filter(rough => rough.checksum != checksum)
  claim keeps_others(old self, self, id)

  @retain(id, rough => rough.checksum != checksum)
}

fn Late.retain(edit self, id: WindowId, is_kept: pure fn(Rough) -> Bool) {
  edit waiting = @windows.get(id) else return
  count = waiting.versions.size
  prove every rough in waiting.versions { rough.id == id }
  waiting.versions.retain(rough => is_kept(rough))
  prove every rough in waiting.versions { rough.id == id }
  @repeats -= count - max(waiting.versions.size, 1)
  drop_if_done(edit @windows, edit @line, id)
}

fn drop_if_done(
  edit windows: Map<WindowId, Waiting>,
  edit line: SortedMap<Rank, WindowId>,
  id: WindowId,
) {
  if windows.get(id) is some(waiting) and waiting.versions.is_empty() {
    _ = line.remove(rank(id, waiting.is_event))
    windows.swap_remove(id)
  }
}
