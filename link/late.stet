// The rough versions that are late, in the order that a station sends them.
import sorted { SortedMap }
import ../store/store { Marking }
import ../window_id { WindowId }
import ./packet { Offset }
import ./rough { Rough }

pub type Late {
  windows: Map<WindowId, Waiting> = Map(),
  line: SortedMap<Rank, WindowId> = SortedMap.new(),
  pub readonly size: Size = 0,
}

// A window only has several rough versions if its id was reused. The last of them goes first.
data Waiting { is_event: Bool, versions: List<Rough> }

// The highest goes first.
data Rank { is_event: Bool, minute: u32, negated_sensor: Int }

Rank is Ordered

fn rank(id: WindowId, is_event: Bool) -> Rank {
  Rank { is_event, minute: id.minute, negated_sensor: -Int(id.sensor) }
}

pub fn Late.new() -> Late { Late {} }

pub fn Late.has(self, id: WindowId) -> Bool { @windows.has(id) }

// The marking is its window's in the store, which is none if that isn't held.
pub fn Late.add(edit self, take rough: Rough, marking: Marking?) {
  (id, is_event) = (rough.id, marking == :event)
  if edit @windows.get(id) is some(waiting) {
    waiting.versions.push(rough)
  } else {
    @windows[id] = Waiting { is_event, versions: [rough] }
    _ = @line.put(rank(id, is_event), id)
  }

  @size += 1
}

// Moves a window to its place in line, once its marking in the store has changed.
pub fn Late.mark(edit self, id: WindowId, marking: Marking?) {
  edit waiting = @windows.get(id) else return
  _ = @line.remove(rank(id, waiting.is_event))
  waiting.is_event = marking == :event
  _ = @line.put(rank(id, waiting.is_event), id)
}

pub fn Late.first(self) -> read Rough? { @windows[(try @line.last()).value].versions.last() }

// Notes that a window's next rough version has been sent up to this offset.
pub fn Late.advance(edit self, id: WindowId, to: Offset) {
  edit waiting = @windows[id]
  edit rough = waiting.versions[waiting.versions.size - 1]
  if to < rough.bytes.size {
    rough.sent = to
    return
  }

  waiting.versions.pop()
  @size -= 1
  drop_if_done(edit @windows, edit @line, id)
}

// Has a window's rough versions skip what a piece of its detail has just carried.
pub fn Late.cross_off(edit self, id: WindowId, from: Offset, piece: [u8]) {
  @retain(id, rough => rough.sent_after(from, piece) < rough.bytes.size)
  edit waiting = @windows.get(id) else return
  for edit rough in waiting.versions { rough.sent = rough.sent_after(from, piece) }
}

// Any other recording that had this id stays, since the post may never have seen it.
pub fn Late.cancel(edit self, id: WindowId, checksum: u32) {
  @retain(id, rough => rough.checksum != checksum)
}

fn Late.retain(edit self, id: WindowId, is_kept: pure fn(Rough) -> Bool) {
  edit waiting = @windows.get(id) else return
  count = waiting.versions.size
  waiting.versions.retain(rough => is_kept(rough))
  @size -= count - waiting.versions.size
  drop_if_done(edit @windows, edit @line, id)
}

fn drop_if_done(
  edit windows: Map<WindowId, Waiting>,
  edit line: SortedMap<Rank, WindowId>,
  id: WindowId,
) {
  if windows.get(id) is some(waiting) and waiting.versions.is_empty() {
    _ = line.remove(rank(id, waiting.is_event))
    windows.swap_remove(id)
  }
}
