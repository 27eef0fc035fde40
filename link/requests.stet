// The requests that a station has yet to answer, in the order that it serves them.
import ../marking { Marking }
import ../window_id { WindowId }
import ./line { Line }
import ./packet { Offset, Span }

// Each request joins the line below the lowest place that's taken.
pub type Requests { line: Line<WindowId> = Line.new(), waiting: Map<WindowId, Request> = Map() }
  // Each request has one place, and each place has its request.
  claim every id, request in @waiting { @line.items.get(request.place) == id }
  claim every entry in @line.items.entries() { @waiting.get(entry.value)?.place == entry.key }

  // A window only has a place while it's owed something.
  claim every _, request in @waiting {
    not request.spans.is_empty() and packet.are_in_order(request.spans)
  }

data Request { place: Int, spans: List<Span> }

// Whether the byte at this offset of a window has been asked for, and is still to be sent.
pub spec fn Requests.wants(self, id: WindowId, at: Int) -> Bool {
  @waiting.get(id) is some(request) and packet.covers(request.spans, at)
}

// Whether a window is in line with the events.
pub spec fn Requests.has_event(self, id: WindowId) -> Bool {
  @waiting.get(id) is some(request) and @line.has_event(request.place)
}

// Whether both are in line, and `a` joined it first.
pub spec fn Requests.came_before(self, a: WindowId, b: WindowId) -> Bool {
  @waiting.get(a) is some(first) and @waiting.get(b) is some(second) and first.place > second.place
}

// They differ at most in which windows are events.
pub spec fn Requests.has_same_requests(self, other: Requests) -> Bool {
  identical(@waiting, other.waiting)
}

// The windows that stay in line are in the order that they were.
pub spec fn keeps_order(before: Requests, after: Requests) -> Bool {
  every a: WindowId {
    every b: WindowId {
      if before.came_before(a, b) and after.has(a) and after.has(b) { after.came_before(a, b) }
    }
  }
}

// Every other window's request is as it was, and none has overtaken another.
pub spec fn keeps_others(before: Requests, after: Requests, id: WindowId) -> Bool {
  keeps_order(before, after)
    and every other: WindowId { other == id or is_same_request(before, after, other) }
}

spec fn is_same_request(before: Requests, after: Requests, id: WindowId) -> Bool {
  after.has(id) == before.has(id)
    and after.has_event(id) == before.has_event(id)
    and after.waiting.get(id)?.spans == before.waiting.get(id)?.spans
}

// No window has joined the line, and those that stay are events if they were before.
pub spec fn keeps_events(before: Requests, after: Requests) -> Bool {
  every id: WindowId {
    if after.has(id) {
      before.has(id) and after.has_event(id) == before.has_event(id)
    }
  }
}

pub fn Requests.new() -> Requests { Requests {} }

pub fn Requests.size(self) -> Size { @waiting.size }

// Whether a request for this window is waiting.
pub fn Requests.has(self, id: WindowId) -> Bool { @waiting.has(id) }

// A second request for a window keeps the first one's place and replaces its spans, since it's the
// post's later word on what's missing. With no spans, it ends the request.
pub fn Requests.put(edit self, id: WindowId, take spans: List<Span>, marking: Marking?) {
  proved require packet.are_in_order(spans)
  claim every at: Int { @wants(id, at) == packet.covers(old spans, at) }
  claim @has(id) == not (old spans).is_empty() and keeps_others(old self, self, id)
  claim @has(id) or @size() == (old self).size() - Int((old self).has(id))
  claim if (old self).has(id) {
    keeps_events(old self, self)
  } else if @has(id) {
    @has_event(id) == (marking == :event)
      and every other: WindowId { not (old self).has(other) or @came_before(other, id) }
  }

  if spans.is_empty() {
    if @waiting.swap_remove(id) is some(ended) { _ = @line.remove(ended.place) }
  } else if edit @waiting.get(id) is some(request) {
    request.spans = spans
  } else {
    place = @next_place()
    @insert(id, Request { place, spans }, marking)
  }
}

// Moves a window to its place in line, once its marking in the store has changed.
pub fn Requests.mark(edit self, id: WindowId, marking: Marking?) {
  claim @has_same_requests(old self) and @has_event(id) == (@has(id) and marking == :event)
  claim every other: WindowId {
    other == id or @has_event(other) == (old self).has_event(other)
  }

  if @waiting.get(id) is some(request) { @line.mark(request.place, marking) }
}

// The window whose turn it is, and the next span that's wanted of it.
pub fn Requests.first(self) -> (WindowId, Span)? {
  claim (result is none) == (@size() == 0)

  // Events go first, and each kind in the order that they came.
  claim every id: WindowId {
    if @has(id) {
      result is some((first, _))
        and (first == id
          or if @has_event(first) == @has_event(id) {
            @came_before(first, id)
          } else {
            @has_event(first)
          })
    }
  }

  // No byte before that span is wanted.
  claim if result is some((id, span)) {
    @has(id) and every at: Int {
      if at < span.to { @wants(id, at) == (span.from <= at) }
    }
  }

  id = try @line.first()
  (id, @waiting[id].spans[0])
}

// What's still wanted of a window once some bytes have been sent, if its stream stops at `end`.
pub fn Requests.left_after(self, id: WindowId, sent: Span, end: Offset) -> List<Span> {
  claim packet.are_in_order(result)
  claim every at: Int {
    packet.covers(result, at) == (@wants(id, at) and at < end and not (sent.from <= at < sent.to))
  }

  spans = (@waiting.get(id) else return []).spans
  var left = List<Span>()
  for i, span in spans {
    invariant packet.are_in_order(left)
      and every kept in left { i > 0 and kept.to <= spans[i - 1].to }
    invariant every at: Int {
      packet.covers(left, at)
        == (packet.covers(spans[..i], at) and at < end and not (sent.from <= at < sent.to))
    }

    (from, to) = (span.from, min(span.to, end))
    if from < min(to, sent.from) { left.push(Span { from, to: min(to, sent.from) }) }
    if max(from, sent.to) < to { left.push(Span { from: max(from, sent.to), to }) }
  }

  left
}

fn Requests.insert(edit self, id: WindowId, take request: Request, marking: Marking?) {
  proved require not @has(id) and every _, other in @waiting { other.place != request.place }
  proved require not request.spans.is_empty() and packet.are_in_order(request.spans)
  claim @waiting.get(id) == old request and @has_event(id) == (marking == :event)
  claim every other: WindowId {
    other == id
      or (@waiting.get(other) == (old @waiting).get(other)
        and @has_event(other) == (old self).has_event(other))
  }

  @line.add(request.place, id, marking)
  @waiting[id] = request
}

// A place at the back of the line.
fn Requests.next_place(edit self) -> Int {
  claim every _, request in @waiting { result < request.place }
  claim keeps_order(old self, self) and every id: WindowId { is_same_request(old self, self, id) }

  lowest = @line.items.first()?.key else 0
  if lowest > Int.min_value() { return lowest - 1 }
  @renumber()
  -1
}

// Numbers the places from 0 again, so that no run of packets can overflow them.
fn Requests.renumber(edit self) {
  claim every _, request in @waiting { request.place >= 0 }
  claim keeps_order(old self, self) and every id: WindowId { is_same_request(old self, self, id) }

  ids = @line.items.values()
  spec entries = @line.items.entries()
  prove every id, _ in @waiting { ids.has(id) }
  prove every j in 0..ids.size { @waiting.get(ids[j])?.place == entries[j].key }
  prove every j in 0..ids.size {
    every k in 0..j { entries[k].key < entries[j].key and ids[k] != ids[j] }
  }

  var renumbered = Requests.new()
  for i, id in ids {
    invariant every j in 0..i { renumbered.waiting.get(ids[j])?.place == j }
    invariant every other, moved in renumbered.waiting {
      0 <= moved.place < i
        and ids[moved.place] == other
        and is_same_request(self, renumbered, other)
    }

    request = @waiting[id]
    marking: Marking = if @line.has_event(request.place) { :event } else { :unmarked }
    renumbered.insert(id, Request { ..request, place: i }, marking)
  }

  self = renumbered
}
