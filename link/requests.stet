// The requests that a station has yet to answer.
import ../marking { Marking }
import ../window_id { WindowId }
import ./packet { Offset, Span }
import ./turns { Turns }

pub type Requests { pub readonly line: Turns, wanted: Map<WindowId, List<Span>> }
  // Each window that's been asked for has a place in line.
  claim every id: WindowId { @line.has(id) == @wanted.has(id) }
  claim every _, spans in @wanted { packet.are_in_order(spans) }

  // A window only has a place while it's owed something.
  claim every _, spans in @wanted { not spans.is_empty() }

// Whether the byte at this offset of a window has been asked for, and is still to be sent.
pub spec fn Requests.wants(self, id: WindowId, at: Int) -> Bool {
  @wanted.get(id) is some(spans) and packet.covers(spans, at)
}

// They differ at most in which windows are events.
pub spec fn Requests.has_same_requests(self, other: Requests) -> Bool {
  identical(@wanted, other.wanted) and turns.keeps_order(other.line, @line)
}

pub fn Requests.size(self) -> Size { @wanted.size }

// Whether a request for this window is waiting.
pub fn Requests.has(self, id: WindowId) -> Bool { @wanted.has(id) }

pub fn Requests.new() -> Requests { Requests { line: Turns.new(), wanted: Map() } }

// A second request for a window keeps the first one's place and replaces its spans, since it's the
// post's later word on what's missing. With no spans, it ends the request. The marking is its
// window's in the store, which is none if that isn't held.
pub fn Requests.put(edit self, id: WindowId, take spans: List<Span>, marking: Marking?) {
  proved require packet.are_in_order(spans)
  claim every at: Int { @wants(id, at) == packet.covers(old spans, at) }
  claim keeps_others(old self, self, id)
  claim @size() == (old self).size() + Int(@has(id)) - Int((old self).has(id))
  claim @has(id) == not (old spans).is_empty()
  claim if (old self).has(id) {
    keeps_events(old self, self)
  } else if @has(id) {
    @line.has_event(id) == (marking == :event)
      and every other: WindowId { not (old self).has(other) or @line.came_before(other, id) }
  }

  // A window joins the back of the line when it's first owed something, and leaves once it isn't.
  if spans.is_empty() {
    @wanted.swap_remove(id)
    @line.leave(id)
  } else if @wanted.put(id, spans) is none {
    @line.join(id, marking)
  }
}

pub fn Requests.mark(edit self, id: WindowId, marking: Marking?) {
  claim @has_same_requests(old self) and turns.keeps_others(old @line, @line, id)
  claim @line.has_event(id) == (@has(id) and marking == :event)

  @line.mark(id, marking)
}

// The window whose turn it is, and the next span that's wanted of it.
pub fn Requests.first(self) -> (WindowId, Span)? {
  claim (result is none) == (@size() == 0)
  claim if result is some((id, _)) { @line.first() == id }
  claim every id: WindowId {
    every at: Int {
      if result is none { not @wants(id, at) }
    }
  }

  // No byte before that span is wanted.
  claim if result is some((id, span)) {
    every at: Int {
      if at < span.to { @wants(id, at) == (span.from <= at) }
    }
  }

  id = try @line.first()
  (id, @wanted[id][0])
}

// What's still wanted of a window once some bytes have been sent, if its stream stops at `end`.
pub fn Requests.left_after(self, id: WindowId, sent: Span, end: Offset) -> List<Span> {
  claim packet.are_in_order(result)
  claim every at: Int {
    packet.covers(result, at) == (@wants(id, at) and at < end and not (sent.from <= at < sent.to))
  }

  spans = @wanted.get(id) else return []
  var left = List<Span>()
  for i, span in spans {
    invariant packet.are_in_order(left)
      and every kept in left { i > 0 and kept.to <= spans[i - 1].to }
    invariant every at: Int {
      packet.covers(left, at)
        == (packet.covers(spans[..i], at) and at < end and not (sent.from <= at < sent.to))
    }

    (from, to) = (span.from, min(span.to, end))
    if from < min(to, sent.from) { left.push(Span { from, to: min(to, sent.from) }) }
    if max(from, sent.to) < to { left.push(Span { from: max(from, sent.to), to }) }
  }

  left
}

// Every other window's request is as it was, and none has overtaken another.
pub spec fn keeps_others(before: Requests, after: Requests, id: WindowId) -> Bool {
  turns.keeps_others(before.line, after.line, id)
    and turns.keeps_order(before.line, after.line)
    and every other: WindowId {
      other == id or identical(after.wanted.get(other), before.wanted.get(other))
    }
}

// No window has joined the line, and those that stay are events if they were before.
pub spec fn keeps_events(before: Requests, after: Requests) -> Bool {
  every id: WindowId {
    if after.has(id) {
      before.has(id) and after.line.has_event(id) == before.line.has_event(id)
    }
  }
}
