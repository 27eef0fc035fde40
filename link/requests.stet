// The requests that a station has yet to answer, first come, first served.
import ../window_id { WindowId }
import ./packet { Span }

pub type Requests { line: Deque<WindowId>, wanted: Map<WindowId, List<Span>> }
  // Each window that's been asked for has one place in line.
  claim every id: WindowId { @line.items().count_of(id) == Int(@wanted.has(id)) }
  claim every _, spans in @wanted { packet.are_in_order(spans) }

  // A window only has a place while it's owed something.
  claim every _, spans in @wanted { not spans.is_empty() }

// Whether the byte at this offset of a window has been asked for, and is still to be sent.
pub spec fn Requests.wants(self, id: WindowId, at: Int) -> Bool {
  @wanted.get(id) is some(spans) and packet.covers(spans, at)
}

pub fn Requests.size(self) -> Size { @line.size }

// Whether a request for this window is waiting.
pub fn Requests.has(self, id: WindowId) -> Bool { @wanted.has(id) }

pub fn Requests.new() -> Requests { Requests { line: Deque(), wanted: Map() } }

// A second request for a window keeps the first one's place and replaces its spans, since it's the
// post's later word on what's missing. So a repeat doesn't cost the link twice.
pub fn Requests.put(edit self, id: WindowId, take spans: List<Span>) {
  proved require packet.are_in_order(spans)
  claim every at: Int { @wants(id, at) == packet.covers(old spans, at) }
  claim keeps_others(old self, self, id)
  claim if not (old spans).is_empty() {
    @line.items() == old @line.items() + if (old @wanted).has(id) { [] } else { [id] }
  }

  // A window joins the back of the line when it's first owed something, and leaves once it isn't.
  if spans.is_empty() { @cancel(id) } else if @wanted.put(id, spans) is none { @line.push_back(id) }
}

// The window whose turn it is, and the next span that's wanted of it.
pub fn Requests.first(self) -> (WindowId, Span)? {
  claim (result is none) == (@size() == 0)
  claim every id: WindowId {
    every at: Int {
      if result is none { not @wants(id, at) }
    }
  }

  // No byte before that span is wanted.
  claim if result is some((id, span)) {
    every at: Int {
      if at < span.to { @wants(id, at) == (span.from <= at) }
    }
  }

  id = try @line.first()
  (id, @wanted[id][0])
}

pub fn Requests.drop_first(edit self) {
  claim @size() == max((old self).size() - 1, 0)
  claim if (old self).first() is some((id, _)) {
    keeps_others(old self, self, id) and every at: Int { not @wants(id, at) }
  }

  if @line.pop_front() is some(id) { @wanted.swap_remove(id) }
}

pub fn Requests.cancel(edit self, id: WindowId) {
  claim every at: Int { not @wants(id, at) }
  claim keeps_others(old self, self, id)

  // It's usually the first in line, which needs no search.
  if @line.first() == id {
    @drop_first()
  } else if @wanted.swap_remove(id) is not none {
    @line.retain(waiting => waiting != id)
  }
}

// Takes some bytes that have been sent out of what's wanted.
pub fn Requests.cross_off(edit self, id: WindowId, sent: Span) {
  claim every at: Int {
    @wants(id, at) == ((old self).wants(id, at) and not (sent.from <= at < sent.to))
  }

  claim keeps_others(old self, self, id)

  spans = @wanted.get(id) else return
  var left = List<Span>()
  for i, span in spans {
    invariant packet.are_in_order(left)
      and every kept in left { i > 0 and kept.to <= spans[i - 1].to }
    invariant every at: Int {
      packet.covers(left, at) == (packet.covers(spans[..i], at) and not (sent.from <= at < sent.to))
    }

    if span.from < sent.from {
      left.push(Span { from: span.from, to: min(span.to, sent.from) })
    }

    if span.to > sent.to {
      left.push(Span { from: max(span.from, sent.to), to: span.to })
    }
  }

  @put(id, left)
}

// What's wanted of every other window is as it was.
pub spec fn keeps_others(before: Requests, after: Requests, id: WindowId) -> Bool {
  every other: WindowId {
    other == id or every at: Int { after.wants(other, at) == before.wants(other, at) }
  }
}
