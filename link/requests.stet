// The requests that a station has yet to answer, first come, first served.
import ../window_id { WindowId }
import ./packet { Span }

pub type Requests { line: Deque<WindowId>, wanted: Map<WindowId, Wanted> }
  // Each window that's been asked for has one place in line.
  claim every id: WindowId { @line.items().count_of(id) == Int(@wanted.has(id)) }
  claim every _, wanted in @wanted { packet.are_in_order(wanted.spans) }

  // A window only has a place while it's owed something.
  claim every _, wanted in @wanted { wanted.has_missed_mark or not wanted.spans.is_empty() }

data Wanted { spans: List<Span>, has_missed_mark: Bool }

// Whether the byte at this offset of a window has been asked for, and is still to be sent.
pub spec fn Requests.wants(self, id: WindowId, at: Int) -> Bool {
  @wanted.get(id) is some(wanted) and packet.covers(wanted.spans, at)
}

// Whether the post has yet to be told that its mark came when the window wasn't held.
pub fn Requests.has_missed_mark(self, id: WindowId) -> Bool {
  @wanted.get(id)?.has_missed_mark else false
}

pub fn Requests.size(self) -> Size { @line.size }

pub fn Requests.new() -> Requests { Requests { line: Deque(), wanted: Map() } }

// A second request for a window keeps the first one's place and replaces its spans, since it's the
// post's later word on what's missing. So a repeat doesn't cost the link twice.
pub fn Requests.put(edit self, id: WindowId, take spans: List<Span>) {
  proved require packet.are_in_order(spans)
  claim every at: Int { @wants(id, at) == packet.covers(old spans, at) }
  claim @has_missed_mark(id) == (old self).has_missed_mark(id) and keeps_others(old self, self, id)
  claim if not (old spans).is_empty() {
    @line.items() == old @line.items() + if (old @wanted).has(id) { [] } else { [id] }
  }

  @set(id, Wanted { spans, has_missed_mark: @has_missed_mark(id) })
}

pub fn Requests.set_missed_mark(edit self, id: WindowId, is_missed: Bool) {
  claim @has_missed_mark(id) == is_missed and keeps_others(old self, self, id)
  claim every at: Int { @wants(id, at) == (old self).wants(id, at) }

  @set(id, Wanted { spans: @wanted.get(id)?.spans else [], has_missed_mark: is_missed })
}

// A window joins the back of the line when it's first owed something, and leaves once it isn't.
fn Requests.set(edit self, id: WindowId, take wanted: Wanted) {
  proved require packet.are_in_order(wanted.spans)

  if wanted.spans.is_empty() and not wanted.has_missed_mark {
    @cancel(id)
  } else if @wanted.put(id, wanted) is none {
    @line.push_back(id)
  }
}

// The window whose turn it is, and the next span that's wanted of it.
pub fn Requests.first(self) -> (WindowId, Span?)? {
  claim (result is none) == (@size() == 0)
  claim every id: WindowId {
    every at: Int {
      if result is none { not @wants(id, at) }
    }
  }

  // No byte before that span is wanted.
  claim if result is some((id, next)) {
    every at: Int {
      match next {
        some(span) => if at < span.to { @wants(id, at) == (span.from <= at) }
        none => not @wants(id, at)
      }
    }
  }

  id = try @line.first()
  (id, @wanted[id].spans.first())
}

pub fn Requests.drop_first(edit self) {
  claim @size() == max((old self).size() - 1, 0)
  claim if (old self).first() is some((id, _)) {
    keeps_others(old self, self, id)
      and not @has_missed_mark(id)
      and every at: Int { not @wants(id, at) }
  }

  if @line.pop_front() is some(id) { @wanted.swap_remove(id) }
}

pub fn Requests.cancel(edit self, id: WindowId) {
  claim every at: Int { not @wants(id, at) }
  claim keeps_others(old self, self, id)

  // It's usually the first in line, which needs no search.
  if @line.first() == id {
    @drop_first()
  } else if @wanted.swap_remove(id) is not none {
    @line.retain(waiting => waiting != id)
  }
}

// Takes some bytes that have been sent out of what's wanted.
pub fn Requests.cross_off(edit self, id: WindowId, sent: Span) {
  claim every at: Int {
    @wants(id, at) == ((old self).wants(id, at) and not (sent.from <= at < sent.to))
  }

  claim @has_missed_mark(id) == (old self).has_missed_mark(id) and keeps_others(old self, self, id)

  spans = (@wanted.get(id) else return).spans
  var left = List<Span>()
  for i, span in spans {
    invariant packet.are_in_order(left)
      and every kept in left { i > 0 and kept.to <= spans[i - 1].to }
    invariant every at: Int {
      packet.covers(left, at) == (packet.covers(spans[..i], at) and not (sent.from <= at < sent.to))
    }

    if span.from < sent.from {
      left.push(Span { from: span.from, to: min(span.to, sent.from) })
    }

    if span.to > sent.to {
      left.push(Span { from: max(span.from, sent.to), to: span.to })
    }
  }

  @put(id, left)
}

// What's wanted of every other window is as it was.
pub spec fn keeps_others(before: Requests, after: Requests, id: WindowId) -> Bool {
  every other: WindowId {
    other == id
      or (after.has_missed_mark(other) == before.has_missed_mark(other)
        and every at: Int { after.wants(other, at) == before.wants(other, at) })
  }
}
