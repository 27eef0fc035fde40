// The requests that a station has yet to answer, first come, first served.
import ../window_id { WindowId }
import ./packet { Span }

pub type Requests { line: Deque<WindowId>, wanted: Map<WindowId, List<Span>> }

pub fn Requests.new() -> Requests { Requests { line: Deque(), wanted: Map() } }

// A second request for a window keeps the first one's place and replaces its spans, since it's the
// post's later word on what's missing. So a repeat doesn't cost the link twice.
pub fn Requests.put(edit self, id: WindowId, take spans: List<Span>) {
  if @wanted.put(id, spans) is none { @line.push_back(id) }
}

// The window whose turn it is, and the next span that's wanted of it.
pub fn Requests.first(self) -> (WindowId, Span?)? {
  id = try @line.first()
  (id, @wanted[id].first())
}

pub fn Requests.drop_first(edit self) {
  if @line.pop_front() is some(id) { @wanted.swap_remove(id) }
}

pub fn Requests.cancel(edit self, id: WindowId) {
  if @wanted.swap_remove(id) is not none { @line.retain(waiting => waiting != id) }
}

// Takes some bytes that have been sent out of what's wanted.
pub fn Requests.cross_off(edit self, id: WindowId, sent: Span) {
  edit spans = @wanted.get(id) else return
  var left = List<Span>()
  for span in spans {
    if span.from < sent.from {
      left.push(Span { from: span.from, to: min(span.to, sent.from) })
    }

    if span.to > sent.to {
      left.push(Span { from: max(span.from, sent.to), to: span.to })
    }
  }

  spans = left
}
