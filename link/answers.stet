// The windows whose orders a station has yet to answer, in the order that they became owed. What an
// answer says is only worked out as it's sent.
import ../window_id { WindowId }

pub type Answers { line: Deque<WindowId>, owed: Set<WindowId> }
  // Each window that's owed an answer has one place in line.
  claim every id: WindowId { @line.items().count_of(id) == Int(@owed.has(id)) }

pub spec fn Answers.waiting(self) -> [WindowId] { @line.items() }

pub fn Answers.new() -> Answers { Answers { line: Deque(), owed: Set() } }

// Orders for one window share an answer, so a repeat doesn't cost the link twice.
pub fn Answers.add(edit self, id: WindowId) {
  claim @waiting() == (old self).waiting() + if (old self).waiting().has(id) { [] } else { [id] }

  if @owed.add(id) { @line.push_back(id) }
}

pub fn Answers.first(self) -> WindowId? { @line.first() }

pub fn Answers.remove(edit self, id: WindowId) {
  claim @waiting() == (old self).waiting().filter(other => other != id)

  if not @owed.swap_remove(id) { return }

  // It's usually the first in line, which needs no search.
  if @line.first() == id { @line.pop_front() } else { @line.retain(other => other != id) }
}
