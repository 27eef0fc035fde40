// Puts a window's stream back together from pieces, which may overlap and come in any order.
import ./packet { Offset, Span }

// The runs are in order, with a gap between each and the next.
pub type Assembly { runs: List<Run> = [] }

data Run { from: Offset, bytes: List<u8> }

fn Run.end(self) -> Offset { @from + @bytes.size }

// Whether a piece that overlaps or touches this run has the same bytes where they overlap.
fn Run.agrees(self, from: Offset, bytes: [u8]) -> Bool {
  (start, end) = (max(from, @from), min(from + bytes.size, @end()))
  @bytes[start - @from..end - @from] == bytes[start - from..end - from]
}

// Appends what's new in a piece that starts inside this run, or at its end.
fn Run.absorb(edit self, from: Offset, bytes: [u8]) {
  if from + bytes.size > @end() { @bytes.extend(bytes[@end() - from..]) }
}

pub fn Assembly.new() -> Assembly { Assembly {} }

// Returns false, and changes nothing, if the piece contradicts what's here.
pub fn Assembly.add(edit self, from: Offset, bytes: [u8]) -> Bool {
  require not bytes.is_empty()
  claim result or identical(self, old self)

  first = @runs.partition_point(run => run.end() < from)
  last = @runs.partition_point(run => run.from <= from + bytes.size)
  if not @runs[first..last].all(run => run.agrees(from, bytes)) { return false }

  // The piece and the runs that it touches all join the one that starts first.
  is_first = first == last or from < @runs[first].from
  if is_first { @runs.insert(first, Run { from, bytes: [] }) }
  @runs[first].absorb(from, bytes)
  for _ in first + 1..last + Int(is_first) {
    later = @runs.remove(first + 1)
    @runs[first].absorb(later.from, later.bytes)
  }

  true
}

// The bytes before the first gap, which are all that can be decoded.
pub fn Assembly.prefix(self) -> [u8] {
  if @runs.first() is some(run) and run.from == 0 { run.bytes } else { [] }
}

// The spans that are missing before `end`, in order.
pub fn Assembly.gaps(self, end: Offset) -> List<Span> {
  var gaps = List<Span>(), from: Offset = 0
  for run in @runs {
    if run.from >= end { break }
    if from < run.from { gaps.push(Span { from, to: run.from }) }
    from = run.end()
  }

  if from < end { gaps.push(Span { from, to: end }) }
  gaps
}
