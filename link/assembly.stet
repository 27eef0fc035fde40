// Puts a window's stream back together from pieces, which may overlap and come in any order.
import ../codec/stream
import ./packet { Offset, Span }

pub type Assembly { runs: List<Run> = [] }
  claim every run in @runs { not run.bytes.is_empty() }

  // The runs are in order, with a gap between each and the next.
  claim every j in 0..@runs.size {
    every i in 0..j { @runs[i].end() < @runs[j].from }
  }

// Whether the byte at this offset has arrived.
pub spec fn Assembly.has(self, at: Int) -> Bool {
  any run in @runs { run.has(at) }
}

// Whether every byte that has arrived is the one that `whole` has at that offset.
pub spec fn Assembly.is_part_of(self, whole: [u8]) -> Bool {
  every run in @runs { appears_at(whole, run.bytes, run.from) }
}

data Run { from: Offset, bytes: List<u8> } where from + bytes.size <= stream.max_size

fn Run.end(self) -> Offset { @from + @bytes.size }

spec fn Run.has(self, at: Int) -> Bool { @from <= at < @end() }

// Whether a piece that overlaps or touches this run has the same bytes where they overlap.
fn Run.agrees(self, from: Offset, bytes: [u8]) -> Bool {
  require from <= @end(), @from <= from + bytes.size

  (start, end) = (max(from, @from), min(from + bytes.size, @end()))
  @bytes[start - @from..end - @from] == bytes[start - from..end - from]
}

// Appends what's new in a piece that starts inside this run, or at its end.
fn Run.absorb(edit self, from: Offset, bytes: [u8]) {
  require @from <= from <= @end(), from + bytes.size <= stream.max_size
  claim @from == old @from and @end() == max((old self).end(), from + bytes.size)
  claim every whole: List<u8> {
    if appears_at(whole, old @bytes, @from) and appears_at(whole, bytes, from) {
      appears_at(whole, @bytes, @from)
    }
  }

  if from + bytes.size > @end() { @bytes.extend(bytes[@end() - from..]) }
}

pub fn Assembly.new() -> Assembly {
  claim every at: Int { not result.has(at) }
  claim every whole: List<u8> { result.is_part_of(whole) }

  Assembly {}
}

// Returns false, and changes nothing, if the piece contradicts what's here.
pub fn Assembly.add(edit self, from: Offset, bytes: [u8]) -> Bool {
  require 0 < bytes.size <= stream.max_size - from
  claim never panics
  claim result or identical(self, old self)

  // The piece's bytes are added, and none is lost or made up.
  claim every at: Int {
    if result {
      @has(at) == ((old self).has(at) or from <= at < from + bytes.size)
    }
  }

  // The pieces of one stream are always accepted, and each byte stays at its own offset.
  claim every whole: List<u8> {
    if (old self).is_part_of(whole) and appears_at(whole, bytes, from) {
      result and @is_part_of(whole)
    }
  }

  first = @runs.partition_point(run => run.end() < from)
  last = @runs.partition_point(run => run.from <= from + bytes.size)
  if not @runs[first..last].all(run => run.agrees(from, bytes)) { return false }

  // The piece and the runs that it touches all join the one that starts first.
  is_first = first == last or from < @runs[first].from
  if is_first { @runs.insert(first, Run { from, bytes: [] }) }
  @runs[first].absorb(from, bytes)
  for next in first + Int(not is_first)..last {
    invariant @runs == (old @runs)[..first] + [@runs[first]] + (old @runs)[next..]
    invariant @runs[first].from == if is_first { from } else { (old @runs)[first].from }
    invariant @runs[first].end()
      == max(from + bytes.size, if next > first { (old @runs)[next - 1].end() } else { 0 })
    invariant every whole: List<u8> {
      if (old self).is_part_of(whole) and appears_at(whole, bytes, from) {
        appears_at(whole, @runs[first].bytes, @runs[first].from)
      }
    }

    later = @runs.remove(first + 1)
    @runs[first].absorb(later.from, later.bytes)
  }

  true
}

// The bytes before the first gap, which are all that can be decoded.
pub fn Assembly.prefix(self) -> [u8] {
  claim not @has(result.size) and every at in 0..result.size { @has(at) }
  claim every whole: List<u8> {
    if @is_part_of(whole) { result.is_prefix_of(whole) }
  }

  if @runs.first() is some(run) and run.from == 0 { run.bytes } else { [] }
}

// The spans that are missing before `end`, in order.
pub fn Assembly.gaps(self, end: Offset) -> List<Span> {
  claim packet.are_in_order(result)
  claim every gap in result { gap.to <= end and not @has(gap.from) }
  claim every gap in result { gap.to == end or @has(gap.to) }
  claim every at: Int {
    packet.covers(result, at) == (0 <= at < end and not @has(at))
  }

  var gaps = List<Span>(), from: Offset = 0
  for i, run in @runs {
    invariant from == if i == 0 { 0 } else { @runs[i - 1].end() }
    invariant packet.are_in_order(gaps) and every gap in gaps { gap.to <= from }
    invariant every at: Int {
      packet.covers(gaps, at) == (0 <= at < min(from, end) and not @has(at))
    }

    if run.from >= end { break }
    if from < run.from { gaps.push(Span { from, to: run.from }) }
    from = run.end()
  }

  if from < end { gaps.push(Span { from, to: end }) }
  gaps
}
