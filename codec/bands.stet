// Writes a basis and its bands with the bits that mend the trace most first, so that any prefix
// reads as a rough version of them, and the whole reads exactly.
//
// A tremor's tree has over a hundred leaves, and listing them first would use up the rough version.
// So a node is only opened once its highest plane is due. The root's reach comes first, in 6 bits.
// The rest is a series of passes (planes.stet) and openings, which have:
//
//   one bit, if the node could be split, which is 1 if it is
//   the reach of each of its halves if so, and otherwise its own width, as a drop from its reach
//
// A drop is a 1 for each step down, and then a 0, unless it has come down to zero.

must not panic

import cursor/low_bits { Writer }
import ./basis { Basis, Node }
import ./lifting
import ./planes { BandReader, BandWriter, Plane, Width }
import ./search { Found }

const reach_bits = 6

// A pass has the position of its band among those that have been opened.
type Job = open | pass(Size)

data Task { node: Node, plane: Plane, job: Job }

// The writer and the reader each keep one of these, and so take the same tasks in the same order.
type Schedule { tasks: Heap<Task> = Heap() }

spec fn Schedule.work(self) -> Int { @tasks.items().sum(task => work_of(task)) }

// More than the passes and openings that a task can lead to, which is why a schedule runs out.
spec fn work_of(task: Task) -> Int {
  claim result > 0

  if task.job is :open { 128 * task.node.size - 63 } else { task.plane + 1 }
}

// Each task is inside the window, and each pass is for a band that's been opened.
spec fn Schedule.is_within(self, window_size: Int, band_sizes: [Int]) -> Bool {
  every task in @tasks.items() { task.is_within(window_size, band_sizes) }
}

spec fn Task.is_within(self, window_size: Int, band_sizes: [Int]) -> Bool {
  @node.end() <= window_size and if @job is :pass(index) { band_sizes.get(index) == @node.size }
}

// Adds a job for the highest of `width` planes, if there are any.
fn Schedule.add(edit self, node: Node, width: Width, job: Job) {
  claim every task in @tasks.items() {
    (old @tasks).items().has(task) or (task.node == node and task.job == job)
  }

  claim 0 <= @work() <= (old self).work() + if job is :open { 128 * node.size - 63 } else { width }

  if width > 0 {
    @tasks.push(Task { node, plane: width - 1, job }, comes_before)
  }
}

fn Schedule.next(edit self) -> Task? {
  claim every task in @tasks.items() { (old @tasks).items().has(task) }
  claim if result is some(task) {
    (old @tasks).items().has(task) and 0 <= @work() == (old self).work() - work_of(task)
  }

  @tasks.pop(comes_before)
}

// A node has one task at a time, so there are no ties.
fn comes_before(a: Task, b: Task) -> Bool {
  lead = (a.plane - b.plane) * basis.weight_per_plane + a.node.weight - b.node.weight
  lead > 0 or (lead == 0 and a.node.number < b.node.number)
}

// Returns how many bands the basis has.
pub fn write(coefficients: [Int], chosen: Basis, edit out: Writer) -> Size {
  require 1 <= coefficients.size <= 1 << 31
  proved require lifting.is_within(coefficients, planes.max_coefficient)
  claim terminates

  var schedule = Schedule {}, writers = List<BandWriter>(), found = Found.new(coefficients.size)
  var band_count: Size = 1
  out.put(chosen[1].reach, reach_bits)
  schedule.add(Node { start: 0, size: coefficients.size }, chosen[1].reach, :open)
  while schedule.next() is some(task) {
    decreases schedule.work()
    invariant 1 <= band_count <= 1 + 128 * coefficients.size - schedule.work()
    invariant schedule.is_within(coefficients.size, writers.map(writer => writer.size()))
    invariant every size in 1..=coefficients.size { found.has_room_for(size) }

    node = task.node
    band = coefficients[node.start..node.end()]
    if task.job is :pass(index) {
      writers[index].pass(band, task.plane, edit found, edit out)
      schedule.add(node, task.plane, task.job)
      continue
    }

    choice = chosen[node.number]
    if node.can_split() { out.put(Int(choice.is_split), 1) }
    if node.can_split() and choice.is_split {
      (low, high) = node.halves()
      for half in [low, high] {
        write_drop(choice.reach, chosen[half.number].reach, edit out)
        schedule.add(half, chosen[half.number].reach, :open)
      }

      band_count += 1
    } else {
      writer = BandWriter.new(band)
      write_drop(choice.reach, writer.width(), edit out)
      schedule.add(node, writer.width(), :pass(writers.size))
      writers.push(writer)
    }
  }

  band_count
}

fn write_drop(from: Width, to: Width, edit out: Writer) {
  for _ in to..from { out.put(1, 1) }
  if to > 0 { out.put(0, 1) }
}

// Reads as much as `bytes` has, into coefficients that start as zeros. Returns the nodes that were
// split, with parents first. Any bytes read as something.
pub fn read(bytes: [u8], edit coefficients: [Int]) -> List<Node> {
  require 1 <= coefficients.size <= 1 << 31
  claim every node in result { node.size >= 2 and node.end() <= coefficients.size }
  claim never panics
  claim terminates

  var schedule = Schedule {}, found = Found.new(coefficients.size)
  var readers = List<(Node, BandReader)>(), splits = List<Node>()
  var position: Size = reach_bits
  root_reach = Int(low_bits.peek_at(bytes, 0) % (1 << reach_bits))
  schedule.add(Node { start: 0, size: coefficients.size }, root_reach, :open)
  while position < bytes.size * 8 and schedule.next() is some(task) {
    decreases schedule.work()
    invariant schedule.is_within(coefficients.size, readers.map(band => band.1.size()))
    invariant every size in 1..=coefficients.size { found.has_room_for(size) }
    invariant every (node, reader) in readers {
      reader.size() == node.size and node.end() <= coefficients.size
    }

    node = task.node
    reach = task.plane + 1
    if task.job is :pass(index) {
      position = readers[index].1.pass(bytes, position, task.plane, edit found)
      schedule.add(node, task.plane, task.job)
    } else if node.can_split() and read_bit(bytes, edit position) {
      (low, high) = node.halves()
      schedule.add(low, read_drop(bytes, edit position, reach), :open)
      schedule.add(high, read_drop(bytes, edit position, reach), :open)
      splits.push(node)
    } else {
      schedule.add(node, read_drop(bytes, edit position, reach), :pass(readers.size))
      readers.push((node, BandReader.new(node.size)))
    }
  }

  for (node, reader) in readers { reader.fill(edit coefficients[node.start..node.end()]) }
  splits
}

// A bit past the end is a 0. What's made of it does no harm, since no coefficient follows it.
fn read_bit(bytes: [u8], edit position: Size) -> Bool {
  proved require position < 1 << 56
  claim position == old position + 1

  position += 1
  low_bits.peek_at(bytes, position - 1) & 1 == 1
}

fn read_drop(bytes: [u8], edit position: Size, from: Width) -> Width {
  proved require position + from <= 1 << 56
  claim old position <= position <= old position + from

  var width = from
  while width > 0 and read_bit(bytes, edit position) { width -= 1 }
  width
}
