// Chooses a window's wavelet packet basis, which is the tree of splits that takes the fewest bits.
// bands.stet has the format whose bits are counted here.
import ./lifting
import ./planes { Width }
import ./search { BandSize }

// At 100 samples a second, the narrowest band is 0.2 Hz wide, which parts a tremor's overtones.
const max_splits = 8

// A node of the tree, which covers a run of the window's coefficients.
pub data Node {
  start: Size,
  size: BandSize,
  // The root is 1, and the halves of n are 2n and 2n + 1.
  number: Int where 1 <= it < 2 << max_splits = 1,

  // How much more an error here harms the trace than the same error in a sample would.
  weight: Int = 0,
} where start + size <= 1 << 31, -number < weight < number

// The filter leaves a lower half 12% smaller than one that kept energy would, and an upper half
// that much larger. That's one unit of weight, and a sixth of a bit plane.
pub const weight_per_plane = 6

pub fn Node.end(self) -> Size { @start + @size }

// How many splits lead to this node.
pub spec fn Node.depth(self) -> Int {
  claim 0 <= result <= max_splits and (result < max_splits) == (@number < 1 << max_splits)

  @number.bit_width() - 1
}

pub fn Node.can_split(self) -> Bool { @number < 1 << max_splits and @size >= 2 }

pub fn Node.halves(self) -> (Node, Node) {
  require @can_split()
  claim result.0.start == @start and result.0.end() == result.1.start and result.1.end() == @end()
  claim result.0.size == lifting.low_size(@size)
  claim result.0.number == 2 * @number and result.1.number == 2 * @number + 1
  claim result.0.depth() == @depth() + 1 and result.1.depth() == @depth() + 1

  low_size = lifting.low_size(@size)
  (
    Node { start: @start, size: low_size, number: 2 * @number, weight: @weight + 1 },
    Node {
      start: @start + low_size,
      size: @size - low_size,
      number: 2 * @number + 1,
      weight: @weight - 1,
    },
  )
}

// A node's reach is the greatest width in its whole subtree, before any pruning. If it depended on
// the pruning, so would the cost of sending it, and the best halves might not make the best whole.
pub data Choice { reach: Width, is_split: Bool }

// Has a choice for each node's number.
pub type Basis = [Choice; 2 << max_splits]

// The bits that it takes to send a width, as a drop from one that's known.
fn drop_bits(from: Width, to: Width) -> Int { from - to + Int(to > 0) }

// Replaces a window's samples with their coefficients in the cheapest basis, and returns that
// basis.
pub fn choose(edit window: [Int]) -> Basis {
  require 1 <= window.size <= 1 << 31
  proved require lifting.is_within(window, 1 << 32)
  claim lifting.is_within(window, planes.max_coefficient)

  // Each level down the tree needs half the room of the last, rounded up.
  var scratch = List.filled(2 * window.size + max_splits, 0)
  var pruner = Pruner {
    basis: [Choice { reach: 0, is_split: false }; 2 << max_splits],
    widths: List.filled(planes.scratch_size(window.size), u8(0)),
  }

  _ = pruner.prune(Node { start: 0, size: window.size }, edit window, edit scratch)
  pruner.basis
}

// No value at this depth is further from zero.
spec fn limit_at(depth: Int) -> Int {
  claim 1 << 32 <= result <= planes.max_coefficient

  1 << (32 + 3 * max(0, min(depth, max_splits)))
}

type Pruner { basis: Basis, widths: List<u8> }

// Puts a node's values in their cheapest form, and returns how many bits that takes.
fn Pruner.prune(edit self, node: Node, edit values: [Int], edit scratch: [Int]) -> Int {
  proved require values.size == node.size
    and scratch.size >= 2 * node.size + max_splits - node.depth()
  proved require @widths.size >= planes.scratch_size(node.size)
  proved require lifting.is_within(values, limit_at(node.depth()))
  claim lifting.is_within(values, planes.max_coefficient) and @widths.size == old @widths.size
  claim result.abs() <= 4096 * node.size - 256
  decreases (2 << max_splits) - node.number

  (width, pass_bits) = planes.measure(values, edit @widths)
  @basis[node.number] = Choice { reach: width, is_split: false }

  // Zeros only split into zeros, and a node with no reach is never sent.
  if width == 0 { return 0 }
  if not node.can_split() { return drop_bits(width, width) + pass_bits }

  (low, high) = node.halves()
  prove limit_at(node.depth() + 1) == 8 * limit_at(node.depth())
  halves_bits = scratch.edit_split(node.size, (edit halves, edit rest) => {
    lifting.split(values, edit halves[..low.size], edit halves[low.size..])
    proof lifting.growth_is_limited(
      values,
      halves[..low.size],
      halves[low.size..],
      limit_at(node.depth()),
    )
    low_bits = @prune(low, edit halves[..low.size], edit rest)
    low_bits + @prune(high, edit halves[low.size..], edit rest)
  })

  (low_reach, high_reach) = (@basis[low.number].reach, @basis[high.number].reach)
  reach = max(width, max(low_reach, high_reach))
  whole_bits = drop_bits(reach, width) + pass_bits
  split_bits = drop_bits(reach, low_reach) + drop_bits(reach, high_reach) + halves_bits
  is_split = split_bits < whole_bits
  @basis[node.number] = Choice { reach, is_split }
  if is_split { values.copy_from(scratch[..node.size]) }
  1 + min(split_bits, whole_bits)
}

// Turns coefficients back into samples, given the nodes that were split, with parents first.
pub fn restore(edit window: [Int], splits: [Node]) {
  proved require every node in splits { node.size >= 2 and node.end() <= window.size }
  claim never panics

  var merged = List.filled(window.size, 0)
  for _, node in reverse splits {
    low_size = lifting.low_size(node.size)
    edit values = window[node.start..node.end()]
    lifting.merge(edit values[..low_size], edit values[low_size..], edit merged[..node.size])
    values.copy_from(merged[..node.size])
  }
}
