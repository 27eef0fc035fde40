// Chooses a window's wavelet packet basis, which is the tree of splits that takes the fewest bits.
//
// A basis is kept as the list of its leaves, with each lower half before its upper half. It's sent
// as one bit for each node that could be split, in that order, which is 1 if the node is split.
import cursor/low_bits { Writer }
import ./lifting
import ./planes { Band }

// At 100 samples a second, the narrowest band is 0.2 Hz wide, which parts a tremor's overtones.
const max_splits = 8

data Node { start: Size, size: Size, depth: Size = 0, weight: Int = 0 }

fn Node.can_split(self) -> Bool { @depth < max_splits and @size >= 2 }

// The filter leaves a lower half 12% smaller than one that kept energy would, and an upper half
// that much larger. That's a sixth of a bit plane, which is one unit of weight.
fn Node.halves(self) -> (Node, Node) {
  low_size = lifting.low_size(@size)
  depth = @depth + 1
  (
    Node { start: @start, size: low_size, depth, weight: @weight + 1 },
    Node { start: @start + low_size, size: @size - low_size, depth, weight: @weight - 1 },
  )
}

fn Node.band(self) -> Band { Band { start: @start, size: @size, weight: @weight } }

// Each level of a walk down the tree needs half the room of the last, rounded up.
fn scratch_for(window_size: Size) -> List<Int> { List.filled(2 * window_size + max_splits, 0) }

// Replaces a window's samples with their coefficients in the cheapest basis, and returns that
// basis.
pub fn choose(edit window: [Int]) -> List<Band> {
  require window.size >= 1

  var bands = List<Band>(), scratch = scratch_for(window.size)
  var widths = List.filled(planes.scratch_size(window.size), u8(0))
  _ = prune(
    Node { start: 0, size: window.size },
    edit window,
    edit scratch,
    edit widths,
    edit bands,
  )
  bands
}

// Puts a node's values in their cheapest form, and adds its leaves to `bands`. Returns their bits.
// A band's cost doesn't depend on any other, so each half's best form is part of the whole's.
fn prune(
  node: Node,
  edit values: [Int],
  edit scratch: [Int],
  edit widths: [u8],
  edit bands: List<Band>,
) -> Int {
  whole_bits = planes.cost(values, edit widths)
  if not node.can_split() {
    bands.push(node.band())
    return whole_bits
  }

  (low, high) = node.halves()
  earlier_bands = bands.size
  split_bits = scratch.edit_split(node.size, (edit halves, edit rest) => {
    lifting.split(values, edit halves[..low.size], edit halves[low.size..])
    lower_bits = prune(low, edit halves[..low.size], edit rest, edit widths, edit bands)
    lower_bits + prune(high, edit halves[low.size..], edit rest, edit widths, edit bands)
  })

  if split_bits < whole_bits {
    values.copy_from(scratch[..node.size])
  } else {
    bands.truncate(earlier_bands)
    bands.push(node.band())
  }

  1 + min(split_bits, whole_bits)
}

// Turns coefficients in the given basis back into samples.
pub fn restore(edit window: [Int], bands: [Band]) {
  var scratch = scratch_for(window.size)
  _ = merge_up(Node { start: 0, size: window.size }, bands, edit window, edit scratch)
}

// Restores a node whose leaves come first in `bands`, and returns how many they are.
fn merge_up(node: Node, bands: [Band], edit window: [Int], edit scratch: [Int]) -> Int {
  if bands[0].size == node.size { return 1 }

  (low, high) = node.halves()
  low_leaves = merge_up(low, bands, edit window, edit scratch)
  high_leaves = merge_up(high, bands[low_leaves..], edit window, edit scratch)
  edit values = window[node.start..node.start + node.size]
  lifting.merge(edit values[..low.size], edit values[low.size..], edit scratch[..node.size])
  values.copy_from(scratch[..node.size])
  low_leaves + high_leaves
}

// Walks a tree in the order that it's sent, and returns its leaves. `is_split` is asked about each
// node that could be split, and is told how many leaves come before it.
fn walk(window_size: Size, is_split: fn(Node, Size) -> Bool) -> List<Band> {
  var bands = List<Band>(), pending: List<Node> = [Node { start: 0, size: window_size }]
  while pending.pop() is some(node) {
    if node.can_split() and is_split(node, bands.size) {
      (low, high) = node.halves()
      pending.extend([high, low])
    } else {
      bands.push(node.band())
    }
  }

  bands
}

pub fn write(window_size: Size, bands: [Band], edit out: Writer) {
  _ = walk(window_size, (node, earlier) => {
    is_split = bands[earlier].size < node.size
    out.put(Int(is_split), 1)
    is_split
  })
}

// Reads a basis from the start of `bytes`, and returns it with the number of bits that it took. Any
// bits describe some basis, and those past the end count as zeros.
pub fn read(window_size: Size, bytes: [u8]) -> (List<Band>, Size) {
  var position: Size = 0
  bands = walk(window_size, (_, _) => {
    position += 1
    low_bits.peek_at(bytes, position - 1) & 1 == 1
  })

  (bands, position)
}
