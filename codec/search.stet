// Finds the items of a band that have become significant in each bit plane, from the top down. The
// writer and the reader both run this search, so they ask the same questions in the same order.
//
// The items are the leaves of a binary tree, and a node is significant once any item under it is.
// One answer rules out a whole calm stretch, so a quake costs bits only where it shakes. Nodes are
// numbered as in a heap: the root is 1, and the children of n are 2n and 2n + 1.

pub type Search {
  size: Size,
  height: Int where 0 <= it < 32,

  // The nodes that aren't significant though their parents are. A level's are kept together,
  // starting at the number of its first node.
  waiting: List<u32>,
  waiting_counts: [Size; 32] = [0; 32],
  has_started: Bool = false,
}

// Room for the nodes that one pass finds, which all of a window's bands can share.
pub type Found { nodes: List<u32>, parents: List<u32>, count: Size = 0 }

pub fn Found.new(largest_band: Size) -> Found {
  Found { nodes: List.filled(largest_band, u32(0)), parents: List.filled(largest_band, u32(0)) }
}

// The nodes of the items that the last pass found.
pub fn Found.leaves(self) -> [u32] { @nodes[..@count] }

pub fn Search.new(size: Size) -> Search {
  require 1 <= size <= 1 << 31

  height = (size - 1).bit_width()
  Search { size, height, waiting: List.filled(2 << height, u32(0)) }
}

// The node of the band's first item.
pub fn Search.first_leaf(self) -> Int { 1 << @height }

// Searches the next plane. The first one must be the highest in which any item has a bit.
//
// `ask` returns 1 if a node is significant, and otherwise 0. Its second argument is how many bits
// the answer takes, which is 0 if it can only be yes. They're numbers, and not Bools, because a
// branch on them couldn't be predicted.
pub inline fn Search.pass(edit self, edit found: Found, ask: fn(u32, Int) -> Int) {
  found.nodes[0] = 1
  found.count = Int(not @has_started)
  @has_started = true

  for level in reverse 0..@height {
    swap(edit found.nodes, edit found.parents)
    first = 1 << (@height - level)
    last = first + ((@size - 1) >> level)
    edit waiting = @waiting[first..=last]
    var kept = 0, count = 0

    // Each node is written to both lists, and only one of the counts moves past it.
    for i in 0..@waiting_counts[level] {
      node = waiting[i]
      answer = ask(node, 1)
      waiting[kept] = node
      found.nodes[count] = node
      kept += 1 - answer
      count += answer
    }

    for parent in found.parents[..found.count] {
      left = 2 * parent
      if left == last {
        // An only child is as significant as its parent.
        found.nodes[count] = left
        count += 1
        continue
      }

      // At least one of the two is significant, so at most one has to wait.
      left_answer = ask(left, 1)
      right_answer = ask(left + 1, left_answer)
      waiting[kept] = left + u32(left_answer)
      found.nodes[count] = left
      found.nodes[count + left_answer] = left + 1
      kept += 2 - left_answer - right_answer
      count += left_answer + right_answer
    }

    @waiting_counts[level] = kept
    found.count = count
  }
}

// Given the bit width of the largest item under each node of a level, works out those of the level
// above. Returns how many answers a whole search needs about the nodes of the lower level.
pub simd fn widths_above(below: [u8], edit above: [u8]) -> Int {
  require above.size == (below.size + 1) / 2

  var answers = 0
  for i in 0..below.size / 2 {
    left = below[2 * i]
    right = below[2 * i + 1]
    parent = max(left, right)
    above[i] = parent

    // A child is asked about in each plane from its parent's highest to its own, or to the last.
    // The right one is spared a question if the left one's first answer is no.
    planes = 2 * (Int(parent) + 1) - Int(max(left, 1)) - Int(max(right, 1))
    answers +%= planes - Int(left < parent)
  }

  if below.size % 2 == 1 { above[above.size - 1] = below[below.size - 1] }
  answers
}
