// Finds the items of a band that have become significant in each bit plane, from the top down. The
// writer and the reader both run this search, so they ask the same questions in the same order.
//
// The items are the leaves of a binary tree, and a node is significant once any item under it is.
// One answer rules out a whole calm stretch, so a quake costs bits only where it shakes. Nodes are
// numbered as in a heap: the root is 1, and the children of n are 2n and 2n + 1.

part proofs/search

// Nodes are numbered by u32s.
pub type BandSize = Int where 1 <= it <= 1 << 31

pub type Bit = Int where 0 <= it <= 1

pub type Search {
  pub readonly size: BandSize,
  height: Int where 0 <= it < 32,

  // The nodes that aren't significant though their parents are. A level's are kept together,
  // starting at the number of its first node.
  waiting: List<u32>,
  waiting_counts: [Size; 32] = [0; 32],
  has_started: Bool = false,

  // How many nodes of each level have been found. The leaves are level 0.
  found_counts: ProofOnly<List<Int>>,
}
  claim 1 << @height == leaf_room(@size) and @waiting.size == 2 << @height
  claim are_sound(@size, @height, @waiting, @waiting_counts, @found_counts)
  claim @found_counts[@height] == Int(@has_started)

// How many leaves a band's tree would have if it were full.
pub fn leaf_room(size: BandSize) -> BandSize {
  claim size <= result < 2 * size

  1 << (size - 1).bit_width()
}

// Room for the nodes that one pass finds, which all of a window's bands can share.
pub type Found { nodes: List<u32>, parents: List<u32>, count: Size = 0 }
  where count <= nodes.size == parents.size

pub fn Found.new(largest_band: BandSize) -> Found {
  claim every size in 1..=largest_band { result.has_room_for(size) }

  room = leaf_room(largest_band)
  Found { nodes: List.filled(room, u32(0)), parents: List.filled(room, u32(0)) }
}

pub spec fn Found.room(self) -> Int { @nodes.size }

pub spec fn Found.has_room_for(self, size: Int) -> Bool {
  1 <= size <= 1 << 31 and leaf_room(size) <= @room()
}

// The nodes of the items that the last pass found.
pub fn Found.leaves(self) -> [u32] { @nodes[..@count] }

pub fn Search.new(size: BandSize) -> Search {
  claim result.size == size

  height = (size - 1).bit_width()
  Search {
    size,
    height,
    waiting: List.filled(2 << height, u32(0)),
    found_counts: proof_only(range_list(0, 32).map(_ => 0)),
  }
}

// The node of the band's first item.
pub fn Search.first_leaf(self) -> Int {
  claim result == leaf_room(@size)

  1 << @height
}

// Searches the next plane, and returns how many bits the answers took. The first plane must be the
// highest in which any item has a bit.
//
// `ask` returns 1 if a node is significant, and otherwise 0. Its second argument is how many bits
// the answer takes, which is 0 if it can only be yes. They're numbers, and not Bools, because a
// branch on them couldn't be predicted. Its third is how many bits the earlier answers took.
pub inline fn Search.pass(edit self, edit found: Found, ask: fn(u32, Bit, Int) -> Bit) -> Int {
  proved require found.has_room_for(@size)
  claim @size == old @size and found.room() == (old found).room()
  claim every leaf in found.leaves() { 0 <= leaf - leaf_room(@size) < @size }
  claim 0 <= result < 2 * leaf_room(@size)

  found.nodes[0] = 1
  found.count = Int(not @has_started)
  @has_started = true
  @found_counts = proof_only(@found_counts.with_item_at(@height, 1))
  var bits = 0

  for level in reverse 0..@height {
    invariant found.nodes.size == old found.nodes.size and found.parents.size == found.nodes.size
    invariant @waiting.size == old @waiting.size and 0 <= bits < 2 * first_node(@height, level)
    invariant are_sound(@size, @height, @waiting, @waiting_counts, @found_counts)
    invariant @found_counts[@height] == 1 and @found_counts[level] <= first_node(@height, level)
    invariant every i in 0..found.count { is_on_level(@size, @height, level, found.nodes[i]) }

    // The nodes that were just found have yet to add their children to the level below.
    invariant level == 0
      or @waiting_counts[level - 1] + @found_counts[level - 1]
        <= 2 * (@found_counts[level] - found.count)

    swap(edit found.nodes, edit found.parents)
    first = 1 << (@height - level)
    last = first + ((@size - 1) >> level)
    prove first == first_node(@height, level) and first == 2 * first_node(@height, level + 1)
    prove last == last_node(@size, @height, level)
      and 2 * last_node(@size, @height, level + 1) <= last < 2 * first
    prove every other in 0..level { 2 * first <= first_node(@height, other) }
    prove every other in level + 1..@height { 2 * first_node(@height, other) <= first }
    prove 2 * first <= 2 * leaf_room(@size)
    edit waiting = @waiting[first..2 * first]
    var kept = 0, count = 0
    spec bits_above = bits

    // Each node is written to both lists, and only one of the counts moves past it.
    for i in 0..@waiting_counts[level] {
      invariant 0 <= kept and 0 <= count and kept + count == i
      invariant every k in 0..@waiting_counts[level] { first <= waiting[k] <= last }
      invariant every k in 0..count { first <= found.nodes[k] <= last }

      node = waiting[i]
      prove node < 2 * leaf_room(@size)
      answer = ask(node, 1, bits + i)
      waiting[kept] = node
      found.nodes[count] = node
      kept += 1 - answer
      count += answer
    }

    bits += @waiting_counts[level]
    for i, parent in found.parents[..found.count] {
      invariant 0 <= kept and 0 <= count and kept + count <= @waiting_counts[level] + 2 * i
      invariant bits_above <= bits <= bits_above + kept + count
      invariant every k in 0..kept { first <= waiting[k] <= last }
      invariant every k in 0..count { first <= found.nodes[k] <= last }

      left = 2 * parent
      if left == last {
        // An only child is as significant as its parent.
        found.nodes[count] = left
        count += 1
        continue
      }

      // At least one of the two is significant, so at most one has to wait.
      prove left + 1 < 2 * leaf_room(@size)
      left_answer = ask(left, 1, bits)
      right_answer = ask(left + 1, left_answer, bits + 1) | (1 - left_answer)
      waiting[kept] = left + u32(left_answer)
      found.nodes[count] = left
      found.nodes[count + left_answer] = left + 1
      kept += 2 - left_answer - right_answer
      count += left_answer + right_answer
      bits += 1 + left_answer
    }

    @waiting_counts[level] = kept
    found.count = count
    @found_counts = proof_only(@found_counts.with_item_at(level, @found_counts[level] + count))
  }

  bits
}

// Given the bit width of the largest item under each node of a level, works out those of the level
// above. Returns how many answers a whole search needs about the nodes of the lower level.
pub simd fn widths_above(below: [u8], edit above: [u8]) -> Int {
  require above.size == (below.size + 1) / 2
  claim result.abs() <= 512 * (below.size / 2)
  claim every width in above { below.has(width) }

  var answers = 0
  for i in 0..below.size / 2 {
    left = below[2 * i]
    right = below[2 * i + 1]
    parent = max(left, right)
    above[i] = parent

    // A child is asked about in each plane from its parent's highest to its own, or to the last.
    // The right one is spared a question if the left one's first answer is no.
    planes = 2 * (Int(parent) + 1) - Int(max(left, 1)) - Int(max(right, 1))
    answers +%= planes - Int(left < parent)
  }

  if below.size % 2 == 1 { above[above.size - 1] = below[below.size - 1] }
  answers
}
