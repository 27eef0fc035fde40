// Why the search's lists always have room, whatever answers it gets.
part of search

// Each level's waiting nodes are its own. With those that have been found there, they're no more
// than the children of the nodes that were found on the level above.
spec fn are_sound(
  size: Int,
  height: Int,
  waiting: [u32],
  waiting_counts: [Size],
  found_counts: [Int],
) -> Bool {
  0 <= height < 32
    and waiting_counts.size == 32
    and found_counts.size == 32
    and every level in 0..height {
      first = first_node(height, level)
      0 <= found_counts[level]
        and waiting_counts[level] + found_counts[level] <= 2 * found_counts[level + 1] <= first
        and every at in first..first + waiting_counts[level] {
          waiting.get(at) is some(node) and is_on_level(size, height, level, node)
        }
    }
}

spec fn is_on_level(size: Int, height: Int, level: Int, node: Int) -> Bool {
  first_node(height, level) <= node <= last_node(size, height, level)
}

// A level's first node has the number of nodes that the level has room for.
spec fn first_node(height: Int, level: Int) -> Int { 1 << max(height - level, 0) }

spec fn last_node(size: Int, height: Int, level: Int) -> Int {
  first_node(height, level) + ((size - 1) >> max(level, 0))
}
