type Width = u8 where it <= 12

// The largest width under a node, by looking at every item.
fn width_under(widths: [Width], first_leaf: Int, node: Int) -> Int {
  if node >= first_leaf { return Int(widths.get(node - first_leaf) else 0) }
  max(width_under(widths, first_leaf, 2 * node), width_under(widths, first_leaf, 2 * node + 1))
}

// Runs a whole search. Returns the width at which each item was found, and the bits that it took.
fn run(widths: [Width]) -> (List<u8>, Int) {
  var search = Search.new(widths.size), found = Found.new(widths.size)
  var found_widths = List.filled(widths.size, u8(0)), bits = 0
  first_leaf = search.first_leaf()
  for plane in reverse 0..width_under(widths, first_leaf, 1) {
    var pass_bits = 0
    counted = search.pass(edit found, (node, size, earlier) => {
      expect earlier == pass_bits
      answer = Int(width_under(widths, first_leaf, node) > plane)
      expect size == 1 or answer == 1
      pass_bits += size
      answer
    })

    expect counted == pass_bits
    bits += pass_bits

    for leaf in found.leaves() {
      expect found_widths[leaf - first_leaf] == 0
      found_widths[leaf - first_leaf] = u8(plane + 1)
    }
  }

  (found_widths, bits)
}

test "each item is found once, in its highest plane, for the predicted bits" (widths: List<Width>) {
  if widths.is_empty() { return }

  var level = widths.map(width => u8(width)), predicted = 0
  (found_widths, bits) = run(widths)
  expect found_widths == level
  while level.size > 1 {
    var above = List.filled((level.size + 1) / 2, u8(0))
    predicted += widths_above(level, edit above)
    level = above
  }

  expect bits == predicted
}

test "one spike among a thousand items takes about a bit for each level and plane" {
  var widths = List<Width>.filled(1024, 0)
  widths[0] = 3
  expect run(widths).1 == 10 * (1 + 3)
}
