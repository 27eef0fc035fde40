fn halves(band: [Int]) -> (List<Int>, List<Int>) {
  var low = List.filled(low_size(band.size), 0), high = List.filled(band.size / 2, 0)
  split(band, edit low, edit high)
  (low, high)
}

// The textbook form, which lifts the odd and the even places of one list in turn.
fn plain_halves(band: [Int]) -> (List<Int>, List<Int>) {
  var items = copy band
  last = items.size - 1
  steps = [(1, -3, 2), (0, -1, 16), (1, 819, 1024), (0, 15, 32)]
  for (first, numerator, denominator) in steps {
    for i in first..items.size by 2 {
      neighbors = items[(i - 1).abs()] + items[last - (last - (i + 1)).abs()]
      items[i] += (neighbors * numerator + denominator / 2).floor_div(denominator)
    }
  }

  (
    List.filled_by((items.size + 1) / 2, i => items[2 * i]),
    List.filled_by(items.size / 2, i => items[2 * i + 1]),
  )
}

test "a split matches the textbook form" (first: i32, second: i32, rest: List<i32>) {
  band = [Int(first), Int(second)].list() + rest.map(item => Int(item))
  expect halves(band) == plain_halves(band)
}

test "a merge undoes a split, even of numbers that wrap" (
  first: Int,
  second: Int,
  rest: List<Int>,
) {
  band = [first, second].list() + rest
  var (low, high) = halves(band)
  var merged = List.filled(band.size, 0)
  merge(edit low, edit high, edit merged)
  expect merged == band
}

test "a level signal goes to the lower half, and an alternating one to the upper" {
  expect halves([400, 400, 400, 400, 400]) == ([500, 500, 500], [0, 0])
  expect halves([400, -400, 400, -400]) == ([0, 0], [-640, -640])
}
