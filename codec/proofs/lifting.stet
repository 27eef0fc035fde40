// What each lifting step does to a whole half, and why it can be undone.
part of lifting

// The halves are the ones that `split` makes of this band.
pub spec fn is_split_of(band: [Int], low: [Int], high: [Int]) -> Bool {
  if band.size < 2 { return false }

  first_high = predicted(evens(band), odds(band), first_predict, :forward)
  first_low = updated(evens(band), first_high, first_update, :forward)
  high == predicted(first_low, first_high, second_predict, :forward)
    and low == updated(first_low, high, second_update, :forward)
}

spec fn evens(band: [Int]) -> List<Int> { range_list(0, (band.size + 1) / 2).map(i => band[2 * i]) }

spec fn odds(band: [Int]) -> List<Int> { range_list(0, band.size / 2).map(i => band[2 * i + 1]) }

spec fn predicted(low: [Int], high: [Int], step: Step, direction: Direction) -> List<Int> {
  range_list(0, high.size)
    .map(i => lift(high[i], mirrored(low, i), mirrored(low, i + 1), step, direction))
}

spec fn updated(low: [Int], high: [Int], step: Step, direction: Direction) -> List<Int> {
  range_list(0, low.size)
    .map(i => lift(low[i], mirrored(high, i - 1), mirrored(high, i), step, direction))
}

spec fn mirrored(half: [Int], i: Int) -> Int { half.get(max(0, min(i, half.size - 1))) else 0 }

// `lifted`, for a proof's numbers, which have no limit.
spec fn lift(item: Int, left: Int, right: Int, step: Step, direction: Direction) -> Int {
  if fits(item) and fits(left) and fits(right) {
    lifted(item, left, right, step, direction)
  } else {
    item
  }
}

spec fn fits(number: Int) -> Bool { Int.min_value() <= number <= Int.max_value() }

proof fn steps_are_undone(band: [Int]) {
  spec first_high = predicted(evens(band), odds(band), first_predict, :forward)
  spec first_low = updated(evens(band), first_high, first_update, :forward)
  spec high = predicted(first_low, first_high, second_predict, :forward)
  spec low = updated(first_low, high, second_update, :forward)

  claim updated(low, high, second_update, :backward) == first_low
  claim predicted(first_low, high, second_predict, :backward) == first_high
  claim updated(first_low, first_high, first_update, :backward) == evens(band)
  claim predicted(evens(band), first_high, first_predict, :backward) == odds(band)

  // The second pair of steps is undone first.
  update_is_undone(first_low, high, second_update)
  predict_is_undone(first_low, first_high, second_predict)

  // That leaves the halves as the first pair made them.
  update_is_undone(evens(band), first_high, first_update)
  predict_is_undone(evens(band), odds(band), first_predict)
}

proof fn predict_is_undone(low: [Int], high: [Int], step: Step) {
  claim predicted(low, predicted(low, high, step, :forward), step, :backward) == high
}

proof fn update_is_undone(low: [Int], high: [Int], step: Step) {
  claim updated(updated(low, high, step, :forward), high, step, :backward) == low
}

pub spec fn is_within(numbers: [Int], limit: Int) -> Bool {
  every i in 0..numbers.size { -limit <= numbers[i] <= limit }
}

// A split adds at most three bits to a band's numbers.
pub proof fn growth_is_limited(band: [Int], low: [Int], high: [Int], limit: Int) {
  require is_split_of(band, low, high), is_within(band, limit), 1 << 8 <= limit <= 1 << 56
  claim is_within(low, 8 * limit) and is_within(high, 8 * limit)

  spec first_high = predicted(evens(band), odds(band), first_predict, :forward)
  spec first_low = updated(evens(band), first_high, first_update, :forward)
  prove is_within(evens(band), limit) and is_within(odds(band), limit)
  prove is_within(first_high, 4 * limit + 1)
  prove is_within(first_low, 3 * limit / 2 + 2)
  prove is_within(high, 13 * limit / 2)
  prove is_within(low, 8 * limit)
}
