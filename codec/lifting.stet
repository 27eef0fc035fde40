// Splits a band of numbers into its lower and upper frequencies, in a way that can be undone
// exactly.
//
// The filter is the 9/7 wavelet with rational coefficients, as four lifting steps. A step adds to
// each item of one half an amount that depends only on the other half, so subtracting the same
// amount undoes it, however that was rounded. Both ends of a band are mirrored.
//
// The arithmetic wraps, which lets the loops be vectorized. Nothing that's made from 32-bit samples
// comes near to wrapping, and a forged stream gives a wrong trace instead of a panic.

part proofs/lifting

// A step adds the sum of an item's two neighbors, times numerator / 2^shift.
data Step { numerator: Int, shift: Int where 1 <= it <= 10 }

const first_predict = Step { numerator: -3, shift: 1 }
const first_update = Step { numerator: -1, shift: 4 }
const second_predict = Step { numerator: 819, shift: 10 }
const second_update = Step { numerator: 15, shift: 5 }

type Direction = forward | backward

// The lower half of a band gets the extra item, if there is one.
pub fn low_size(band_size: Size) -> Size { (band_size + 1) / 2 }

pub simd fn split(band: [Int], edit low: [Int], edit high: [Int]) {
  require band.size >= 2, low.size == low_size(band.size), high.size == band.size / 2
  claim is_split_of(band, low, high)

  for i in 0..high.size {
    low[i] = band[2 * i]
    high[i] = band[2 * i + 1]
  }

  if low.size > high.size { low[high.size] = band[band.size - 1] }
  prove low == evens(band) and high == odds(band)

  predict(low, edit high, first_predict, :forward)
  update(edit low, high, first_update, :forward)
  predict(low, edit high, second_predict, :forward)
  update(edit low, high, second_update, :forward)
}

// Undoes `split`. It works in the two halves, and so overwrites them.
pub simd fn merge(edit low: [Int], edit high: [Int], edit band: [Int]) {
  require band.size >= 2, low.size == low_size(band.size), high.size == band.size / 2
  claim every original: List<Int> {
    if is_split_of(original, old low, old high) { band == original }
  }

  update(edit low, high, second_update, :backward)
  predict(low, edit high, second_predict, :backward)
  update(edit low, high, first_update, :backward)
  predict(low, edit high, first_predict, :backward)
  prove every original: List<Int> {
    if is_split_of(original, old low, old high) {
      low == evens(original) and high == odds(original)
    }
  } by {
    steps_are_undone(original)
  }

  for i in 0..high.size {
    band[2 * i] = low[i]
    band[2 * i + 1] = high[i]
  }

  if low.size > high.size { band[band.size - 1] = low[high.size] }
  prove every i in 0..band.size {
    band[i] == if i % 2 == 0 { low[i / 2] } else { high[i / 2] }
  }
}

// Lifts each odd item by the even items on either side of it.
inline fn predict(low: [Int], edit high: [Int], step: Step, direction: Direction) {
  require 1 <= high.size <= low.size <= high.size + 1
  claim high == predicted(low, old high, step, direction)

  last = low.size - 1
  for i in 0..last {
    high[i] = lifted(high[i], low[i], low[i + 1], step, direction)
  }

  if high.size > last {
    high[last] = lifted(high[last], low[last], low[last], step, direction)
  }
}

// Lifts each even item by the odd items on either side of it.
inline fn update(edit low: [Int], high: [Int], step: Step, direction: Direction) {
  require 1 <= high.size <= low.size <= high.size + 1
  claim low == updated(old low, high, step, direction)

  end = high.size
  low[0] = lifted(low[0], high[0], high[0], step, direction)
  for i in 1..end {
    low[i] = lifted(low[i], high[i - 1], high[i], step, direction)
  }

  if low.size > end {
    low[end] = lifted(low[end], high[end - 1], high[end - 1], step, direction)
  }
}

inline fn lifted(item: Int, left: Int, right: Int, step: Step, direction: Direction) -> Int {
  amount = ((left +% right) *% step.numerator +% (1 << (step.shift - 1))) >> step.shift
  if direction == :forward { item +% amount } else { item -% amount }
}
