import random
import cursor/low_bits { Writer }
import ./basis { Basis, Choice }
import ./lifting
import ./planes { BandWriter }
import ./search { Found }
import ../demo/volcano

fn widened(samples: [i32]) -> List<Int> { samples.map(sample => Int(sample)) }

// Counts the bits that are really written for a basis and its coefficients.
fn written_bits(coefficients: [Int], chosen: Basis) -> Int {
  var out = Writer.new()
  _ = write(coefficients, chosen, edit out)
  out.out.size * 8 + out.pending
}

fn halves(band: [Int]) -> (List<Int>, List<Int>) {
  var low = List.filled((band.size + 1) / 2, 0), high = List.filled(band.size / 2, 0)
  lifting.split(band, edit low, edit high)
  (low, high)
}

// Works out each node's reach from its definition, and returns this one's.
fn fill_reaches(band: [Int], number: Int, edit tree: Basis) -> Int {
  var reach = band.map(item => item.abs().bit_width()).max() else 0
  if number < 256 and band.size >= 2 {
    (low, high) = halves(band)
    reach = max(reach, fill_reaches(low, 2 * number, edit tree))
    reach = max(reach, fill_reaches(high, 2 * number + 1, edit tree))
  }

  tree[number].reach = reach
  reach
}

data Pruning { splits: List<Int>, coefficients: List<Int> }

fn every_pruning(band: [Int], number: Int, depth: Int) -> List<Pruning> {
  var prunings: List<Pruning> = [Pruning { splits: [], coefficients: band.list() }]
  if depth == 0 or band.size < 2 { return prunings }

  (low, high) = halves(band)
  uppers = every_pruning(high, 2 * number + 1, depth - 1)
  for lower in every_pruning(low, 2 * number, depth - 1) {
    for upper in uppers {
      splits = [number].list() + lower.splits + upper.splits
      prunings.push(Pruning { splits, coefficients: lower.coefficients + upper.coefficients })
    }
  }

  prunings
}

// Writes out every pruning down to a depth, and returns the fewest bits that any took.
fn fewest_bits(samples: [Int], depth: Int) -> Int {
  var unsplit: Basis = [Choice { reach: 0, is_split: false }; 512], fewest = Int.max_value()
  _ = fill_reaches(samples, 1, edit unsplit)
  for pruning in every_pruning(samples, 1, depth) {
    var tree = copy unsplit
    for number in pruning.splits { tree[number].is_split = true }
    fewest = min(fewest, written_bits(pruning.coefficients, tree))
  }

  fewest
}

fn chosen_bits(samples: [Int]) -> Int {
  var window = copy samples
  chosen = basis.choose(edit window)
  written_bits(window, chosen)
}

test "no pruning of a short window is cheaper than the chosen one" (seed: u16, length: u8) {
  // A tone in noise, so that some splits pay and others don't.
  var rng = random.new(seed)
  pitch = 3.1 * rng.float()
  loudness = F64(1 << rng.below(20))
  samples = List.filled_by(1 + length % 13, i => {
    ((pitch * F64(i)).sin() * loudness).to_int_clamped(-1_000_000, 1_000_000) + rng.below(3)
  })

  expect chosen_bits(samples) == fewest_bits(samples, 8)
  expect 6 + cheapest(samples, 8).1 == fewest_bits(samples, 8)
}

test "no pruning three deep is cheaper for a whole minute" {
  samples = widened(each(volcano.calm(1), volcano.tremor(1), volcano.quake(1)))
  expect chosen_bits(samples) <= fewest_bits(samples, 3)
}

fn unsplit_bits(band: [Int]) -> (Int, Int) {
  var writer = BandWriter.new(band), found = Found.new(band.size), out = Writer.new()
  for plane in reverse 0..writer.width() { writer.pass(band, plane, edit found, edit out) }
  (writer.width(), out.out.size * 8 + out.pending)
}

fn drop_size(from: Int, to: Int) -> Int {
  if to == 0 { from } else { from - to + 1 }
}

// Writes out every band of the whole tree, and adds up the format's other bits by hand. Returns a
// node's reach, and the fewest bits that any pruning of it takes.
fn cheapest(band: [Int], splits_left: Int) -> (Int, Int) {
  (width, pass_bits) = unsplit_bits(band)
  if width == 0 { return (0, 0) }
  if splits_left == 0 or band.size < 2 { return (width, drop_size(width, width) + pass_bits) }

  (low, high) = halves(band)
  (low_reach, low_cost) = cheapest(low, splits_left - 1)
  (high_reach, high_cost) = cheapest(high, splits_left - 1)
  reach = max(width, max(low_reach, high_reach))
  whole = drop_size(reach, width) + pass_bits
  split = drop_size(reach, low_reach) + low_cost + drop_size(reach, high_reach) + high_cost
  (reach, 1 + min(whole, split))
}

test "no pruning of all eight splits is cheaper for a whole minute" (seed: u16) {
  samples = widened(each(volcano.calm(seed), volcano.tremor(seed), volcano.quake(seed)))
  window = samples.map(sample => sample - 41_000)
  expect chosen_bits(window) == 6 + cheapest(window, 8).1
}

test "a basis and its bands read back, and restore their window" (first: i32, rest: List<i32>) {
  samples = widened([first].list() + rest)
  var window = copy samples, out = Writer.new(), restored = List.filled(samples.size, 0)
  chosen = basis.choose(edit window)
  band_count = write(window, chosen, edit out)
  splits = read(out.finish(), edit restored)
  expect restored == window and splits.size == band_count - 1
  basis.restore(edit restored, splits)
  expect restored == samples
}

fn band_count(take window: List<Int>) -> Size {
  var out = Writer.new()
  chosen = basis.choose(edit window)
  write(window, chosen, edit out)
}

test "tremor gets narrow bands, and a lone spike isn't split at all" {
  tremor = widened(volcano.tremor(1)).map(sample => sample - 41_000)
  quake = widened(volcano.quake(1)).map(sample => sample - 41_000)
  expect band_count(tremor) > 2 * band_count(quake)
  expect band_count(List.filled_by(6000, i => if i == 1234 { 50_000 } else { 0 })) == 1
}

test "the heavier band goes first" {
  // The two halves have the same ten bits, and two bytes only have room for the first few.
  var tree: Basis = [Choice { reach: 10, is_split: false }; 512], out = Writer.new(), rough = [0, 0]
  tree[1].is_split = true
  _ = write([1000, 1000], tree, edit out)
  _ = read(out.finish()[..2], edit rough)
  expect rough == [960, 896]
}
