import random
import cursor/low_bits { Writer }
import ./lifting
import ./planes { Band }
import ../demo/volcano

fn widened(samples: [i32]) -> List<Int> { samples.map(sample => Int(sample)) }

// Counts the bits that are really written for a basis and its coefficients.
fn written_bits(coefficients: [Int], bands: [Band]) -> Int {
  var out = Writer.new()
  write(coefficients.size, bands, edit out)
  planes.write(coefficients, bands, edit out)
  out.out.size * 8 + out.pending
}

// Every way to prune a band's tree, each as a list of its leaves' coefficients.
fn every_pruning(band: [Int], splits_left: Int) -> List<List<List<Int>>> {
  var prunings: List<List<List<Int>>> = [[band.list()]]
  if splits_left == 0 or band.size < 2 { return prunings }

  var low = List.filled((band.size + 1) / 2, 0), high = List.filled(band.size / 2, 0)
  lifting.split(band, edit low, edit high)
  uppers = every_pruning(high, splits_left - 1)
  for lower in every_pruning(low, splits_left - 1) {
    for upper in uppers { prunings.push(lower + upper) }
  }

  prunings
}

fn pruning_bits(leaves: [List<Int>]) -> Int {
  var bands = List<Band>(), start = 0
  for leaf in leaves {
    bands.push(Band { start, size: leaf.size, weight: 0 })
    start += leaf.size
  }

  written_bits(leaves.flatten(), bands)
}

test "no pruning of a short window is cheaper than the chosen one" (seed: u16, length: u8) {
  // A tone in noise, so that some splits pay and others don't.
  var rng = random.new(seed)
  pitch = 3.1 * rng.float()
  samples = List.filled_by(1 + length % 13, i => {
    ((pitch * F64(i)).sin() * 1e6).to_int_clamped(-1_000_000, 1_000_000) + rng.below(9)
  })

  var window = copy samples
  bands = choose(edit window)
  expect written_bits(window, bands) == every_pruning(samples, 8).map(pruning_bits).min()
}

test "no pruning three deep is cheaper for a whole minute" {
  samples = widened(each(volcano.calm(1), volcano.tremor(1), volcano.quake(1)))
  var window = copy samples
  bands = choose(edit window)
  bits = written_bits(window, bands)
  expect every_pruning(samples, 3).all(leaves => bits <= pruning_bits(leaves))
}

test "a basis reads back, and restores its window" (first: i32, rest: List<i32>) {
  samples = widened([first].list() + rest)
  var window = copy samples, out = Writer.new()
  bands = choose(edit window)
  write(window.size, bands, edit out)
  expect read(window.size, out.finish()).0 == bands
  restore(edit window, bands)
  expect window == samples
}

test "tremor gets narrow bands, and a lone spike isn't split at all" {
  var tremor = widened(volcano.tremor(1)).map(sample => sample - 41_000)
  var quake = widened(volcano.quake(1)).map(sample => sample - 41_000)
  expect choose(edit tremor).size > 2 * choose(edit quake).size

  var spike = List.filled(6000, 0)
  spike[1234] = 50_000
  expect choose(edit spike).size == 1
}
