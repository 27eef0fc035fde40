import cursor/low_bits { Writer }

data Sample { first: i32, rest: List<i32>, weight: i8 }

// Lays some bands end to end.
fn laid_out(samples: [Sample]) -> (List<Int>, List<Band>) {
  var coefficients = List<Int>(), bands = List<Band>()
  for sample in samples {
    bands.push(Band { start: coefficients.size, size: 1 + sample.rest.size, weight: sample.weight })
    coefficients.push(sample.first)
    for item in sample.rest { coefficients.push(item) }
  }

  (coefficients, bands)
}

fn written(coefficients: [Int], bands: [Band]) -> List<u8> {
  var out = Writer.new()
  write(coefficients, bands, edit out)
  out.finish()
}

fn read_back(bytes: [u8], bands: [Band]) -> (List<Int>, Size) {
  var coefficients = List.filled(bands.sum(band => band.size), 0)
  end = read(bytes, 0, bands, edit coefficients)
  (coefficients, end)
}

test "the format, worked by hand" {
  // The width is 3. In plane 2, the left item is found and the right one isn't, and the sign is +.
  // In plane 1, the right item is found, its sign is -, and the 5 has a 0. In plane 0, both have
  // a 1.
  bands = [Band { start: 0, size: 2, weight: 0 }]
  expect written([5, -3], bands) == [0b01_000011, 0b11_011_0]

  // The first byte stops short of the sign, so nothing is known yet.
  expect read_back([0b01_000011], bands).0 == [0, 0]
}

test "bands read back exactly, and take the bits that their costs said" (samples: List<Sample>) {
  (coefficients, bands) = laid_out(samples)
  var scratch = List.filled(scratch_size(coefficients.size), u8(0xff)), bits = 0
  for band in bands {
    bits += cost(coefficients[band.start..band.start + band.size], edit scratch)
  }

  bytes = written(coefficients, bands)
  expect bytes.size == bits.ceil_div(8)
  expect read_back(bytes, bands) == (coefficients, bits)
}

test "a prefix gives each coefficient as 0, or to within half of itself" (a: Sample, b: Sample) {
  (coefficients, bands) = laid_out([a, b])
  bytes = written(coefficients, bands)
  for size in 0..bytes.size {
    (rough, end) = read_back(bytes[..size], bands)
    expect end > size * 8
    for i, exact in coefficients {
      expect rough[i] == 0 or 2 * (rough[i] - exact).abs() <= exact.abs()
    }
  }
}

test "the heavier band goes first" {
  bands = [Band { start: 0, size: 1, weight: 0 }, Band { start: 1, size: 1, weight: 60 }]
  expect read_back(written([1000, 1000], bands)[..2], bands).0 == [0, 992]
}
