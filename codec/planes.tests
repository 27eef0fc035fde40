import cursor/low_bits { Writer }
import ./search { Found }

fn band_of(first: i32, rest: [i32]) -> List<Int> {
  [Int(first)].list() + rest.map(item => Int(item))
}

fn written(band: [Int]) -> (Width, List<u8>) {
  var writer = BandWriter.new(band), found = Found.new(band.size), out = Writer.new()
  for plane in reverse 0..writer.width() { writer.pass(band, plane, edit found, edit out) }
  (writer.width(), out.finish())
}

fn read_back(bytes: [u8], size: Size, width: Width) -> (List<Int>, Int) {
  var reader = BandReader.new(size), found = Found.new(size), position = 0
  for plane in reverse 0..width { position = reader.pass(bytes, position, plane, edit found) }

  var band = List.filled(size, 0)
  reader.fill(edit band)
  (band, position)
}

test "the format, worked by hand" {
  // In plane 2, the left item is found and the right one isn't, and the sign is +. In plane 1, the
  // right item is found, its sign is -, and the 5 has a 0. In plane 0, both have a 1.
  expect written([5, -3]) == (3, [0b11_011_001])

  // Eight bits are a sign and seven more of 1111101000, which leave it from 1000 to 1003.
  expect read_back(written([1000]).1[..1], 1, 10).0 == [1002]
}

test "a band reads back exactly, and takes the bits that were measured" (
  first: i32,
  rest: List<i32>,
) {
  band = band_of(first, rest)
  var scratch = List.filled(scratch_size(band.size), u8(0xff))
  (width, bits) = measure(band, edit scratch)
  (written_width, bytes) = written(band)
  expect written_width == width and bytes.size == bits.ceil_div(8)
  expect read_back(bytes, band.size, width) == (band, bits)
}

test "a prefix gives each coefficient as 0, or to within half of itself" (
  first: i32,
  rest: List<i32>,
) {
  band = band_of(first, rest)
  (width, bytes) = written(band)
  for size in 0..bytes.size {
    (rough, end) = read_back(bytes[..size], band.size, width)
    expect end > size * 8
    for i, exact in band {
      expect rough[i] == 0 or 2 * (rough[i] - exact).abs() <= exact.abs()
    }
  }
}
