// Writes the coefficients of a window's bands with the most important bits first, so that any
// prefix reads as a rough version of them, and the whole reads exactly.
//
// First comes the bit width of each band's largest coefficient. Then come the passes, each of which
// covers one bit plane of one band:
//
//   the answers that lead the search to the coefficients whose highest bit is in this plane
//   a sign for each of those, which is 1 if it's negative
//   this plane's bit of each coefficient that an earlier pass found
import cursor/low_bits { Writer }
import ./search { Found, Search }

const width_bits = 6

// A band's weight says how much more an error in it harms the trace than the same error in a
// sample would. This much weight doubles the harm, and so is worth one plane.
const weight_per_plane = 6

// A run of a window's coefficients.
pub data Band { start: Size, size: Size, weight: Int }

type Width = Int where 0 <= it < 1 << width_bits

data Pass { band: Size, plane: Int where 0 <= it < 63 }

// Returns exactly how many bits `write` spends on a band. It works in `scratch`.
pub fn cost(band: [Int], edit scratch: [u8]) -> Int {
  require band.size >= 1, scratch.size >= scratch_size(band.size)

  width_bits + fill_widths(band, edit scratch)
}

pub fn scratch_size(band_size: Size) -> Size { 2 << (max(band_size, 1) - 1).bit_width() }

// Gives each node of the band's search tree the bit width of the largest coefficient under it.
// Returns how many bits the band's passes take.
simd fn fill_widths(band: [Int], edit widths: [u8]) -> Int {
  var first = scratch_size(band.size) / 2, size = band.size, bits = 0

  // A coefficient's highest bit isn't sent but its sign is, so it takes as many bits as it's wide.
  edit leaves = widths[first..first + size]
  for i, coefficient in band {
    width = coefficient.abs().bit_width()
    leaves[i] = u8(width)
    bits += width
  }

  while first > 1 {
    size_above = (size + 1) / 2
    bits += widths.edit_split(first, (edit upper, edit lower) => {
      search.widths_above(lower[..size], edit upper[first / 2..first / 2 + size_above])
    })

    first /= 2
    size = size_above
  }

  bits
}

// Orders the passes by how much they mend the trace. Ties go to the earlier band.
fn schedule(bands: [Band], widths: [Width]) -> List<Pass> {
  var passes = List<Pass>()
  for band, width in widths {
    for plane in 0..width { passes.push(Pass { band, plane }) }
  }

  passes.sort_by_int(pass => -(pass.plane * weight_per_plane + bands[pass.band].weight))
  passes
}

type BandWriter {
  search: Search,
  widths: List<u8>,
  magnitudes: List<Int>,  // These are in the order that they were found.
}

pub fn write(coefficients: [Int], bands: [Band], edit out: Writer) {
  var writers = bands.map(band => BandWriter.new(coefficients[band.start..band.start + band.size]))
  widths = writers.map(writer => Width(writer.widths[1]))
  for width in widths { out.put(width, width_bits) }

  var found = Found.new(coefficients.size)
  for pass in schedule(bands, widths) {
    start = bands[pass.band].start
    writers[pass.band].write_pass(coefficients[start..], pass.plane, edit found, edit out)
  }
}

fn BandWriter.new(band: [Int]) -> BandWriter {
  var widths = List.filled(scratch_size(band.size), u8(0)), magnitudes = List<Int>()
  _ = fill_widths(band, edit widths)
  magnitudes.reserve(band.size)
  BandWriter { search: Search.new(band.size), widths, magnitudes }
}

simd fn BandWriter.write_pass(
  edit self,
  band: [Int],
  plane: Int,
  edit found: Found,
  edit out: Writer,
) {
  require 0 <= plane < 63

  @search.pass(edit found, (node, size) => {
    answer = Int(@widths[node] > plane)
    out.put(answer, size)
    answer
  })

  earlier = @magnitudes.size
  first_leaf = @search.first_leaf()
  for leaf in found.leaves() {
    coefficient = band[leaf - first_leaf]
    out.put(Int(coefficient < 0), 1)
    @magnitudes.push(coefficient.abs())
  }

  for group in @magnitudes[..earlier].chunks(32) {
    var word = 0
    for i, magnitude in group { word |= ((magnitude >> plane) & 1) << i }
    out.put(word, group.size)
  }
}

type BandReader {
  search: Search,

  // These have an item for each coefficient that was found, in that order. A magnitude has its
  // known bits and then a 1, which puts it in the middle of the values that it may have.
  magnitudes: List<Int> = [],
  places: List<Place> = [],
}

data Place { leaf: u32, is_negative: Bool }

// Reads as much as `bytes` has, from the bit at `position`, into coefficients that start as zeros.
// Returns the position that it reached, which is past the end if the bytes ran out.
pub fn read(bytes: [u8], position: Size, bands: [Band], edit coefficients: [Int]) -> Size {
  widths = List.filled_by(bands.size, i => {
    Width(Int(low_bits.peek_at(bytes, position + i * width_bits) % (1 << width_bits)))
  })

  var readers = bands.map(band => BandReader { search: Search.new(band.size) })
  var found = Found.new(coefficients.size), next = position + bands.size * width_bits
  for pass in schedule(bands, widths) {
    if next > bytes.size * 8 { break }
    next = readers[pass.band].read_pass(bytes, next, pass.plane, edit found)
  }

  for b, reader in readers {
    offset = bands[b].start - reader.search.first_leaf()
    for i, place in reader.places {
      sign = 1 - 2 * Int(place.is_negative)
      coefficients[offset + place.leaf] = sign * reader.magnitudes[i]
    }
  }

  next
}

simd fn BandReader.read_pass(
  edit self,
  bytes: [u8],
  position: Size,
  plane: Int,
  edit found: Found,
) -> Size {
  require 0 <= plane < 63

  // Answers from past the end are made up, but do no harm, as a coefficient counts only once its
  // sign has been read.
  var next: Int = position
  @search.pass(edit found, (_, size) => {
    answer = Int(low_bits.peek_at(bytes, next) & 1) | (1 - size)
    next += size
    answer
  })

  end = bytes.size * 8
  bit = 1 << plane
  earlier = @magnitudes.size
  for i, leaf in found.leaves().first_items(max(end - next, 0)) {
    @places.push(Place { leaf, is_negative: low_bits.peek_at(bytes, next + i) & 1 == 1 })
  }

  @magnitudes.grow_to(@places.size, bit | (bit >> 1))
  next += found.leaves().size

  known = min(earlier, max(end - next, 0))
  for start in 0..known by 32 {
    word = Int(low_bits.peek_at(bytes, next + start) & 0xffff_ffff)
    edit group = @magnitudes[start..min(start + 32, known)]
    for i in 0..group.size {
      group[i] = (group[i] & ~bit) | (((word >> i) & 1) <<% plane) | (bit >> 1)
    }
  }

  next + earlier
}
