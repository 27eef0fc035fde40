// Writes and reads a band's coefficients in passes, one for each bit plane from the highest down.
// Each pass halves the band's errors, and the last makes it exact. A pass has:
//
//   the answers that lead the search to the coefficients whose highest bit is in this plane
//   a sign for each of those, which is 1 if it's negative
//   this plane's bit of each coefficient that an earlier pass found
import cursor/low_bits { Writer }
import ./lifting
import ./search { BandSize, Found, Search }

// The bit width of a band's largest coefficient, which is also how many passes the band has.
pub type Width = Int where 0 <= it < 64

pub type Plane = Int where 0 <= it < 63

// The samples have 32 bits once their mean is taken out, and each of eight splits adds up to three.
pub const max_coefficient = 1 << 56

// Returns a band's width, and exactly how many bits its passes take. It works in `scratch`.
pub fn measure(band: [Int], edit scratch: [u8]) -> (Width, Int) {
  require 1 <= band.size <= 1 << 31, scratch.size >= scratch_size(band.size)
  proved require lifting.is_within(band, max_coefficient)
  claim result.1.abs() <= 2048 * band.size

  bits = fill_widths(band, edit scratch)
  (Width(scratch[1]), bits)
}

pub fn scratch_size(band_size: BandSize) -> Size { 2 * search.leaf_room(band_size) }

// Gives each node of the band's search tree the bit width of the largest coefficient under it.
// Returns how many bits the band's passes take.
simd fn fill_widths(band: [Int], edit widths: [u8]) -> Int {
  proved require 1 <= band.size <= 1 << 31 and widths.size >= scratch_size(band.size)
  proved require lifting.is_within(band, max_coefficient)
  claim widths[1] <= 57 and result.abs() <= 2048 * band.size

  var first = scratch_size(band.size) / 2, size = band.size, bits = 0

  // A coefficient's highest bit isn't sent but its sign is, so it takes as many bits as it's wide.
  edit leaves = widths[first..first + size]
  for i, coefficient in band {
    invariant 0 <= bits <= 57 * i and every k in 0..i { leaves[k] <= 57 }

    width = coefficient.abs().bit_width()
    leaves[i] = u8(width)
    bits += width
  }

  while first > 1 {
    invariant first.is_power_of_two() and 1 <= size <= first and 2 * first <= widths.size
    invariant every at in first..first + size { widths[at] <= 57 }
    invariant bits.abs() <= 57 * band.size + 512 * (search.leaf_room(band.size) - first)

    size_above = (size + 1) / 2
    bits += widths.edit_split(first, (edit upper, edit lower) => {
      search.widths_above(lower[..size], edit upper[first / 2..first / 2 + size_above])
    })

    first /= 2
    size = size_above
  }

  bits
}

pub type BandWriter {
  search: Search,
  widths: List<u8>,
  magnitudes: List<Int>,  // These are in the order that they were found.
}
  claim @widths.size == scratch_size(@search.size) and @widths[1] <= 57

pub spec fn BandWriter.size(self) -> Int { @search.size }

pub fn BandWriter.new(band: [Int]) -> BandWriter {
  require 1 <= band.size <= 1 << 31
  proved require lifting.is_within(band, max_coefficient)
  claim result.size() == band.size

  var widths = List.filled(scratch_size(band.size), u8(0)), magnitudes = List<Int>()
  _ = fill_widths(band, edit widths)
  magnitudes.reserve(band.size)
  BandWriter { search: Search.new(band.size), widths, magnitudes }
}

pub fn BandWriter.width(self) -> Width { Width(@widths[1]) }

pub simd fn BandWriter.pass(
  edit self,
  band: [Int],
  plane: Plane,
  edit found: Found,
  edit out: Writer,
) {
  proved require band.size == @size() and found.has_room_for(band.size)
  proved require lifting.is_within(band, max_coefficient)
  claim @size() == (old self).size() and found.room() == (old found).room()

  _ = @search.pass(edit found, (node, size, _) => {
    answer = Int(is_significant(@widths, node, plane))
    out.put(answer, size)
    answer
  })

  earlier = @magnitudes.size
  first_leaf = @search.first_leaf()
  for leaf in found.leaves() {
    coefficient = band[leaf - first_leaf]
    out.put(Int(coefficient < 0), 1)
    @magnitudes.push(coefficient.abs())
  }

  for group in @magnitudes[..earlier].chunks(32) {
    var word = 0
    for i, magnitude in group { word |= ((magnitude >> plane) & 1) << i }
    out.put(word, group.size)
  }
}

fn is_significant(widths: [u8], node: u32, plane: Plane) -> Bool {
  proved require node < widths.size

  widths[node] > plane
}

pub type BandReader {
  search: Search,

  // These have an item for each coefficient that was found, in that order. A magnitude has its
  // known bits and then a 1, which puts it in the middle of the values that it may have.
  magnitudes: List<Magnitude> = [],
  places: List<Place> = [],
}
  claim @magnitudes.size == @places.size
  claim every place in @places {
    0 <= place.leaf - search.leaf_room(@search.size) < @search.size
  }

type Magnitude = Int where it >= 0

pub spec fn BandReader.size(self) -> Int { @search.size }

data Place { leaf: u32, is_negative: Bool }

pub fn BandReader.new(band_size: BandSize) -> BandReader {
  claim result.size() == band_size

  BandReader { search: Search.new(band_size) }
}

// Writes what's known of the coefficients into a band of zeros.
pub fn BandReader.fill(self, edit band: [Int]) {
  proved require band.size == @size()
  claim never panics

  first_leaf = @search.first_leaf()
  for i, place in @places {
    sign = 1 - 2 * Int(place.is_negative)
    band[place.leaf - first_leaf] = sign * @magnitudes[i]
  }
}

// Reads as much of a pass as `bytes` has, from the bit at `position`. Returns the position after
// it, which is past the end if the bytes ran out.
pub simd fn BandReader.pass(
  edit self,
  bytes: [u8],
  position: Size,
  plane: Plane,
  edit found: Found,
) -> Size {
  proved require position <= 1 << 55
  proved require found.has_room_for(@size())
  claim @size() == (old self).size() and found.room() == (old found).room()
  claim never panics

  // Answers from past the end are made up, but do no harm, as a coefficient counts only once its
  // sign has been read.
  var next = position + @search.pass(edit found, (_, _, skipped) => {
    Int(low_bits.peek_at(bytes, position + skipped) & 1)
  })

  end = bytes.size * 8
  bit = 1 << plane
  earlier = @magnitudes.size
  for i, leaf in found.leaves().first_items(max(end - next, 0)) {
    @places.push(Place { leaf, is_negative: low_bits.peek_at(bytes, next + i) & 1 == 1 })
  }

  @magnitudes.grow_to(@places.size, bit | (bit >> 1))
  next += found.leaves().size

  known = min(earlier, max(end - next, 0))
  for start in 0..known by 32 {
    word = Int(low_bits.peek_at(bytes, next + start) & 0xffff_ffff)
    edit group = @magnitudes[start..min(start + 32, known)]
    for i in 0..group.size {
      group[i] = (group[i] & ~bit) | (((word >> i) & 1) <<% plane) | (bit >> 1)
    }
  }

  next + earlier
}
