// Turns a window of samples into one stream of bytes. Any prefix of it decodes to a rough trace,
// and all of it to the exact one. So the rough version is the stream's start, and the remainder is
// the rest, which can be cut wherever the link's spare room ends.
//
//   varint    how many bytes follow these three numbers
//   varint    how many samples there are
//   zigzag    their mean, which is taken out of them, since digitizers have large offsets
//   bits      the basis and its bands (bands.stet), padded to a whole byte
//   4 bytes   the CRC-32C of the samples, with it and them in little-endian order
part proofs/stream

import crc
import cursor
import leb128
import cursor/low_bits { Writer }
import ./bands
import ./basis

// A few bytes can stand for any number of equal samples, so without a limit, one forged packet
// could fill the post's memory. This is a minute at over 17,000 samples a second.
pub const max_samples = 1 << 20

// No sample takes more than 9 bytes, even with no splits.
pub const max_size = 16 * max_samples

// Four bytes for the size, three for the count and five for the mean.
pub const max_header_size = 12

pub const checksum_size = 4

pub type Trace = rough(List<i32>) | exact(List<i32>)

pub fn Trace.samples(self) -> [i32] {
  match self {
    :rough(samples) | :exact(samples) => samples
  }
}

pub data Encoded {
  bytes: List<u8>,
  checksum: u32,  // The bytes end with this.
  band_count: Size,
  peak: Size,  // This is the furthest that a sample is from the mean.
}

// The bytes aren't a stream that `encode` wrote, or are parts of two different ones.
pub data Corrupt {}

pub Corrupt is Shown {
  fn text(self) -> Text {
    "the window's bytes don't decode to the samples that were recorded"
  }
}

// Whether these bytes start with a header that's in range, and that says how many of them there
// are.
pub spec fn has_true_header(whole: [u8]) -> Bool {
  count_at = leb128.end(whole, 0)
  mean_at = count_at + leb128.end(whole[count_at..], 0)
  body_at = mean_at + leb128.end(whole[mean_at..], 0)
  0 < count_at < mean_at < body_at <= max_header_size
    and body_at + checksum_size <= whole.size <= max_size
    and leb128.first(whole) == whole.size - body_at
    and leb128.first(whole[count_at..]) <= max_samples
    and leb128.first(whole[mean_at..]) <= u32.max_value()
}

pub fn encode(samples: [i32]) -> Encoded {
  require samples.size <= max_samples
  claim 0 < result.bytes.size <= max_size
  claim has_true_header(result.bytes)
  claim result.bytes.le32(result.bytes.size - 4) == checksum(samples)
  claim result.checksum == checksum(samples)
  claim result.peak == mean_and_peak(samples).1

  (mean, peak) = mean_and_peak(samples)
  var window = samples.map(sample => Int(sample) - mean), bits = Writer.new(), band_count = 0
  if not window.is_empty() {
    chosen = basis.choose(edit window)
    band_count = bands.write(window, chosen, edit bits)
  }

  body = bits.finish()
  var bytes = List<u8>()
  leb128.put(edit bytes, u64(body.size + checksum_size))
  leb128.put(edit bytes, u64(samples.size))
  leb128.put_zigzag(edit bytes, mean)
  bytes.extend(body)
  sum = checksum(samples)
  bytes.put_le32(sum)
  if bytes.size > max_size { panic("no sample takes more than 16 bytes") }
  proof header_reads_back(bytes, samples.size, leb128.zigzag(mean), body + sum.le_bytes().list())
  Encoded { bytes, checksum: sum, band_count, peak }
}

simd fn mean_and_peak(samples: [i32]) -> (Int, Size) {
  require samples.size <= max_samples
  claim i32.min_value() <= result.0 <= i32.max_value()
  claim samples.is_empty() or result.0 == samples.sum() / samples.size
  claim every sample in samples { (sample - result.0).abs() <= result.1 }
  claim samples.is_empty() or any sample in samples { (sample - result.0).abs() == result.1 }

  var lowest = samples.first() else return (0, 0)
  var highest = lowest, total = 0
  for i, sample in samples {
    invariant samples.has(lowest) and samples.has(highest)
    invariant every earlier in samples[..i] { lowest <= earlier <= highest }

    total += sample
    lowest = min(lowest, sample)
    highest = max(highest, sample)
  }

  mean = total / samples.size
  (mean, max(highest - mean, mean - lowest))
}

// A stream ends with this, which also tells one recording from another that has its id.
pub fn checksum(samples: [i32]) -> u32 {
  // It covers every bit of every sample.
  claim result == crc.crc32c_of(0, bytes_of(samples))

  var bytes = List<u8>()
  bytes.put_le32s(samples, sample => u32.wrap(sample))
  prove bytes == bytes_of(samples)
  crc.crc32c(0, bytes)
}

spec fn bytes_of(samples: [i32]) -> List<u8> {
  range_list(0, 4 * samples.size).map(at => u32.wrap(samples[at / 4]).le_bytes()[at % 4])
}

data Header { size: Size, stream_size: Size, sample_count: Size, mean: i32 }

// Returns none if the prefix ends inside the header.
fn read_header(prefix: [u8]) -> Header? fails Corrupt {
  claim if succeeds and result is some(header) {
    header.size <= prefix.size <= header.stream_size <= max_size
      and header.size + checksum_size <= header.stream_size
      and header.sample_count <= max_samples
  }

  claim every whole: List<u8> {
    if has_true_header(whole) and prefix.is_prefix_of(whole) {
      succeeds and match result {
        some(header) => header.stream_size == whole.size
        none => prefix.size < min(max_header_size, whole.size)
      }
    }
  } by {
    header_in_prefix(prefix, whole)
  }

  var input = cursor.new(prefix)
  (rest_size, sample_count, mean) = (
    input.varint_size(),
    input.varint_size(),
    input.zigzag_varint(),
  ) catch e {
    if e.kind == :truncated and prefix.size < max_header_size { return none }
    fail Corrupt {}
  }

  size = input.position()
  if not (checksum_size <= rest_size <= max_size - size) { fail Corrupt {} }
  if sample_count > max_samples or prefix.size > size + rest_size { fail Corrupt {} }
  Header {
    size,
    stream_size: size + rest_size,
    sample_count,
    mean: i32.of(mean) else fail Corrupt {},
  }
}

// The size of the stream that starts with this prefix, or none if too little of it is there to say.
pub fn full_size(prefix: [u8]) -> Size? fails Corrupt {
  claim if succeeds and result is some(size) { prefix.size <= size <= max_size }

  // Any start of a stream gives its true size, unless it's too short to have the header.
  claim every whole: List<u8> {
    if has_true_header(whole) and prefix.is_prefix_of(whole) {
      succeeds
        and (result == whole.size
          or (result is none and prefix.size < min(max_header_size, whole.size)))
    }
  }

  read_header(prefix)?.stream_size
}

// Returns none if the prefix is too short to say how many samples there are.
pub fn decode(prefix: [u8]) -> Trace? fails Corrupt {
  claim never panics
  claim terminates
  claim (succeeds and result is none) == (full_size(prefix) returns none)

  // A trace is only called exact if it has the checksum that the stream ends with.
  claim if succeeds and result is some(:exact(samples)) {
    prefix.le32(prefix.size - 4) == checksum(samples)
  }

  header = try read_header(prefix)
  body = prefix[header.size..min(prefix.size, header.stream_size - checksum_size)]
  var window = List.filled(header.sample_count, 0)
  if not window.is_empty() {
    splits = bands.read(body, edit window)
    basis.restore(edit window, splits)
  }

  // A rough trace may overshoot a sample's range, where the original came close to its end.
  mean = Int(header.mean)
  (lowest, highest) = (Int(i32.min_value()) - mean, Int(i32.max_value()) - mean)
  samples = window.map(value => i32(value.clamp(lowest, highest) + mean))
  if prefix.size < header.stream_size { return :rough(samples) }
  if prefix.load_le32(prefix.size - checksum_size) != checksum(samples) { fail Corrupt {} }
  :exact(samples)
}
