import crc
import leb128
import random
import ../demo/volcano

test "a whole stream restores its samples exactly" (samples: List<i32>) {
  expect decode(encode(samples).bytes) == :exact(samples)
}

test "so does a minute of each kind of motion" (seed: u16) {
  for samples in [volcano.calm(seed), volcano.tremor(seed), volcano.quake(seed)] {
    expect decode(encode(samples).bytes) == :exact(samples)
  }
}

test "so do samples at the ends of their range, at awkward sizes" {
  size = each(1, 2, 3, 255, 256, 257, 1000)
  period = each(1, 2, 3, 64, 999)
  samples =
    List.filled_by(size, i => if i / period % 2 == 0 { i32.max_value() } else { i32.min_value() })
  bytes = encode(samples).bytes
  expect decode(bytes) == :exact(samples)
  expect bytes.size <= 9 * size + max_header_size + 5
}

test "every shorter prefix is rough, or too short to say" (samples: List<i32>) {
  bytes = encode(samples).bytes
  for size in 0..bytes.size {
    match decode(bytes[..size]) {
      some(:rough(trace)) =>
        expect trace.size == samples.size and full_size(bytes[..size]) == bytes.size
      some(:exact(_)) => expect false
      none => expect size < max_header_size and full_size(bytes[..size]) is none
    }
  }
}

fn fidelity_at(samples: [i32], bytes: [u8], size: Size) -> F64 {
  trace = decode(bytes[..size]) else panic("the header is there")
  volcano.fidelity(samples, trace.samples())
}

test "200 bytes give a fair likeness, and each doubling gives a better one" {
  (samples, least) =
    each((volcano.calm(2), 18.0), (volcano.tremor(2), 6.0), (volcano.quake(2), 15.0))
  bytes = encode(samples).bytes
  expect fidelity_at(samples, bytes, 200) >= least
  for size in [100, 200, 400, 800, 1600] {
    expect fidelity_at(samples, bytes, 2 * size) > fidelity_at(samples, bytes, size)
  }
}

test "a rough trace of full-scale motion doesn't wrap around" {
  samples =
    List.filled_by(1000, i => if i / 250 % 2 == 0 { i32.max_value() } else { i32.min_value() })
  expect fidelity_at(samples, encode(samples).bytes, 100) > 15.0
}

test "a dead sensor's minute takes a few bytes" {
  encoded = encode(List.filled(6000, i32(-7)))
  expect encoded.bytes[..5] == [5, 0xf0, 0x2e, 13, 0] and encoded.bytes.size == 9
  expect encoded.peak == 0 and encode([10, 10, 10, -30]).peak == 30
}

test "a flipped bit never gives other samples as exact" {
  samples = volcano.quake(3)[2000..2040].list()
  bytes = encode(samples).bytes
  for bit in 0..bytes.size * 8 {
    var damaged = copy bytes
    damaged[bit / 8] ^= u8(1) << (bit % 8)
    trace = decode(damaged) catch _ { continue }
    if trace is some(:exact(restored)) { expect restored == samples }
  }
}

fn forged_header(rest_size: u64, sample_count: u64, mean: Int) -> List<u8> {
  var bytes = List<u8>()
  leb128.put(edit bytes, rest_size)
  leb128.put(edit bytes, sample_count)
  leb128.put_zigzag(edit bytes, mean)
  bytes
}

test "any bytes after a header decode to a rough trace" (
  count: u8,
  mean: i32,
  seed: u16,
  fill: u8,
) {
  var rng = random.new(seed)
  body = rng.bytes(rng.below(3000)).map(byte => byte | fill)
  trace = decode(forged_header(5000, count, mean) + body)
  expect trace is some(:rough(samples)) and samples.size == count
}

test "an impossible header is refused" {
  expect decode(forged_header(4, max_samples + 1, 0)) fails Corrupt {}
  expect decode(forged_header(max_size, 1, 0)) fails Corrupt {}
  expect decode(forged_header(3, 1, 0)) fails Corrupt {}
  expect decode(forged_header(4, 1, 1 << 31)) fails Corrupt {}
  expect decode(List.filled(20, u8(0x80))) fails Corrupt {}
  expect decode(encode([1, 2]).bytes + [0]) fails Corrupt {}
}

// Motion that's made of whole numbers alone, so that it's the same on every machine.
fn tones_and_burst(size: Size, gain: Int) -> List<i32> {
  List.filled_by(size, i => {
    tones = 40 * (i % 50 - 25).abs() + 90 * (i % 7) + i * i % 17
    burst = if 2 * i > size { (i * i % 1999 - 999) * 300 / (2 * i - size) } else { 0 }
    i32(gain * (tones + burst) - 5000)
  })
}

// A station on the hillside may be older than its post, and a round trip can't see the two drift.
test "the format is the one that was first released" {
  (size, gain, stream_size, crc_of_stream) =
    each((5, 1, 22, 0xacb1_1f65), (6000, 1, 6982, 0xe278_07e5), (10_001, 1500, 24_380, 0x5a1a_1efa))
  samples = tones_and_burst(size, gain)
  bytes = encode(samples).bytes
  expect bytes.size == stream_size and crc.crc32c(0, bytes) == crc_of_stream
  expect decode(bytes) == :exact(samples)
}
