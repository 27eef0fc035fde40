// Why a stream's header has its true size, and why its start has the same header as the whole.
part of stream

proof fn header_reads_back(whole: [u8], sample_count: Size, mean: u64, rest: [u8]) {
  require checksum_size <= rest.size, whole.size <= max_size
  require sample_count <= max_samples, mean <= u32.max_value()
  require whole
    == leb128.encoding(rest.size) + leb128.encoding(sample_count) + leb128.encoding(mean) + rest
  claim has_true_header(whole)

  count_at = leb128.encoding(rest.size).size
  mean_at = count_at + leb128.encoding(sample_count).size
  prove count_at <= 4
  prove leb128.encoding(sample_count).size <= 3
  prove leb128.encoding(mean).size <= 5

  // Each of the three numbers is read as it was written, and ends where the next begins.
  leb128.reads_back(whole, u64(rest.size))
  leb128.reads_back(whole[count_at..], u64(sample_count))
  leb128.reads_back(whole[mean_at..], mean)
}

proof fn varint_in_prefix(prefix: [u8], whole: [u8]) {
  require prefix.is_prefix_of(whole), leb128.end(whole, 0) > 0
  claim reads_alike(prefix, whole)

  end_in_prefix(prefix, whole, 0)
  if leb128.end(whole, 0) <= prefix.size { value_in_prefix(prefix, whole, leb128.end(whole, 0)) }
}

proof fn end_in_prefix(prefix: [u8], whole: [u8], from: Int) {
  require prefix.is_prefix_of(whole), leb128.end(whole, from) > 0
  claim leb128.end(whole, from) > from
  claim every at in from..leb128.end(whole, from) - 1 { whole[at] >= 128 }
  claim leb128.end(prefix, from)
    == if leb128.end(whole, from) <= prefix.size { leb128.end(whole, from) } else { 0 }
  decreases 10 - from

  if whole[from] >= 128 { end_in_prefix(prefix, whole, from + 1) }
}

proof fn value_in_prefix(prefix: [u8], whole: [u8], size: Int) {
  require prefix.is_prefix_of(whole), 0 <= size <= prefix.size
  claim leb128.value(prefix, size) == leb128.value(whole, size)

  if size > 0 { value_in_prefix(prefix, whole, size - 1) }
}

proof fn header_in_prefix(prefix: [u8], whole: [u8]) {
  claim if has_true_header(whole) and prefix.is_prefix_of(whole) {
    count_at = leb128.end(whole, 0)
    mean_at = count_at + leb128.end(whole[count_at..], 0)
    reads_alike(prefix, whole)
      and (prefix.size < count_at or reads_alike(prefix[count_at..], whole[count_at..]))
      and (prefix.size < mean_at or reads_alike(prefix[mean_at..], whole[mean_at..]))
  }

  if has_true_header(whole) and prefix.is_prefix_of(whole) {
    count_at = leb128.end(whole, 0)
    mean_at = count_at + leb128.end(whole[count_at..], 0)

    // The same holds for each of the three numbers that the prefix reaches.
    varint_in_prefix(prefix, whole)
    if prefix.size >= count_at { varint_in_prefix(prefix[count_at..], whole[count_at..]) }
    if prefix.size >= mean_at { varint_in_prefix(prefix[mean_at..], whole[mean_at..]) }
  }
}

// A varint reads the same from a prefix that has all of it, and is cut short in any other.
spec fn reads_alike(prefix: [u8], whole: [u8]) -> Bool {
  if leb128.end(whole, 0) <= prefix.size {
    leb128.end(prefix, 0) == leb128.end(whole, 0) and leb128.first(prefix) == leb128.first(whole)
  } else {
    leb128.end(prefix, 0) == 0 and every byte in prefix { byte >= 128 }
  }
}
