// A fixed block of memory that holds runs of bytes, each as a chain of pages. Any free page will do
// for any run, so runs can come and go in any order, and nothing ever has to be moved.

pub const page_size = 64

// Pages are numbered by u32s.
pub type Capacity = Int where 0 <= it < page_size << 32

pub type Run {
  first_page: u32,
  pub readonly size: Size,
  chain: ProofOnly<List<Int>>,
  pub readonly contents: ProofOnly<List<u8>>,  // This is what `put` was given.
}
  claim @contents.size == @size and @chain.size == pages_for(@size)

pub type Pages {
  bytes: List<u8>,
  links: List<u32>,  // Each page's successor, in its run or among the free pages.
  first_free: u32,
  pub readonly free: Size,
  free_chain: ProofOnly<List<Int>>,
}
  claim @bytes.size == @links.size * page_size and @links.size < 1 << 32
  claim @free == @free_chain.size and @free <= @links.size
  claim is_chain(@links, @first_free, @free_chain)

// Following the links from `first` visits these pages, and none of them twice.
spec fn is_chain(links: [u32], first: Int, chain: [Int]) -> Bool {
  (chain.is_empty() or chain[0] == first)
    and (every i in 0..chain.size { 0 <= chain[i] < links.size })
    and (every i in 1..chain.size { links[chain[i - 1]] == chain[i] })
    and every j in 0..chain.size {
      every i in 0..j { chain[i] != chain[j] }
    }
}

spec fn share_no_page(a: [Int], b: [Int]) -> Bool {
  every i in 0..a.size {
    every j in 0..b.size { a[i] != b[j] }
  }
}

spec fn has_page(bytes: [u8], page: Int, contents: [u8], index: Int) -> Bool {
  every k in 0..min(page_size, contents.size - index * page_size) {
    bytes.get(page * page_size + k) == contents.get(index * page_size + k)
  }
}

// None of the run's pages is free, and they still have the bytes that were put there.
pub spec fn Pages.holds(self, run: Run) -> Bool {
  opaque

  is_chain(@links, run.first_page, run.chain)
    and share_no_page(run.chain, @free_chain)
    and every i in 0..run.chain.size { has_page(@bytes, run.chain[i], run.contents, i) }
}

pub spec fn are_apart(a: Run, b: Run) -> Bool {
  opaque

  share_no_page(a.chain, b.chain)
}

pub fn pages_for(size: Size) -> Size { size.ceil_div(page_size) }

pub fn Pages.new(capacity: Capacity) -> Pages {
  claim result.size() <= capacity
  claim result.free == capacity / page_size and result.size() == result.free * page_size

  count = capacity / page_size
  Pages {
    bytes: List.filled(count * page_size, u8(0)),
    links: List.filled_by(count, page => u32(page + 1)),
    first_free: 0,
    free: count,
    free_chain: proof_only(range_list(0, count)),
  }
}

// How many bytes there are, in use or not.
pub fn Pages.size(self) -> Size { @bytes.size }

// The free pages are a chain already, so a run just takes the start of it.
pub fn Pages.put(edit self, contents: [u8]) -> Run {
  require pages_for(contents.size) <= @free
  claim @size() == (old self).size() and @free == old @free - pages_for(contents.size)
  claim @holds(result) and result.contents == contents
  claim every other: Run {
    if (old self).holds(other) {
      @holds(other) and are_apart(other, result) and are_apart(result, other)
    }
  }

  claim never allocates
  claim never panics

  count = pages_for(contents.size)
  run = Run {
    first_page: @first_free,
    size: contents.size,
    chain: proof_only(@free_chain[..count]),
    contents: proof_only(contents),
  }

  for index in 0..count {
    invariant index == @free or @first_free == @free_chain[index]

    // The pages so far have their part of the contents, and no other page has been touched.
    invariant every i in 0..index { has_page(@bytes, @free_chain[i], contents, i) }
    invariant every at in 0..@bytes.size {
      @bytes[at] == (old @bytes)[at] or any i in 0..index { @free_chain[i] == at / page_size }
    }

    chunk = contents[index * page_size..].first_items(page_size)
    start = Int(@first_free) * page_size
    @bytes[start..start + chunk.size].copy_from(chunk)
    @first_free = @links[@first_free]
  }

  @free -= count
  @free_chain = proof_only(@free_chain[count..])
  run
}

// Frees a run's pages.
pub fn Pages.release(edit self, run: Run) {
  proved require @holds(run)
  claim @size() == (old self).size() and @free == old @free + pages_for(run.size)
  claim every other: Run {
    if (old self).holds(other) and are_apart(other, run) { @holds(other) }
  }

  claim never allocates
  claim never panics

  if run.size == 0 { return }
  @links[@page_at(run, run.size - 1)] = @first_free
  @first_free = run.first_page
  @free_chain = proof_only(run.chain + @free_chain)
  proof pigeonhole_in_range(@free_chain, page => page, 0, @links.size)
  @free += pages_for(run.size)
}

// Returns a run's bytes from one offset up to another.
pub fn Pages.read(self, run: Run, from: Size, to: Size) -> List<u8> {
  require from <= to <= run.size
  proved require @holds(run)
  claim result == run.contents[from..to]
  claim never panics

  var contents = List<u8>(), page = @page_at(run, from), at = from
  while at < to {
    invariant at == to or page == run.chain[at / page_size]

    start = Int(page) * page_size + at % page_size
    size = min(to - at, page_size - at % page_size)
    contents.extend(@bytes[start..start + size])
    at += size
    page = @links[page]
  }

  contents
}

fn Pages.page_at(self, run: Run, offset: Size) -> u32 {
  proved require @holds(run) and offset <= run.size
  claim if offset < run.size { result == run.chain[offset / page_size] }

  var page = run.first_page
  for index in 0..offset / page_size {
    invariant index == run.chain.size or page == run.chain[index]

    page = @links[page]
  }

  page
}
