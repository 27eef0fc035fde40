// A fixed block of memory that holds runs of bytes, each as a chain of pages. Any free page will do
// for any run, so runs can come and go in any order, and nothing ever has to be moved.

pub const page_size = 64

// Pages are numbered by u32s.
pub type Capacity = Int where 0 <= it < page_size << 32

pub data Run { first_page: u32, size: Size }

pub type Pages {
  bytes: List<u8>,
  links: List<u32>,  // Each page's successor, in its run or among the free pages.
  first_free: u32,
  pub readonly free: Size,
}

pub fn pages_for(size: Size) -> Size { size.ceil_div(page_size) }

pub fn Pages.new(capacity: Capacity) -> Pages {
  claim result.size() <= capacity

  count = capacity / page_size
  Pages {
    bytes: List.filled(count * page_size, u8(0)),
    links: List.filled_by(count, page => u32(page + 1)),
    first_free: 0,
    free: count,
  }
}

// How many bytes there are, in use or not.
pub fn Pages.size(self) -> Size { @bytes.size }

// The free pages are a chain already, so a run just takes the start of it.
pub fn Pages.put(edit self, contents: [u8]) -> Run {
  require pages_for(contents.size) <= @free
  claim @size() == (old self).size()
  claim never allocates

  run = Run { first_page: @first_free, size: contents.size }
  for chunk in contents.chunks(page_size) {
    start = Int(@first_free) * page_size
    @bytes[start..start + chunk.size].copy_from(chunk)
    @first_free = @links[@first_free]
  }

  @free -= pages_for(contents.size)
  run
}

// Frees a run's pages. It mustn't be read or freed again.
pub fn Pages.release(edit self, run: Run) {
  claim @size() == (old self).size()
  claim never allocates

  if run.size == 0 { return }
  @links[@page_at(run, run.size - 1)] = @first_free
  @first_free = run.first_page
  @free += pages_for(run.size)
}

// Returns a run's bytes from one offset up to another.
pub fn Pages.read(self, run: Run, from: Size, to: Size) -> List<u8> {
  require from <= to <= run.size
  claim result.size == to - from

  var contents = List<u8>(), page = @page_at(run, from), at = from
  while at < to {
    start = Int(page) * page_size + at % page_size
    size = min(to - at, page_size - at % page_size)
    contents.extend(@bytes[start..start + size])
    at += size
    page = @links[page]
  }

  contents
}

fn Pages.page_at(self, run: Run, offset: Size) -> u32 {
  var page = run.first_page
  for _ in 0..offset / page_size { page = @links[page] }
  page
}
