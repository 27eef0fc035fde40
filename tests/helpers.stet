// What the tests share. It isn't a .tests file, since test/largest.stet uses it too.
import tremor { Marking, News, Post, Station, WindowId }

pub fn at(minute: u32, sensor: u32 = 1) -> WindowId { WindowId { sensor, minute } }

// Each of these takes one page, and its rough version is exact.
pub const loud: List<i32> = [0, 1000]
pub const middling: List<i32> = [0, 100]
pub const calm: List<i32> = [0, 10]

// It takes over 1,000 bytes, and is much quicker to record than a whole minute.
pub const detailed = List.filled_by(600, i => i32(i * i * i * 7919 % 65_521))

// A short window, which takes about a byte for each sample.
pub fn noise(seed: u32, size: u8 = 200) -> List<i32> {
  List.filled_by(size, i => i32(i * i * (Int(seed) + 7) % 199))
}

// Has the station send until it falls silent, or has spent `link_bytes`. Returns what the post
// heard.
pub fn deliver(
  edit station: Station,
  edit post: Post,
  room: Size = 255,
  link_bytes: Size = 1 << 56,
) -> ignorable List<News> {
  var left = link_bytes, news = List<News>()
  while station.next_packet(min(left, room)) is some(packet) {
    left -= packet.size
    news.push(post.receive(packet))
  }

  news
}

// Has the station send all that it has, to a post that then keeps none of it. Returns what that
// heard.
pub fn drain(edit station: Station, room: Size = 255) -> ignorable List<News> {
  var post = Post.new()
  deliver(edit station, edit post, room)
}

// What a post hears when it gets one piece of each of these windows.
pub fn pieces_of(ids: [WindowId]) -> List<News> { ids.map(id => News.piece(id)) }

// Gives the station a request for all of a window.
pub fn request_all(edit station: Station, id: WindowId) {
  station.receive(Post.new().request(id) else panic("a new post has nothing"))
}

pub fn order(edit station: Station, id: WindowId, marking: Marking, time: u32) {
  station.receive(Post.new().mark(id, marking, time))
}
