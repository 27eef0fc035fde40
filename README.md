# tremor

A Stet package that sends rough seismic traces over a very thin radio link at once, and the missing detail for the minutes that an observer asks for.

Each minute is split by an integer wavelet into a tree of frequency bands, which is pruned to the form that takes the fewest bits. Steady tremor gets many narrow bands, and a sharp quake a few wide ones. The bits are ordered by how much they mend the trace, so the first couple of hundred bytes are a rough version, further ones refine it, and the last makes it exact. The station keeps the bytes in a store of fixed size.

## Using it
Add it to your project with `stet add PATH volcano/tremor`, where PATH is this folder.

```stet
import volcano/tremor { Post, Station, WindowId }

// Stands in for the radio, which has room for 1,000 bytes a turn, in packets of up to 255.
fn transmit(edit station: Station, edit post: Post) {
  var left = 1000
  while station.next_packet(min(left, 255)) is some(packet) {
    left -= packet.size
    news = post.receive(packet) catch e {
      Log.line("ignored a packet: {e}")
      continue
    }

    if news is :not_held(id) { Log.line("the station has no more of {id}") }
  }
}

fn show(post: Post, id: WindowId) {
  match post.trace(id) {
    none => Console.print("nothing yet")
    some(:rough(samples)) => Console.print("{samples.size} rough samples")
    some(:exact(samples)) => Console.print("{samples.size} exact samples")
  }
}

fn main() {
  var station = Station.new(store_bytes: 1 << 20, rough_bytes: 240), post = Post.new()
  id = WindowId { sensor: 1, minute: 0 }
  samples = List.filled_by(6000, i => i32((i % 50 - 25).abs() * 100 + i * i % 17))

  receipt = station.record(id, samples, :event)
  if not receipt.is_held { Log.line("there's no room for the detail of {id}") }
  transmit(edit station, edit post)
  show(post, id)  // 6000 rough samples

  // If packets are lost, ask again once the link is idle, and only the gaps are sent.
  if post.request(id) is some(request) { station.receive(request) }
  for _ in 0..10 { transmit(edit station, edit post) }
  show(post, id)  // 6000 exact samples
  if post.release(id) is some(release) { station.receive(release) }
}
```

| At the station | What it does |
|-|-|
| `Station.new(store_bytes, rough_bytes)` | Allocates the store. One station can serve all the sensors that share a radio. |
| `record(id, samples, marking = :unmarked)` | Queues the rough version and holds the detail. The receipt says if it was held, and what was evicted. |
| `next_packet(room)` | Returns the next packet, if one fits: rough versions first, and then detail. Call it whenever the radio can send. |
| `receive(packet)` | Takes a request, a mark or a release from the post. |
| `mark(id, marking)`, `marking(id)` | Sets or reads whether a held window is an `:event` or `:unmarked`. |
| `backlog()`, `free_bytes()` | The rough versions that are waiting, and the store's free room. |

| At the post | What it does |
|-|-|
| `receive(packet)` | Takes a packet, and returns `:piece(id)` or `:not_held(id)`. |
| `trace(id)` | Decodes what has arrived, as `:rough(samples)` or `:exact(samples)`. |
| `request(id, up_to, room)` | Returns a packet that asks for what's missing, or just what's missing of the first `up_to` bytes. |
| `exact_bytes(id)` | How many bytes the whole window takes. |
| `mark(id, marking)` | Returns a packet that marks or unmarks the window. |
| `release(id)` | Returns a packet that frees the window's room at the station, once it's exact here. |
| `forget(id)` | Drops the window from the post's memory. |

Samples are any `i32`s, up to 1,048,576 in a window. A packet adds 8 to 19 bytes to what it carries, and has a checksum but no signature, so the radio has to keep out forgers. Both ends live in memory, and save nothing.

demo/main.stet plays out twenty minutes on a volcano, over a link of 160 bits a second. Run it with `stet run demo/main.stet`. On its made-up motion, at 100 samples a second:

| A minute of 24,000 raw bytes | Bands | Exact | Signal to error at 240 bytes |
|-|-|-|-|
| Calm | 9 to 23 | 3,500 bytes | 22 dB |
| Tremor | about 160 | 5,700 bytes | 13 dB |
| A quake | 11 | 4,600 bytes | 23 dB |

It hasn't been tried on real recordings. bench/main.stet times a day of one sensor, which took about 0.55 s to record and 0.25 s to decode, on one x86-64 core.

## What's proved
- No event is evicted while an unmarked window remains. An unmarked window never takes an event's place, and an event is only turned away if it's larger than the whole store.
- A packet from the post only removes a window if it's a release of that window.
- The memory that holds windows' bytes never grows past the size that it was given. The store's index is extra.
- While a rough version is waiting, the station chooses nothing to send but that version's next bytes, and it does send them if there are 23 bytes of room. None is dropped from the queue before its last byte has gone. Turning that choice into a packet's bytes is only tested.
- No packet from the station is larger than the room that it was offered.
- No bytes can make the reading of a packet's fields panic.

These hold for calls that return. That nothing else panics is only tested.

## What's checked at run time
A trace is only called exact if it matches the CRC-32C of the samples that were recorded. Otherwise `trace` fails with `Corrupt`.

## What's only tested
- A window with all of its detail gives back its samples exactly: on generated windows, at the ends of the 32-bit range, and at the largest size.
- The chosen basis is the cheapest. It's compared with every pruning of short windows, and every one three splits deep of whole minutes, each really written out.
- The quietest windows are evicted first, and those that stay keep their bytes. The store is compared with a plain list.
- The post asks for just what it lacks, and the station sends just that.
- Over a link that loses, damages, repeats and delays packets, asking again makes every held window exact.
