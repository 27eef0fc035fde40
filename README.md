# tremor

This Stet package sends seismic traces from a volcano's sensors to its observers over a very thin radio link. A rough version of each minute goes at once, and the missing detail follows for the minutes that an observer asks for.

A `Station` on the hillside records each *window*, which is one minute from one sensor. It splits the window into frequency bands with an integer wavelet, in the way that takes the fewest bits, and keeps the result in a store of fixed size. The first couple of hundred bytes are the rough version, more bytes refine it, and the last makes it exact. A `Post` at the other end draws what has arrived. Your program carries the packets between them, and marks the windows that matter as *events*.

## Sending a window
Add the package with `stet add PATH volcano/tremor`, where PATH is this folder. This program sends a rough version, and then asks for the rest.

```stet
import volcano/tremor { Post, Station, WindowId }

// Stands in for the radio, which has room for 1,000 bytes a turn, in packets of up to 255.
fn transmit(edit station: Station, edit post: Post) {
  var left = 1000
  while station.next_packet(min(left, 255)) is some(packet) {
    left -= packet.size
    news = post.receive(packet) catch e {
      Log.line("ignored a packet: {e}")
      continue
    }

    if news is :not_held(id) { Log.line("the station has no more of {id}") }
  }
}

fn show(post: Post, id: WindowId) {
  match post.trace(id) {
    none => Console.print("nothing yet")
    some(:rough(samples)) => Console.print("{samples.size} rough samples")
    some(:exact(samples)) => Console.print("{samples.size} exact samples")
  }
}

fn main() {
  var station = Station.new(store_bytes: 1 << 20, rough_bytes: 240), post = Post.new()
  id = WindowId { sensor: 1, minute: 0 }
  samples = List.filled_by(6000, i => i32((i % 50 - 25).abs() * 100 + i * i % 17))

  receipt = station.record(id, samples, :event)
  if not receipt.is_held { Log.line("there's no room for the detail of {id}") }
  transmit(edit station, edit post)
  show(post, id)  // 6000 rough samples

  if post.request(id) is some(request) { station.receive(request) }
  for _ in 0..10 { transmit(edit station, edit post) }
  show(post, id)  // 6000 exact samples

  // The post has it all now, so the station can use its room again.
  if post.release(id) is some(release) { station.receive(release) }
}
```

A window has up to 1,048,576 samples, which are any `i32`s. Choose ids that don't repeat after a restart, such as minutes since 1970. For a longer story, `stet run demo/main.stet` plays out twenty minutes on a volcano.

These are the other calls. Give each packet that the post makes to `station.receive`.

| Call | What it does |
|-|-|
| `station.mark(id, marking)`, `station.marking(id)` | They set and read whether a held window is an `:event` or `:unmarked`. |
| `station.backlog()`, `late_backlog()`, `free_bytes()` | They count the waiting rough versions, the late ones among them, and the store's free room. |
| `post.request(id, up_to, room)` | It asks for just what's missing of the first `up_to` bytes. `post.exact_bytes(id)` says how many there are in all. |
| `post.mark(id, marking, time)` | It makes an *order*, which marks or unmarks a window from the post. The newest order wins, so observers need one clock. The answer is `:marking` or `:not_held`. |
| `post.holes(sensor, first, last)` | It lists the *holes*, which are runs of minutes with no trace, latest first and with both ends included. |
| `post.catch_up(sensor, first, last, room)` | It asks for the rough versions in those holes, or in the latest that fit. |
| `post.forget(id)` | It drops a window from the post's memory, where it otherwise stays. |

## What's sent first, and what's evicted first
A rough version starts out *live*. If a recording leaves more live ones waiting than the station's `live_limit`, the earliest becomes *late*, for good. The station sends in this order, and if the next packet doesn't fit, nothing goes in its place.
1. Live rough versions go first, events before the others, and each kind from the last recorded back.
2. Answers to orders go next, in the order that they became owed.
3. Then come the late rough versions of events. Late ones go by the highest minute, and then the lowest sensor.
4. Requested detail follows, events before the others, and each kind in the order that the requests came.
5. The other late rough versions go last.

A window is *recent* during the station's next `recent_count` recordings, and *old* after that. When the store needs room, it evicts old unmarked windows and then recent ones. Only for a new event does it go on to old events and then recent ones. Within each of those four groups, windows with a waiting request go last. Apart from that, the quietest go first, and then the earliest minute.

## Choosing the numbers
`Station.new(1 << 21, 240, live_limit: 8, recent_count: 240)` suits four sensors whose observers need an hour. By default there's no live limit, and the recent count is 0.

**The link** has to carry `rough_bytes` a minute for every sensor, and the 8 to 19 bytes that each packet adds. With minutes counted from 1970, four sensors at 240 bytes need 1,004 bytes a minute, and everything else gets what's left. With less, one sensor's calm minutes, answers and detail may never go, so mark an event as it's recorded, or while it's still live.

**The live limit** keeps a backlog out of the way. Without one, old calm minutes hold up everything but live events. Make it at least the number of windows that are recorded between two turns of the radio, which is usually the number of sensors. Two or three times that rides out a short fade. Don't go much higher, since a late quake waits for all the live ones, and on a link of 1,200 bytes a minute with four sensors, each adds over a minute.

**The recent count** stops a full store from evicting a calm minute before anyone can ask for it. Multiply the number of sensors by the minutes that observers need to notice something and ask. Add the time that the detail takes to send, and any outage that a catch-up should make good. A large count doesn't slow recording down.

**The store** needs room for one more window than the recent count, beside its events. The demo's minutes take 3,500 bytes when calm, 4,600 for a quake and 5,700 for tremor, so a count of 240 takes about 1.4 MB. What's left keeps the loudest old minutes. If the recent windows don't all fit, they push out the old unmarked ones, however loud, so mark what has to stay.

## Outages and lost packets
**If detail is lost,** call `request` again, which names just the gaps. Wait until the detail has stopped coming and the link has room to spare, and don't resend the old packet. The station serves every request, so a repeat sends again all that had gone for it, which can be 23 packets for a minute of tremor.

**If an order gets no answer,** send the same order again. Answers may be late or repeated too, so check both their marking and their time.

**If the radio couldn't send,** the rough versions are still waiting, and a live limit lets the present go first. To bring a late minute forward, request it, which works even if it has been evicted. A mark only brings it forward if it's held.

**If the radio sent but nothing arrived,** the station doesn't know. Send it a catch-up for each sensor once the link is back, and again when it falls idle. It queues the rough versions that it holds in those holes as late.

**Some holes never fill,** since a minute that the station doesn't hold gets no reply. So don't wait for `catch_up` to return none. Enough such holes can fill a catch-up, so when one brings nothing, go on with `last` set to the end of an earlier hole. A forgotten window is a hole too, so keep those out of the range unless you want them again.

## Limits
- A catch-up doesn't mend a rough version that came in part, and its trace may be flat. A request with `up_to` at the rough size does.
- A rough trace's peaks can't be trusted, and it's poorer on broad tremor or with fast sampling. At 240 bytes, the demo's tremor stands 13 dB above its errors, but tremor spread over 1 to 10 Hz stands only 5.
- One bad sample makes a calm minute loud and can spoil its rough trace, so take out spikes before you record.
- Each station needs its own channel, or it will answer `:not_held` for the other's windows. One station can serve all the sensors that share a radio.
- Events that nobody releases use up the room for recent windows, so release each once it's exact.
- Only the store's size is fixed. Rough versions, answers and requests wait outside it, with no limit. Both ends live in memory, and save nothing.
- Packets have a checksum but no signature, so the radio has to keep out forgers.
- The package has only been tried on made-up motion.

## What's proved
The proofs about what the post has or lacks suppose that no id is used twice, and that checksums catch damaged packets. Those about several calls together are in proved.stet.
- A window's bytes reach the post unchanged, however packets are lost, repeated or delayed, and whatever else is recorded or evicted. Merging two frequency bands undoes their split exactly.
- The station sends in the order above. Given 23 bytes of room, it only falls silent when it owes nothing. A waiting rough version is only dropped by a release of its recording.
- Windows are evicted in the order above, so no event goes while an unmarked window remains. None goes if the new one already fits. A new window is only turned away if it's larger than the store, or is unmarked and would need events' room.
- The store's memory never grows, and a window that stays keeps its bytes.
- The post asks for what it lacks, as far as its packet's room allows, and for nothing that it has. The station only sends detail that was asked for, and only turns a request down if it has nothing of that window.
- An older or repeated order never undoes a newer one while the window is held. Every order is owed an answer, which has the window's marking as it's sent.
- The post only releases an exact trace, and that only frees a recording with the same checksum.
- The holes are exactly the minutes with no trace, and a catch-up only brings windows that were holes when it was made.
- No packet is larger than the room that was offered for it, and an order or an answer takes at most 23 bytes.
- No packet, even a forged one, makes either end panic, and every loop ends. That leaves out running out of memory, and a sorted index's limit of 2^48 entries.

## What's only tested
- A window's bytes decode to exactly its samples. Beyond the tests, each call of `trace` checks an exact trace against the samples' CRC-32C, and fails with `Corrupt` if they differ. That check, like each packet's own, misses about one random corruption in four billion.
- The chosen bands take the fewest bits. On the demo's motion, a rough version is a fair likeness, and more bytes give a better one. Plain noise has no short likeness.
- Eviction stops as soon as the new window fits, and the receipt lists windows in the order that they went.
- A request stops sparing its window as soon as its last byte has gone.
- Over a link that loses, damages, repeats and delays packets, asking again makes every held window exact, catching up again gives each a trace, and marking again leaves it an event.
- A month of four sensors' short windows is recorded and sent in under 10 seconds, and the largest window comes back exactly. A catch-up's work doesn't depend on how long its range is.

`record` also checks on every call that a window takes at most 16 MiB, where the largest has taken about 4, and that its counts don't overflow, which would take at least 2^48 recordings. It panics if either check fails, so `stet add` reports a few possible panics.
