# tremor

A Stet package that sends rough seismic traces over a very thin radio link at once, and the missing detail for the minutes that an observer asks for.

Each minute is split by an integer wavelet into a tree of frequency bands, which is pruned to the form that takes the fewest bits. Steady tremor gets many narrow bands, and a sharp quake a few wide ones. The bits are ordered by how much they mend the trace, so the first couple of hundred bytes are a rough version, further ones refine it, and the last makes it exact. The station keeps the bytes in a store of fixed size.

## Using it
Add it to your project with `stet add PATH volcano/tremor`, where PATH is this folder.

```stet
import volcano/tremor { Post, Station, WindowId }

// Stands in for the radio, which has room for 1,000 bytes a turn, in packets of up to 255.
fn transmit(edit station: Station, edit post: Post) {
  var left = 1000
  while station.next_packet(min(left, 255)) is some(packet) {
    left -= packet.size
    news = post.receive(packet) catch e {
      Log.line("ignored a packet: {e}")
      continue
    }

    if news is :not_held(id) { Log.line("the station has no more of {id}") }
  }
}

fn show(post: Post, id: WindowId) {
  match post.trace(id) {
    none => Console.print("nothing yet")
    some(:rough(samples)) => Console.print("{samples.size} rough samples")
    some(:exact(samples)) => Console.print("{samples.size} exact samples")
  }
}

fn main() {
  var station = Station.new(store_bytes: 1 << 20, rough_bytes: 240), post = Post.new()
  id = WindowId { sensor: 1, minute: 0 }
  samples = List.filled_by(6000, i => i32((i % 50 - 25).abs() * 100 + i * i % 17))

  receipt = station.record(id, samples, :event)
  if not receipt.is_held { Log.line("there's no room for the detail of {id}") }
  transmit(edit station, edit post)
  show(post, id)  // 6000 rough samples

  // If packets are lost, ask again once the link is idle, and only the gaps are sent.
  if post.request(id) is some(request) { station.receive(request) }
  for _ in 0..10 { transmit(edit station, edit post) }
  show(post, id)  // 6000 exact samples
  if post.release(id) is some(release) { station.receive(release) }
}
```

| At the station | What it does |
|-|-|
| `Station.new(store_bytes, rough_bytes, live_limit = none, recent_count = 0)` | Allocates the store. One station can serve all the sensors that share a radio. |
| `record(id, samples, marking = :unmarked)` | Queues the rough version and holds the detail. The receipt says if it was held, and what was evicted. |
| `next_packet(room)` | Returns the next packet, if it fits, in the order that's given under "After an outage". Call it whenever the radio can send. |
| `receive(packet)` | Takes a request, an order, a release or a catch-up from the post. It refuses a release of a different recording with the same id. |
| `mark(id, marking)`, `marking(id)` | Sets or reads whether a held window is an `:event` or `:unmarked`. |
| `backlog()`, `late_backlog()`, `free_bytes()` | The rough versions that are waiting, how many of those are late, and the store's free room. |

| At the post | What it does |
|-|-|
| `receive(packet)` | Takes a packet, and returns `:piece(id)`, `:not_held(id)` or `:marking(id, marking, time)`. |
| `trace(id)` | Decodes what has arrived, as `:rough(samples)` or `:exact(samples)`. |
| `request(id, up_to, room)` | Returns a packet that asks for what's missing, or just what's missing of the first `up_to` bytes. |
| `exact_bytes(id)` | How many bytes the whole window takes. |
| `holes(sensor, first, last)` | Lists the runs of minutes that have no trace, latest first. The range and each `Hole` include their `first` and `last`. |
| `catch_up(sensor, first, last, room)` | Returns a packet that asks for the rough versions in those holes, or in the latest that fit. |
| `mark(id, marking, time)` | Returns an order, which is a packet that marks or unmarks the window. The time is any `u32`, such as seconds since 1970. |
| `release(id)` | Returns a packet that frees the window's room at the station, once it's exact here. |
| `forget(id)` | Drops the window from the post's memory. |

Samples are any `i32`s, up to 1,048,576 in a window. A packet adds 8 to 19 bytes to what it carries, and has a checksum but no signature, so the radio has to keep out forgers. Both ends live in memory, and save nothing.

The station obeys an order unless it has already obeyed one for that window with the same time or later, though a mark beats an unmark of the same time. Its own program can always mark and unmark.

Every order is answered, obeyed or not. The post's caller gets `:marking`, with the window's marking as the answer was sent and the time of the newest order obeyed, or none. If the window wasn't held then, it gets `:not_held`.

Take care with these.
- Observers need one clock. An order from a clock that's ahead shuts out the others' for that window until they catch up.
- The station's own marks have no time. So an unmark that first arrives after the station's own mark takes it off, even if it was sent before.
- An order or its answer can be lost, so send the same order again if no answer comes. The post passes on a late or repeated answer like any other, so check both its marking and its time.
- Each request is served, since a repeat looks just like asking again after everything was lost. A repeat that comes before any of its detail has gone costs nothing. Otherwise all that has gone for it goes again. For a whole minute of the demo's tremor, that's about 23 packets, or half an hour of a link with 200 bytes a minute to spare. An exact trace stays exact.
- So only ask again if a window is still rough once its detail has stopped coming and the link has room to spare, as when it falls idle. Call `request` again, which names just the gaps, and don't resend the old packet.
- Only the store's size is fixed. Rough versions, answers and requests wait outside it, with no limit. Among rough versions, events and then the newest go first, so the others only move when the link has room to spare.
- Choose ids that don't repeat after a restart, such as minutes since 1970.

## How much link it needs
Each minute, the live rough versions need `rough_bytes` for every sensor, and the 8 to 19 bytes that each of their packets adds. With minutes counted from 1970, sensors 1 to 4 send 240 bytes in a packet of 251, so they need 1,004 bytes a minute. Everything else only gets what's left over.

With less than that, a sensor's calm minutes, answers, late rough versions and detail may never go. At 750 bytes a minute, the one of those four that's recorded first is only heard when it has an event. So mark an event as it's recorded, or while it's still live.

## Keeping the last hour
The quietest windows are evicted first, so a store that stays full collects loud minutes, and a calm one may be gone before anyone can ask for it. A recent count prevents that, as in `Station.new(1 << 21, 240, recent_count: 240)`. A window is recent during that many of the station's next recordings, and old after that. Every recording counts, held or not, unless `record` fails.

When room is needed, windows go in this order until the new one fits.
1. Old unmarked windows.
2. Recent unmarked windows.
3. Old events, but only for another event.
4. Recent events, likewise.

Within each, windows with a waiting request go after those without. Then the quietest go first, and then the earliest minute. Neither the count nor a request ever turns a new window away, and an old event still outlasts a recent unmarked window.

**To choose the count,** multiply the number of sensors by the minutes that observers need to notice something and ask for it. An hour of four sensors is 240. Add the time that the detail takes to send, since a request only spares its window within its group, and any outage that a catch-up should make good.

The store needs room for one more window than the count, beside its events. At the demo's 5,700 bytes for a minute of tremor, a count of 240 takes about 1.4 MB, and what's left keeps the loudest old minutes. If the recent windows don't all fit, they push out the old unmarked ones, however loud, and a calm minute may again go at once. So mark what has to stay. A large count doesn't slow recording down.

## After an outage
The station sends in this order, and if the next packet doesn't fit, nothing goes in its place.
1. Live rough versions, with those of events first, and each kind from the last that was recorded back.
2. Answers to orders.
3. Late rough versions of events.
4. Requested detail, with that of events first, and each kind in the order that the requests came.
5. The other late rough versions.

Within 3 and 5, the highest minute goes first, and then the lowest sensor.

**If the radio couldn't send,** a live limit keeps the backlog out of the way, as in `Station.new(1 << 20, 240, live_limit: 8)`. A rough version starts out live. When a recording leaves more live ones waiting than the limit, the earliest becomes late, for good. With no limit they all stay live, and old calm minutes hold up everything but live events.

To bring a late minute forward, request it. If its window isn't held, the rough version that's waiting goes in the request's turn, and `:not_held` follows if more than that was asked for. A mark brings a held minute forward too, but does nothing for a window that isn't held.

Make the limit at least the number of windows that are recorded between two turns of the radio, or some of the present will wait behind detail even on a sound link. That's usually the number of sensors, and two or three times as many rides out a short fade. Don't go much higher, since a late quake waits for all the live ones. Four sensors take about 1,000 bytes of a link with 1,200 a minute, so there each further live one adds over a minute.

**If the radio sent but nothing arrived,** the station doesn't know. Send it a catch-up for each sensor, and it queues the rough versions that it holds in those holes as late, with or without a live limit.

```stet
// Call this once the link is back, and again when it falls idle.
fn ask_for_holes(edit station: Station, post: Post, sensors: [u32], first: u32, last: u32) {
  for sensor in sensors {
    if post.catch_up(sensor, first, last, room: 255) is some(packet) { station.receive(packet) }
  }
}
```

**Some holes never fill.** A minute that was evicted, released, never held or never recorded gets no reply, so don't wait for `catch_up` to return none. Requesting such a minute brings `:not_held`. If there are enough of these holes to fill a catch-up, it never names the earlier ones. So when one brings nothing, go on with `last` set to the end of an earlier hole that `holes` lists. A forgotten window is a hole too, so keep those out of the range unless you want them again.

Listing holes, making a catch-up and taking one each go through the windows at that end once, however long the range is. With 172,800 windows, a catch-up took about 15 ms at the two ends together.

## The demo
demo/main.stet plays out twenty minutes on a volcano, over a link of 160 bits a second. Run it with `stet run demo/main.stet`. On its made-up motion, at 100 samples a second:

| A minute of 24,000 raw bytes | Bands | Exact | Signal to error at 240 bytes |
|-|-|-|-|
| Calm | 9 to 23 | 3,500 bytes | 22 dB |
| Tremor | about 160 | 5,700 bytes | 13 dB |
| A quake | 11 | 4,600 bytes | 23 dB |

It hasn't been tried on real recordings. bench/main.stet times a day of one sensor, which took about 0.55 s to record and 0.25 s to decode, on one x86-64 core.

## What's proved
The rules about the bytes that the post has or lacks suppose that a window's id isn't used twice, and that damaged packets are caught by their checksum. A law is a proof about several calls together, and each is in proved.stet.

**From the station to the post.** Each window is encoded as a stream of bytes.
- The store, the packets and the post's assembly give that stream back unchanged, however packets are lost, repeated or delayed, and whatever else is recorded or evicted. Once the post has every byte, it decodes that very stream. The law is `follow_window`.
- A merge of two frequency bands undoes their split exactly, for any numbers.
- It isn't proved that the whole stream decodes to the samples that were recorded. That's tested, and each exact trace is checked against their checksum at run time.

**Events and the store.**
- No event is evicted while an unmarked window remains. That goes by the station's own marks, and the orders that it has obeyed. An unmarked window never takes an event's place, and is held if it fits beside the events. An event is only turned away if it's larger than the whole store.
- An order is obeyed if and only if its window is held and it's newer than the last that was obeyed, where a mark counts as newer than an unmark of the same time. So one that's older or repeated leaves the marking alone, whatever has happened in between, as long as the window has stayed held. The law is `ignore_late_order`.
- A held window's mark only changes by a call of `mark` or an order for that window. It only leaves the store by a release of that window, or by an eviction that the receipt reports.
- With a recent count of n, a window is recent during the next n recordings, whether or not those are held, and old after that. A refused recording doesn't count, and nor does any other call or packet. A new recording starts afresh, even under a reused id.
- No recent window is evicted while an old one stays, unless the recent one is unmarked and the old one is an event. No new window is turned away because others are recent.
- Among windows with the same marking that are all old or all recent, none with a waiting request is evicted while one without stays. Apart from that, the quietest go first, and then the earliest minute. A window's loudness is its furthest sample from its mean, rounded down to a power of two, so peaks of 512 and 1,023 tie.
- Nothing is evicted if the new window fits already. Otherwise, it's only tested that eviction stops as soon as it fits.
- A window that stays keeps its bytes, and the memory that holds them never grows past the size that it was given. The store's index is extra.
- `Post.release` gives a packet if the trace is exact, and never otherwise. That packet frees a held window if and only if its samples have the same checksum as that trace, however late it comes, and even if the id has been used again. The law is `release_window`.

**The link.** These are about the bytes that `next_packet`, `request` and `catch_up` return, as the other end reads them.
- Every recorded window's rough version starts out live, and only becomes late when more are live than the limit and it's the earliest of them. While any is live, nothing is sent but the next bytes of the live event that was recorded last, or if there's none, of the live window that was. They are sent if there are 23 bytes of room.
- The rough version of a window that's held as an event goes before any detail. Other windows' late rough versions go after both, once no requested detail is left to send, unless one has a request's turn. Otherwise, within each group, late ones go by the highest minute, and then the lowest sensor.
- No rough version stops waiting before its last byte has gone, unless it's late and a release has its id and checksum. A late one only skips bytes that a piece of detail has just carried.
- Detail is only sent if it was asked for, and once for each request that arrives. So the post lacked it when it asked, but may have it by now. What's asked for stays owed until it's sent, unless the store doesn't have it, or a new request or a release replaces it. Given 23 bytes of room, the station only falls silent when it owes nothing.
- Requests for events are served before other requests, and each kind in the order that they came. That goes by the marking as each packet is sent, so an event's requested detail never waits behind a request for another kind of window. A request that replaces a waiting one keeps its place.
- If a request's window isn't held, any late rough version under its id goes in that request's turn, from where it stopped. A request only gets `:not_held` if its window isn't held and has no rough version waiting.
- Every order is owed an answer until that's sent, or a release of its window is accepted. Orders for one window share one. Answers go after live rough versions and ahead of everything else, in the order that they became owed.
- An answer has the window's marking as it's sent, and the time of the newest order obeyed, or is `:not_held` if the window isn't held. No packet calls a window an event unless the station holds it as one, and the post's caller gets just what the packet says.
- The post asks for everything that it lacks, up to `up_to`, and for no byte that it has. A request only leaves out gaps if it's within 8 bytes of filling its room, and then it names the earliest gaps, each of them whole.
- `exact_bytes` gives the size on the window's receipt once its first 12 bytes have come, or all of a shorter one. Before then, it gives that size or none.
- The holes are exactly the minutes in the range for which `trace` gives none, in whole runs and latest first. So a minute whose first 12 bytes have come isn't a hole, even if the rest of its rough version was lost.
- `catch_up` gives a packet if and only if there's a hole. It names the latest holes, each whole, and only leaves any out if it's within 10 bytes of filling its room.
- A catch-up queues the whole rough version of each window that it names, if that's held and none is waiting under its id. It queues nothing else, and changes no mark, request or answer. So it only brings windows that were holes when it was made. The law is `catch_up_on_holes`.
- No packet from the station, and no request or catch-up, is larger than the room that it was offered. An order or an answer takes at most 23 bytes.

**Crashes and hangs.**
- No packet, even a forged one, makes either end panic: not in `receive`, and not later in `next_packet`, `trace`, `request`, `catch_up` or `release`. That leaves out running out of memory, and the limit of 2^48 entries in a sorted index, such as the store's.
- Every index and sum in the package is safe, unless a station makes 2^56 recordings, and every loop ends.
- `stet add` still mentions three calls of `panic`, two guards and three loops. Two panics and the guards are the checks in `record` below, and the other panic is in the demo's made-up motion, which the tests import. The loops are proved to end by claims, which `stet add` doesn't run.

## What's checked at run time
- A trace is only called exact if it matches the CRC-32C of the samples that were recorded. Otherwise `trace` fails with `Corrupt`.
- A packet is only accepted if it matches its own CRC-32C. Like any checksum, these two miss about one random corruption in four billion.
- `record` panics if a window's stream takes more than 16 MiB. The largest window, full of noise, takes about 4 MiB. It also panics if 2^48 late rough versions are waiting under reused ids, or after 2^56 recordings. No packet leads to any of those.

## What's only tested
- A whole stream decodes to its samples exactly: on generated windows, at the ends of the 32-bit range, and at the largest size. The format is pinned by three windows.
- On the demo's motion, the start of a stream is a fair likeness of its window, and twice as much is a better one. Plain noise has no short likeness, and for motion of just one or two counts, rounding can make a rough trace worse than a flat line.
- The chosen basis is the cheapest. It's compared with every pruning of short windows, each really written out, and for whole minutes with a plain search of all eight splits.
- Eviction stops as soon as the new window fits, and the receipt lists windows in the order that they went. Small, quiet windows still go first, even if the larger one that follows would have made room by itself. The store is compared with a plain list, at several recent counts.
- With a recent count of 10,000, or the largest, 172,800 small windows are recorded in under 10 seconds. It took 0.1 s.
- A request stops waiting, and so stops sparing its window, as soon as its last byte has gone, even if it asked for more than the stream has. One that still waits when nothing is left of its window is answered with `:not_held`. The station is compared with plain queues, a packet at a time, and so are its two backlogs.
- The work doesn't depend on a range's length, and a month's outage of four sensors is recorded and sent in under 10 seconds. It took 0.25 s.
- With a month of four sensors all live and requested, marking half and sending everything takes under 10 seconds. It took 0.5 s.
- Over a link that loses, damages, repeats and delays packets, asking again makes every held window exact, catching up again gives each a trace, and marking until it's confirmed leaves it an event.
