# Notes

## Rules that must always hold
1. Once all of a window's detail has arrived, I get back exactly the samples that the sensor measured.
2. Each window is sent in the cheapest form that its tree of splits offers.
3. A lost, repeated, late or damaged packet never crashes either end, and never makes a wrong trace pass for an exact one.
4. The store never grows, and making room for one window never damages another.
5. An event is never evicted while an unmarked window remains. Nor is a recent window while an old one with its marking remains, or a window with a waiting request while one of its group with none remains.
6. No new window is turned away because others are recent or requested.
7. Detail never holds up a live window. A live event only waits for newer live events, and any other live window only for live events and newer live windows.
8. An event's rough version never waits behind detail, or behind the late rough version of a window that isn't an event. Its requested detail never waits behind a request for such a window.
9. No waiting rough version is dropped unless its window is released. A release only frees a recording that the post has exactly, and only cancels the late rough version of that recording.
10. The post asks for everything that it lacks. The link only carries detail that was asked for, and that the post was missing when it asked.
11. A catch-up only brings rough versions of windows that were holes when it was made.
12. However the link delays or repeats orders, an older one never undoes a newer one that the station has obeyed.
13. An answer only calls a window an event if the station held it as one when it answered.

## Other rules
These are the ones that neither SPEC.md nor README.md gives.

### Recording and eviction
- A window may be empty, and windows needn't be the same length or come in order. Recording an id that's still held is refused.
- The cheapest form counts the rough version and the remainders together.
- The store holds a window's rough bytes along with its remainder, in pages of 64 bytes. Its index is extra: 4 bytes a page, and an entry for each window.
- Every recording ages the other windows, whatever its sensor and minute, even if it isn't held or is later evicted or released. One that's refused doesn't, and nothing else changes a window's age.
- A window's loudness is its furthest sample from its mean, rounded down to a power of two.
- A new unmarked window is held even if it's quieter than those that it evicts. A window that's turned away evicts nothing. Small, quiet windows go first even if the larger one that follows would have made room by itself.

### Sending
- A window counts as an event if it's held as one when each packet is sent. The earliest live rough version becomes late even if it's an event's.
- A rough version or a request that's partly sent gives way, and later goes on from where it stopped, even if the rough version has become late.
- If a piece of detail carries the next byte that a late rough version would send, that version goes on from the piece's end, or is finished. Bytes sent in any rough version come off a waiting request.
- The station never resends unasked. An answer or a `:not_held` may come before its window's late rough version.

### Requests
- One request waits for each window that's named, held or not. A new one replaces it and keeps its place, and once it's answered in full, the next goes to the back.
- A request that comes early spares its window once that's recorded, and is served if that's before its turn. One that only asks for bytes past its window's end waits, and spares the window, until its turn or until a piece of that window is sent.
- A request that can't name every gap in its room names the earliest, each whole.
- When a request's turn comes and its window isn't held, any late rough version under its id goes in that turn, whichever bytes were asked for. `:not_held` follows if the request still waits. If the request is answered in full first, the rest of that version goes back among the late ones.

### Orders
- An order has to be later than the newest that was obeyed for its window, except that a mark beats an unmark of the same time. Ignoring one isn't a failure.
- The newest order is only remembered while its window is held, and an order for a window that isn't held has no effect.
- The station's own program can always mark and unmark. Its marks have no time, so a repeat of the remembered order doesn't undo them, but any newer order does, even one that was sent earlier.
- An order is answered whether or not it's obeyed, with the time of the newest that was, or none. Orders for one window share the answer that's waiting, which keeps its place.
- Orders and requests are answered separately. So a window that isn't held gets a `:not_held` for each, and the order's doesn't end the request.

### Releases and catch-ups
- An accepted release ends its window's request and cancels its answer, even if the window wasn't held, and isn't confirmed. A rough version that's live then is still sent, even if it becomes late.
- A window has a trace once its header has come, which is at most its first 12 bytes. A corrupt window isn't a hole.
- A catch-up names each of its holes whole. It queues a window's whole rough version unless one is waiting under that id, even partly sent. It isn't remembered, and changes no mark, request or answer. If it's delayed or repeated, it may bring rough versions that have arrived since.

### A reused id
- The new recording starts afresh in the store, and an order for one recording applies to the other. The station refuses a release of the first with `:conflict`, and keeps the second.
- If the first's rough version still waits, both are sent, and the later one goes first. All of an id's rough versions count as events while it's held as one. Detail of one only counts toward the other's rough version if their bytes are the same.
- Until it's told to forget the window, the post rejects pieces that contradict what it has, or reports the window as corrupt once it's complete. Before then, its rough trace may be a mix of the two. If the first was already exact, the post goes on showing that.
