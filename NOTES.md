# Notes

## Open questions
- **Should a late unmark be ignored?** The station obeys marks in the order that they arrive. If an observer unmarks a window and then marks it, and the unmark is delayed or repeated, the event can be evicted ahead of unmarked windows, and nobody is told. Marks could be numbered, but the post saves nothing, so the caller would have to supply a number or a time that survives a restart. Or the link could carry no unmarks at all, which leaves a release as the post's only way to give up an event.
- **Should the station confirm a mark?** It doesn't, so an observer can't tell that a mark was lost, and the window is evicted like any other. A confirmation would take one more packet of 7 to 15 bytes for each mark, and a new kind of `News`.
- **After an outage, which rough version goes first?** The oldest does, and none is dropped. On the demo's link, a quake that comes just after a day's outage is seen five hours late, and no detail moves until then. The queue is outside the fixed store, and takes about 14 MB for a month of one sensor. Sending the newest first would show the present at once, and a limit would bound the memory, but would lose minutes for good.
- **Should waiting requests be limited?** They aren't. Each window that's named takes about 150 bytes until it's answered, so 100,000 take 15 MB. A limit would have to turn some requests away.
- **What is a "quiet" window?** The spec could mean one that isn't marked, or one with little motion. Both are honored: unmarked windows go before events, and the least motion goes first. So a store that stays full collects loud minutes, and a calm minute may be gone a minute later. If recent minutes matter more than loud ones, the order should be by age alone.
- **Who marks events?** The spec doesn't say, so the package detects none. The station's program marks them, or an observer does, over the link.
- **Can an id be used twice?** It can if a station restarts its count, or its clock steps back. The post then can't get the second recording until it forgets the first, and a mark for one applies to the other. Telling them apart in every packet would cost some bytes in each, so it's left to the caller to choose ids that don't repeat.
- **Cheapest in what?** It's taken to be the bits of the whole window, rough version and remainders together, since that's what the store and the link both pay for.

## Rules that must always hold
1. Once all of a window's detail has arrived, I get back exactly the samples that the sensor measured.
2. Detail never holds up a live window. It only gets the room that's left when every rough version has been sent.
3. An event is never evicted while an unmarked window remains.
4. The store never grows, and making room for one window never damages another.
5. Each window is sent in the cheapest form that its tree of splits offers.
6. The link only carries detail that was asked for, and that the post was missing.
7. A lost, repeated, late or damaged packet never crashes either end, and never makes a wrong trace pass for an exact one.
8. A release only frees a recording that the post has exactly.

## Other rules
- A window's loudness is its furthest sample from its mean, rounded to a power of two. Among those that tie, the earliest minute is evicted first. Events are evicted in the same order, and only for another event.
- A new unmarked window is held even if it's quieter than those that it evicts. If only events' room would do, it isn't held, and evicts nothing.
- A request doesn't protect its window from eviction. A mark does.
- The store holds a window's rough bytes along with its remainder, so that a lost rough version can be sent again.
- The store's size counts windows' bytes, in pages of 64. Its index is extra: 4 bytes a page, and an entry for each window.
- Rough versions wait outside the store, in the order that they were recorded, and are never dropped. So that queue grows for as long as the link is slower than they are.
- Requests are answered in the order that they came, one window at a time. A new request for a window replaces one that's still waiting, and keeps its place. Once a request is answered in full, the next for that window goes to the back.
- A request names what the post lacked when it asked. If it's delayed or repeated, it may bring bytes that have arrived since.
- Requests wait outside the store, one for each window that's named, held or not. Nothing limits how many.
- The station never resends unasked, and doesn't confirm a mark or a release. It answers a request or a mark with `:not_held` if the window was evicted, released, never held or not yet recorded. A request that comes early is served if the window is recorded before its turn. A mark that comes early has no effect, and is answered with `:not_held` even then, unless a later mark or a release has overtaken it.
- Recording an id that's still held is refused. If an id is reused later, the post rejects pieces that contradict what it has, or reports the window as corrupt once it's complete, until it's told to forget the window. Before then, its rough trace may be a mix of the two. If the first was already exact, that's the trace that the post goes on showing. The station refuses a release of the first with `:conflict`, and keeps the second.
- A window may be empty, and windows needn't be the same length or come in order.
