# Notes

## Open questions
None.

## Rules that must always hold
1. Once all of a window's detail has arrived, I get back exactly the samples that the sensor measured.
2. Detail never holds up a live window. It only gets the room that's left when every live rough version has been sent.
3. An event is never evicted while an unmarked window remains.
4. The store never grows, and making room for one window never damages another.
5. Each window is sent in the cheapest form that its tree of splits offers.
6. The link only carries detail that was asked for, and that the post was missing when it asked.
7. A lost, repeated, late or damaged packet never crashes either end, and never makes a wrong trace pass for an exact one.
8. A release only frees a recording that the post has exactly.
9. However the link delays or repeats orders to mark and unmark, an older one never undoes a newer one that the station has obeyed.
10. An answer only calls a window an event if the station held it as one when it answered.
11. A live event only waits for newer live events, and any other live window only waits for live events and newer live windows. No waiting rough version is dropped unless its window is released.
12. The post asks for everything that it lacks.
13. An event's waiting rough version never waits behind detail, or behind the late rough version of a window that isn't an event.
14. A catch-up only brings rough versions of windows that were holes when it was made.
15. A release only cancels the late rough version of the recording that it names.
16. A recent window is never evicted while an old one could go instead. By rule 3, an event can't go instead of an unmarked window.
17. No new window is turned away because others are recent.
18. A window with a waiting request is never evicted while one of its group with none remains.
19. An event's requested detail never waits behind a request for a window that isn't an event.

## Other rules
- The cheapest form is the one with the fewest bits for the whole window, rough version and remainders together.
- Callers mark events, at the station or from the post. The package detects none.
- A station has a recent count, which is 0 unless it's given. A window is recent during that many of the station's next recordings, whatever their sensors and minutes, and then it's old.
- A recording counts even if its window isn't held, or is later evicted or released. One that's refused doesn't.
- Nothing makes a window recent again, and a mark, an order or a request doesn't change when it becomes old. If its id is reused, the new recording starts afresh.
- Old unmarked windows are evicted first, and then recent unmarked ones, old events and recent events. Within each of those four groups, windows with a waiting request go after those without, and then the ones with the least motion go first. So a store that stays full collects loud minutes, and a calm minute may go as soon as it's old, or sooner if the recent ones don't all fit.
- A window's loudness is its furthest sample from its mean, rounded to a power of two. Among those that tie, the earliest minute is evicted first. Events are only evicted for another event.
- A new unmarked window is held even if it's quieter than those that it evicts, or they're recent. If only events' room would do, it isn't held, and evicts nothing.
- A request only spares its window while it waits, even if it came before the recording. It doesn't change whether a new window is held.
- The store holds a window's rough bytes along with its remainder, so that a lost rough version can be sent again.
- The store's size counts windows' bytes, in pages of 64. Its index is extra: 4 bytes a page, and an entry for each window.
- A rough version starts out live. If the station has a live limit, and a recording leaves more live ones waiting than that, the one recorded earliest becomes late, for good, even if it's an event.
- The station sends live rough versions, then answers, then the late rough versions of events, then requested detail, and then the other late rough versions. If the next packet doesn't fit the room, nothing goes in its place.
- Live rough versions of events go before the other live ones. Within each kind, the last recorded goes first, whatever its minute. Among late ones, the highest minute goes first, and then the lowest sensor. A window counts as an event if it's held as one when each packet is sent.
- A rough version that's partly sent gives way, and later goes on from where it stopped, even if it has become late.
- If a piece of detail carries the next byte that a late rough version would send, that version goes on from the piece's end, or is finished. Bytes sent in any rough version come off a waiting request.
- Rough versions wait outside the store, with no limit, and eviction drops none. So the backlog, which counts live and late together, grows for as long as the link is slower than they are.
- An accepted release cancels its recording's late rough version. One that's live then is still sent, even if it becomes late.
- A hole is an unbroken run of one sensor's minutes for which the post has no trace. A window whose start hasn't come, or that was forgotten, has none. A corrupt one isn't a hole.
- A catch-up names the latest holes that fit its room, each whole. For each window in them that it holds, the station queues the whole rough version as late, unless one is waiting under that id, even partly sent. It doesn't answer or remember the other minutes, and changes no mark, request or answer.
- A catch-up that's delayed or repeated may bring rough versions that have arrived since it was made.
- Requests for events are answered before other requests, and each kind in the order that they came. A window counts as an event if it's held as one when each packet is sent. A request that's partly answered gives way, and goes on later.
- A new request for a window replaces one that's still waiting, and keeps its place. Once a request is answered in full, the next for that window goes to the back.
- A request names what the post lacked when it asked, and each one is served. So if it's delayed or repeated, it may bring bytes that have arrived since.
- Requests wait outside the store, one for each window that's named, held or not. Nothing limits how many.
- When a request's turn comes and its window isn't held, any late rough version that waits under its id goes in that turn, from where it stopped, whichever bytes were asked for. `:not_held` only goes if the request still waits once no such version does. If the request is answered in full first, the rest of that version waits with the other late ones.
- The station never resends unasked, and doesn't confirm a release. It answers a request with `:not_held` if the window was evicted, released, never held or not yet recorded. A request that comes early is served if the window is recorded before its turn.
- An order is a mark or an unmark from the post, with a time that the caller supplies. The station obeys it unless it has already obeyed one for that window with the same time or later, except that a mark beats an unmark of the same time. Ignoring an order isn't a failure.
- The newest order obeyed is remembered only while its window is held. An order for a window that isn't held has no effect.
- The station's own program can always mark and unmark, which leaves the remembered order alone. So a repeat of that order doesn't undo the program's change.
- Every order is answered, obeyed or not. The answer has the window's marking as it stands when it's sent, and the time of the newest order obeyed, or none. It's `:not_held` if the window isn't held then.
- Orders for one window share the answer that's waiting, which keeps its place. An accepted release cancels it, even if the window wasn't held. Nothing limits how many windows wait for an answer.
- Answers to orders go in the order that they became owed. An answer or a `:not_held` may come before its window's late rough version.
- Orders and requests are answered separately. So a window that isn't held gets a `:not_held` for each, and the order's doesn't end the request.
- Callers choose ids that don't repeat. Recording an id that's still held is refused. If an id is reused later, an order for one recording applies to the other, and the post rejects pieces that contradict what it has, or reports the window as corrupt once it's complete, until it's told to forget the window. Before then, its rough trace may be a mix of the two. If the first was already exact, that's the trace that the post goes on showing. The station refuses a release of the first with `:conflict`, and keeps the second.
- If an id is reused while its rough version waits, both are sent, and the later recording's goes first. Both count as events while that id is held as one. Detail of one only counts toward the other's rough version if their bytes are the same.
- A window may be empty, and windows needn't be the same length or come in order.
