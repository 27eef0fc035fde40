# Reviews

## 2027-01-07, at 27d6574
**No bug found.**

### What I tried
All of it went through the public calls, from programs that aren't committed.
- 5,000 random runs of 400 steps, compared with a model written from the ticket and NOTES.md. They mixed recordings, marks, tied and stale orders, releases, catch-ups and reused ids, with stores from 0 bytes up and recent counts from 0 to the largest. All 521,037 evictions matched, in order. Every held window that was requested became exact, though packets were lost, repeated and shuffled.
- Every window length below 600, and six more up to the largest, with square waves, noise, spikes and flat lines at the ends of the 32-bit range. Also whole minutes of steps, ramps, chirps, tones, and clipped tremor and quakes. All came back exactly.
- README.md's first example from another project, the demo, and the advice on the count. With 1.4 MB and a count of 240, every minute of four sensors lasted its hour. With 5 MiB and a count of 724, catch-ups filled three lost hours.
- A million small recordings at each of seven recent counts, which all took 1.0 to 1.3 s.

### For the owner to decide
Each of these follows a rule or a gap that README.md or NOTES.md names, but could hurt a user. I saw each happen.
1. **A requested window can be evicted while its detail waits.** Four sensors had 2 MiB, a count of 240 and a link of 1,200 bytes a minute, after 200 minutes of tremor. I asked for one calm minute from all four, half an hour after it, and three ended as `:not_held`. Asking at once still lost one. Should a request protect its window?
2. **A count that's too large for the store loses unmarked quakes, with no warning but the receipt.** With 1 MiB, a count of 240 and four sensors of tremor, the demo's quake went at minute 61. With a count of 0, it was still there at minute 499.
3. **A large old event goes before a faint recent one.** With 128 bytes and a count of 1, record the events `[0, 1000000]`, `[0, 10]` and `[0, 10]`. The third evicts the first, where with a count of 0 it evicts the second. The ticket says "however loud", but does that go for events?
4. **Events that nobody releases use up the last hour.** Four sensors had 2 MiB and a count of 240, with tremor, and a marked quake every tenth minute. From minute 470, windows went before their hour was up, and at minute 1,111 an unmarked one was first turned away. This is what the open question in NOTES.md costs.
5. **A quake can show as a flat line that a catch-up won't mend.** With 23 bytes of room, I delivered only the first packet of the demo's quake. Its rough trace was flat, and it wasn't a hole, so only a request would bring more. With 32 bytes, the first packet showed the quake.
6. **An unmark can beat a mark that was made after it.** One with time 0 took off the station's own mark. One with the largest time shut out an observer's later mark.
7. **A reused id shows the earlier recording as exact.** After `[0, 10]` had arrived, a new station recorded `[0, 1000]` under the same id. The post went on giving `:exact([0, 10])`.
8. **Eviction can cost more than it has to.** With 192 bytes and a count of 1, record a loud window of one page and then two windows of two pages. The last evicts both of the others, and leaves a page free that the loud one could have kept. Also, loudness is rounded, so `[-1023, 1023]` went before a later `[-512, 512]`.
9. **Rough traces are poorer on other motion than the demo's, and their peaks can't be trusted.** At 240 bytes, tremor spread over 1 to 10 Hz had a signal to error of 5 dB, against the demo's 13. With about a quarter of its samples clipped, its rough trace swung twice as far as the real one.

### Slow, but not counted as bugs
Both take under a millisecond a packet, on a link that needs seconds to carry one.
- With no live limit, 172,800 rough versions waiting, and a request with `up_to: 240` for each from the earliest on, sending them took 32 s. It took 0.1 s with a live limit, without `up_to` or without the requests.
- The largest window, full of noise, took 24 s to send with 23 bytes of room, and 0.9 s with 255.

## 2027-01-07, a second review, at 7e6aa7c
**No bug found.** The first looked mostly at eviction and exact round trips, so I looked at sending, the basis, faulty sensors and long runs.

### What I tried
All of it went through the public calls, from programs that aren't committed.
- 3,000 random runs of 700 steps, compared with a model of sending that follows NOTES.md. They mixed live limits, rooms from 0 bytes up, partial requests, orders, releases, catch-ups, forgetting, and reused and extreme ids, with packets lost, repeated and shuffled both ways. All 285,366 packets from the station matched, and so did the backlogs and the holes.
- 3,000 windows of up to 12,000 samples, some built backward from a known tree, compared with a separate search for the cheapest basis. Each took exactly the fewest bytes, and came back exactly.
- 900 of the demo's minutes, refined by doubling `up_to` from 15 bytes. Every step gave a better trace. Also rough traces of mains hum, bad samples, and rates from 20 to 17,000 samples a second.
- A year of four sensors' short windows, with marks, requests, releases and forgetting, which stayed under 14 MB. A month's outage took 75 MB with a store of 1 MiB. The largest window became exact in 5 s, in packets of 51 bytes of which 30% were lost.

### For the owner to decide
These go on from the list above. Each follows the written rules, but could hurt a user, and I saw each happen. Rough versions had 240 bytes, and where there were four sensors, the live limit was 8.

10. **A slow link silences one sensor, events and all.** Four sensors were recorded in the same order each minute, with 750 bytes a minute. In ten hours, three had every trace and the first had none, not even its marked quake. With 1,000 bytes, which is 4 too few, every minute had a trace, but an order was never answered. Should an event go ahead of calm live windows?
11. **A quake's detail waits behind every earlier request, and the post has no call to withdraw one.** With four sensors and 1,200 bytes a minute, I asked for one sensor's calm hour, and a minute later for a marked quake. The quake took 18 hours to become exact. Asking again with `up_to: 0` gives no packet, so it cancels nothing.
12. **One bad sample makes a calm minute as loud as a quake.** Four sensors had 2 MiB and a count of 240. One read 0 once a minute, against its usual 41,000, and another's unmarked quake was evicted at minute 395. Without the fault, it was still there at minute 999. One sample of -2^23 also took a tremor's rough trace from 11 dB to below 0, which is worse than a flat line.
13. **Marking or requesting a late minute doesn't bring it forward once it's evicted,** though README.md's advice makes no exception. Four sensors had 1 MiB and three hours with no radio, and then 1,200 bytes a minute. I marked and requested minute 10, and got `:not_held` twice. Its rough version was waiting all along, and came 15 hours later.
14. **Holes that never fill hide a quake from catch-ups.** A held quake's rough version was lost, and 6 separate minutes after it were never recorded. With 23 bytes of room, repeating the catch-up never brought it. With 255, as in README.md's `ask_for_holes`, it takes 122 such holes. Lowering `last` works, as README.md says, but that example doesn't do it.
15. **A second station on the same channel answers for the first one's sensors.** Both heard a mark for sensor 1, and the post got `:not_held` as well as `:marking`. A request likewise brought `:not_held` for a window that was held. README.md says that one station can serve a radio's sensors, but not that it has to.
16. **Fast sampling can turn loud tremor into a flat rough trace.** The same tremor had a signal to error of 14 dB at 100 samples a second, 7 at 1,000 and 2 at 4,000. At 17,000, which the limit on samples allows, it was a flat line.

### Slow, but not counted as a bug
With answers to 172,800 orders waiting, releasing those windows from the last back took 42 s, against 0.9 s from the first on. That's under a millisecond a packet, and a day's worth took 0.1 s.
