# Reviews

## 2027-01-07, at 27d6574
**No bug found.**

### What I tried
All of it went through the public calls, from programs that aren't committed.
- 5,000 random runs of 400 steps, compared with a model written from the ticket and NOTES.md. They mixed recordings, marks, tied and stale orders, releases, catch-ups and reused ids, with stores from 0 bytes up and recent counts from 0 to the largest. All 521,037 evictions matched, in order. Every held window that was requested became exact, though packets were lost, repeated and shuffled.
- Every window length below 600, and six more up to the largest, with square waves, noise, spikes and flat lines at the ends of the 32-bit range. Also whole minutes of steps, ramps, chirps, tones, and clipped tremor and quakes. All came back exactly.
- README.md's first example from another project, the demo, and the advice on the count. With 1.4 MB and a count of 240, every minute of four sensors lasted its hour. With 5 MiB and a count of 724, catch-ups filled three lost hours.
- A million small recordings at each of seven recent counts, which all took 1.0 to 1.3 s.

### For the owner to decide
Each of these follows a rule or a gap that README.md or NOTES.md names, but could hurt a user. I saw each happen.
1. **A requested window can be evicted while its detail waits.** Four sensors had 2 MiB, a count of 240 and a link of 1,200 bytes a minute, after 200 minutes of tremor. I asked for one calm minute from all four, half an hour after it, and three ended as `:not_held`. Asking at once still lost one. Should a request protect its window?
2. **A count that's too large for the store loses unmarked quakes, with no warning but the receipt.** With 1 MiB, a count of 240 and four sensors of tremor, the demo's quake went at minute 61. With a count of 0, it was still there at minute 499.
3. **A large old event goes before a faint recent one.** With 128 bytes and a count of 1, record the events `[0, 1000000]`, `[0, 10]` and `[0, 10]`. The third evicts the first, where with a count of 0 it evicts the second. The ticket says "however loud", but does that go for events?
4. **Events that nobody releases use up the last hour.** Four sensors had 2 MiB and a count of 240, with tremor, and a marked quake every tenth minute. From minute 470, windows went before their hour was up, and at minute 1,111 an unmarked one was first turned away. This is what the open question in NOTES.md costs.
5. **A quake can show as a flat line that a catch-up won't mend.** With 23 bytes of room, I delivered only the first packet of the demo's quake. Its rough trace was flat, and it wasn't a hole, so only a request would bring more. With 32 bytes, the first packet showed the quake.
6. **An unmark can beat a mark that was made after it.** One with time 0 took off the station's own mark. One with the largest time shut out an observer's later mark.
7. **A reused id shows the earlier recording as exact.** After `[0, 10]` had arrived, a new station recorded `[0, 1000]` under the same id. The post went on giving `:exact([0, 10])`.
8. **Eviction can cost more than it has to.** With 192 bytes and a count of 1, record a loud window of one page and then two windows of two pages. The last evicts both of the others, and leaves a page free that the loud one could have kept. Also, loudness is rounded, so `[-1023, 1023]` went before a later `[-512, 512]`.
9. **Rough traces are poorer on other motion than the demo's, and their peaks can't be trusted.** At 240 bytes, tremor spread over 1 to 10 Hz had a signal to error of 5 dB, against the demo's 13. With about a quarter of its samples clipped, its rough trace swung twice as far as the real one.

### Slow, but not counted as bugs
Both take under a millisecond a packet, on a link that needs seconds to carry one.
- With no live limit, 172,800 rough versions waiting, and a request with `up_to: 240` for each from the earliest on, sending them took 32 s. It took 0.1 s with a live limit, without `up_to` or without the requests.
- The largest window, full of noise, took 24 s to send with 23 bytes of room, and 0.9 s with 255.
