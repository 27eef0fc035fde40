# Notes

## Open questions
- **What is a "quiet" window?** The spec could mean one that isn't marked, or one with little motion. Both are honored: unmarked windows go before events, and the least motion goes first. So a store that stays full collects loud minutes, and a calm minute may be gone a minute later. If recent minutes matter more than loud ones, the order should be by age alone.
- **Who marks events?** The spec doesn't say, so the package detects none. The station's program marks them, or an observer does, over the link.
- **Cheapest in what?** It's taken to be the bits of the whole window, rough version and remainders together, since that's what the store and the link both pay for.

## Rules that must always hold
1. Once all of a window's detail has arrived, I get back exactly the samples that the sensor measured.
2. Detail never holds up a live window. It only gets the room that's left when every rough version has been sent.
3. An event is never evicted while an unmarked window remains.
4. The store never grows, and making room for one window never damages another.
5. Each window is sent in the cheapest form that its tree of splits offers.
6. The link only carries detail that was asked for, and that the post was missing.
7. A lost, repeated, late or damaged packet never crashes either end, and never makes a wrong trace pass for an exact one.
