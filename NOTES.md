# Notes

## Open questions about the spec
- **Does a node that restarts still know its peers' incarnations?** The spec doesn't say what
  survives a crash. We chose the safer reading: a node keeps the newest incarnation and sequence
  number that it has heard from each peer, so rules 1 and 2 hold across its own restarts too. It
  forgets its gaps and its suspicions.
- **What about a late heartbeat that the receiver can't tell from a fresh one?** If it's newer than
  all that the receiver has heard, it counts, even if its sender has died since, or it's the copy of
  one that arrived while the receiver was down. Rules 1 and 2 go by what the receiver has heard.

## Rules that must always hold
1. A repeated or outdated heartbeat never lowers a score or changes the gap estimates.
2. Once a newer incarnation is known, nothing from an older one makes that dead process look alive.
3. Downtime never counts as an ordinary gap, whether it's the peer's or the watcher's own.
4. Suspicion follows each peer's own history, so an erratic link earns more patience than a steady
   one.
5. A peer is suspected as soon as its score passes the threshold, and never sooner. A peer that
   stays silent is suspected in the end, even if it was never heard.
6. The report tells the truth: each crash is accounted for once for each node that was up to see
   it, and a suspicion is called false only if the peer was up.
7. The same settings and seed give the same run.
