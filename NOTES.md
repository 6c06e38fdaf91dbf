# Notes

## Open questions about the spec
- **Does a node that restarts still know its peers' incarnations?** The spec doesn't say what
  survives a crash. We chose the safer reading: a node keeps the newest incarnation and sequence
  number that it has heard from each peer, so rules 1 and 2 hold across its own restarts too. It
  forgets its gaps and its suspicions.
- **What about a late heartbeat that the receiver can't tell from a fresh one?** If it's newer than
  all that the receiver has heard, it counts, even if its sender has died since, or it's the copy of
  one that arrived while the receiver was down. Rules 1 and 2 go by what the receiver has heard. So
  just after a watcher restarts, a copy can clear a dead peer or add a gap, and `--duration 1d` has
  117 false suspicions with `--repeat 0` but 89 with `--repeat 100`. To tell such a copy apart, a
  heartbeat would have to carry more than the spec gives it, such as when it was sent.
- **Is a crash noticed if a late heartbeat clears the suspicion, and the node is back before
  another?** We say that it is. It could count as "back before it was suspected".
- **Should a tiny window be refused?** We allow it, but it's too little history for rule 4. With
  `--window 1` the deviation is always 0, and a jittery link gets no more patience than a steady one
  about half the time.
- **Should "delivered twice" count only what arrived twice?** It counts every copy that the network
  makes, even if its receiver is down or the run is over before both arrive. It could be renamed
  "copied".
- **Should the largest cluster be smaller?** We allow 10,000 nodes, but memory grows with the square
  of the size, and with the patience. 1,000 nodes take 300 MB to start and 1.3 GB by 15s, so 10,000
  would need 30 GB just to start.

## Rules that must always hold
1. A repeated or outdated heartbeat never lowers a score or changes the gap estimates.
2. Once a newer incarnation is known, nothing from an older one makes that dead process look alive.
3. Downtime never counts as an ordinary gap, whether it's the peer's or the watcher's own.
4. Suspicion follows each peer's own history, so an erratic link earns more patience than a steady
   one.
5. A peer is suspected as soon as its score passes the threshold, and never sooner. A peer that
   stays silent is suspected in the end, even if it was never heard.
6. The report tells the truth: each crash is accounted for once for each node that was up to see
   it, a suspicion is called false only if the peer was up, and all the time in which a live node
   was suspected is shown.
7. The same settings and seed give the same run.

## Other rules
- Every node starts at time 0 as incarnation 1. It sends a heartbeat when it starts or restarts, and
  then once each interval. A run stops just before its duration is up.
- A cluster has 2 to 10,000 nodes.
- Times are whole milliseconds, up to ten years. Finer or longer ones are refused.
- Within one millisecond, restarts come first, and then crashes, sends, arrivals and checks. So a
  heartbeat that arrives right on its deadline is in time.
- Lost heartbeats make one long gap, which is how a lossy link earns patience.
- A warm-up that's longer than the window ends when the window is full.
- A node counts a peer's silence from its own start until it hears a heartbeat that counts.
- The mean and the deviation are rounded down to a millisecond, and a score up to a hundredth.
- The default margin is rounded up to a millisecond.
- Jitter and a copy's lag are uniform from 0 to their setting. Random uptimes and downtimes are
  uniform from 1 ms to just under twice their mean.
- A message that's on its way still arrives if its sender crashes. One that finds its receiver down
  is dropped, and isn't counted as lost.
- If several `--link` options cover a link, the last one wins for each setting that it names.
- A scripted crash is refused if its node is already down or the run is over.
- If a late heartbeat clears the suspicion of a crashed node, the crash is timed to the last
  suspicion that began while the node was down.
- Nodes that crash in the same millisecond aren't watchers of each other's crash.
- A suspicion's time stops counting when either end crashes. If it outlasts the peer's restart, it
  counts as "still suspected" from then, whether it was true or false, and even if it ends in that
  same millisecond.
- `--show-links` shows a node that's down at the end as it was when it crashed.
- A bad command line exits with 2, and a report that can't be written with 1, or 141 if its pipe was
  closed.
