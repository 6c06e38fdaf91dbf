# Notes

README.md explains the terms, and has the rules that aren't here.

## Rules that must always hold
1. A repeated or outdated heartbeat never lowers a score or changes the gap estimates.
2. Once a newer incarnation is known, nothing from an older one makes that dead process look alive.
   This rule and the first go by what the watcher has heard, which outlasts its own restart and any
   forgetting.
3. A gap runs from one counted heartbeat's arrival to the next's, however many were lost between
   them. Arrival is when the network delivered it, even to a paused node.
   - Downtime never counts as a gap, so there's none across either end's restart. The one exception
     is a heartbeat that counts though its sender has died since. The gap that it ends is recorded,
     with whatever downtime is in it.
   - A silence in which the peer was forgotten never becomes a gap. One that escapes forgetting
     because of a pause makes a gap like any other.
   - A watcher's own pause never hides, stretches or shortens a gap. Without `--forget-after`, once
     it has heard what waited, it has exactly the gaps that it would have without its pauses. A node
     that crashes while paused never heard what waited, so it keeps none of those heartbeats' stamps
     (their incarnations and sequence numbers).
4. Suspicion follows each peer's own history, so an erratic link earns more patience than a steady
   one. A window may be as small as 1, though that's too little history for this.
5. A peer is suspected as soon as its score passes the threshold, and never sooner. A peer that
   stays silent is suspected in the end, even if it was never heard.
6. A node never holds its own pause against a peer. It suspects and forgets nobody until it wakes,
   and that time is in none of its silences. The pause is no break in a suspicion, and brings no
   forgetting nearer.
7. Forgetting neither starts nor ends a suspicion.
8. Incidents leave the random crashes alone. Bursts and partitions change what the network does only
   to the heartbeats that they cover: every other is lost, delayed or copied just as without them.
9. The report tells the truth: each crash is accounted for once for each node that was up to see it,
   a suspicion is called false only if the peer was up, and all the time in which a live node was
   suspected is shown.
10. The same settings and seed give the same run.

## Other rules

### A run
- A cluster has at least 2 nodes. Each starts as incarnation 1, and sends a heartbeat as soon as it
  starts or restarts. A run stops just before its duration is up.
- Times are whole milliseconds, up to ten years. Finer or longer ones are refused.
- Within one millisecond, incidents end first, and then others start. Next come restarts, crashes,
  sends, the arrivals that waited out a pause, other arrivals, checks and forgettings. So a
  heartbeat that arrives right on its deadline, or just as its sender would be forgotten, is in
  time, and a crash just as a pause ends drops what was waiting.
- Jitter and a copy's lag are uniform from 0 to their setting. Random uptimes and downtimes are
  uniform from 1 ms to just under twice their mean.
- A message that's on its way still arrives if its sender crashes. One that finds its receiver down
  is dropped, and isn't counted as lost.
- If several `--link` options cover a link, the last one wins for each setting that it names.
- A scripted crash is refused if its node is already down or the run is over.
- A bad command line exits with 2, and a report that can't be written with 1, or 141 if its pipe was
  closed.

### Scores
- A node counts a peer's silence from its own start until it hears a heartbeat that counts.
- A warm-up that's longer than the window ends when the window is full.
- The mean and the deviation are rounded down to a millisecond, and a score up to a hundredth. The
  default margin is rounded up to a millisecond.

### The report
- A crash that's noticed is timed to the last suspicion that began while the node was down.
- A suspicion's time stops counting when either end crashes. If it outlasts the peer's restart, it
  counts as "still suspected" from then, whether it was true or false, and even if it ends in that
  same millisecond.
- `--show-links` shows a node that's down at the end as it was when it crashed.

### Incidents
- An incident may outlast the run.
- A burst or a partition covers the heartbeats that are sent during it. Earlier ones and their
  copies still arrive.
- A burst outranks `--link`, and where bursts overlap, the last given wins for each setting that it
  names.
- A paused node keeps its incarnation, gaps and suspicions. One that restarts during its pause is
  paused at once.
- A heartbeat that falls due in a pause is sent on waking, and the next an interval later.
- Arrivals wait out a pause, and are then heard and traced in order. Nodes that wake together take
  turns, by their numbers. The silence that follows a heartbeat that waited starts on waking.
- An arrival that a crash drops as it waits, or that's still waiting when the run ends, isn't traced
  or counted as lost.
- In the report, the traces and the replay line, bursts come first, then partitions, then pauses,
  each in the order given. A partition's nodes keep their order.
- The row of a partition that lists more than eight nodes names the first three and counts the rest,
  as in `0,1,2 and 97 more@1s+2s`. The traces, the replay line and a refusal have the whole list.
- An incident is refused if its length is missing or zero, the run is over by its START, or it names
  an unknown node. So is a burst that `--link` would refuse, and a partition that lists every node,
  or one twice.

### Forgetting
- `--forget-after` takes at least 1 ms.
- Even a peer that was never heard is forgotten. A suspicion that ends sooner, or whose watcher
  crashes, leads to no forgetting, and the next is timed from its own start.
- A forgetting that falls due just as a pause starts comes on waking, after what has waited is
  heard.
- Both traces show a forgetting. With the option, the row `peers forgotten` counts them all, just
  ahead of any incident's rows, and the replay line has the option just after `--warm-up`.
- `--show-links` shows a forgotten peer with no gaps and the warm-up's guess. The link keeps its
  count of false suspicions.
