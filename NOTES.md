# Notes

## Rules that must always hold
1. A repeated or outdated heartbeat never lowers a score or changes the gap estimates.
2. Once a newer incarnation is known, nothing from an older one makes that dead process look alive.
3. Downtime never counts as an ordinary gap, whether it's the peer's or the watcher's own. The one
   exception is a heartbeat that counts though its sender has died since, such as a copy of one that
   the watcher missed. No receiver can tell it from a live peer's late heartbeat, so the gap that it
   ends is recorded, with whatever downtime is in it.
4. Suspicion follows each peer's own history, so an erratic link earns more patience than a steady
   one.
5. A peer is suspected as soon as its score passes the threshold, and never sooner. A peer that
   stays silent is suspected in the end, even if it was never heard. A watcher that's paused does
   neither until it wakes.
6. The report tells the truth: each crash is accounted for once for each node that was up to see
   it, a suspicion is called false only if the peer was up, and all the time in which a live node
   was suspected is shown.
7. The same settings and seed give the same run.
8. A node never holds its own pause against a peer: that time is in none of its silences, and
   brings no forgetting nearer.
9. Incidents leave the random crashes alone. Bursts and partitions change what the network does only
   to the heartbeats that they cover: every other is lost, delayed or copied just as without them.
10. A run with no pauses prints exactly what it always has, apart from a large partition's shorter
    label and the refusal of too many random crashes.
11. A silence in which a peer was forgotten never becomes a gap.
12. Forgetting neither starts nor ends a suspicion.
13. A watcher's own pause never hides, stretches or shortens a gap. Without `--forget-after`, once
    it has heard what waited, it has exactly the gaps that it would have without its pauses. A
    node that crashes while paused never heard what waited, so it keeps none of those stamps.

## Other rules
- Every node starts at time 0 as incarnation 1. It sends a heartbeat when it starts or restarts, and
  then once each interval. A run stops just before its duration is up.
- A cluster has 2 to 10,000 nodes.
- Times are whole milliseconds, up to ten years. Finer or longer ones are refused.
- Within one millisecond, incidents end first, and then others start. Next come restarts, crashes,
  sends, the arrivals that waited out a pause, other arrivals, checks and forgettings. So a
  heartbeat that arrives right on its deadline, or just as its sender would be forgotten, is in
  time, and a crash just as a pause ends drops what was waiting.
- A node that restarts keeps the newest incarnation and sequence number that it has heard from each
  peer, and forgets its gaps and its suspicions.
- Rules 1 and 2 go by what the receiver has heard. A heartbeat that's newer than all of that counts,
  even if its sender has died since, or it's a copy of one that the receiver missed.
- A gap runs from one counted heartbeat's arrival to the next's. Arrival is when the network
  delivered it, even to a paused node. There's no gap across either end's restart, or a forgetting.
- Lost heartbeats make one long gap, which is how a lossy link earns patience, unless the peer was
  forgotten meanwhile.
- A window may be as small as 1, though that's too little history for rule 4.
- A warm-up that's longer than the window ends when the window is full.
- A node counts a peer's silence from its own start until it hears a heartbeat that counts.
- The mean and the deviation are rounded down to a millisecond, and a score up to a hundredth.
- The default margin is rounded up to a millisecond.
- Jitter and a copy's lag are uniform from 0 to their setting. Random uptimes and downtimes are
  uniform from 1 ms to just under twice their mean.
- A message that's on its way still arrives if its sender crashes. One that finds its receiver down
  is dropped, and isn't counted as lost.
- If several `--link` options cover a link, the last one wins for each setting that it names.
- A scripted crash is refused if its node is already down or the run is over.
- If a late heartbeat clears the suspicion of a crashed node, the crash still counts as noticed.
  It's timed to the last suspicion that began while the node was down.
- Nodes that crash in the same millisecond aren't watchers of each other's crash.
- A suspicion's time stops counting when either end crashes. If it outlasts the peer's restart, it
  counts as "still suspected" from then, whether it was true or false, and even if it ends in that
  same millisecond.
- `--show-links` shows a node that's down at the end as it was when it crashed.
- A bad command line exits with 2, and a report that can't be written with 1, or 141 if its pipe was
  closed.

### Incidents
- An incident lasts from its START until just before START+LENGTH, and may outlast the run.
- A burst changes the heartbeats that are sent on its links in that time. It outranks `--link`, and
  where bursts overlap, the last given wins for each setting that it names.
- A partition loses every heartbeat that's sent in that time between a listed node and an unlisted
  one, whatever a burst says. Earlier ones and their copies still arrive.
- A paused node counts as up, and keeps its incarnation, gaps and suspicions. It starts no
  suspicion, and its silences stand still. Pauses that overlap or touch freeze it as one.
- A heartbeat that falls due in a pause is sent on waking, and the next an interval later.
- Arrivals wait out a pause, and are then heard and traced in order. Nodes that wake together take
  turns, by their numbers. The silence that follows a heartbeat that waited starts on waking.
- A crash drops what was waiting, and a node that restarts during its pause is paused at once. An
  arrival that's dropped, or still waiting when the run ends, isn't traced or counted as lost.
- An incident's links are those that the burst covers, that the partition cuts, or that lead from
  the paused node. Each is troubled from START until its watcher counts a heartbeat that was sent at
  or after that incident's own end.
- Each incident has three rows: the false suspicions that began on its troubled links, the time from
  START to the first, and the greatest patience just after a heartbeat that ended a link's trouble.
- In the report, the traces and the replay line, bursts come first, then partitions, then pauses,
  each in the order given. A partition's nodes keep their order.
- The row of a partition that lists more than eight nodes names the first three and counts the rest,
  as in `0,1,2 and 97 more@1s+2s`. The traces, the replay line and a refusal have the whole list.
- An incident is refused if its length is missing or zero, the run is over by its START, or it names
  an unknown node. So is a burst that `--link` would refuse, and a partition that lists every node,
  or one twice.

### Forgetting
- With `--forget-after TIME`, a node forgets a peer that it has suspected for TIME without a break.
  TIME is from 1 ms to ten years. The link's gaps go, and its warm-up begins again.
- A forgotten peer stays suspected until a heartbeat counts. The node keeps the newest incarnation
  and sequence number that it has heard from it, as rules 1 and 2 need.
- A suspicion leads to one forgetting at most, even of a peer that was never heard. If it ends
  sooner, or its watcher crashes, it leads to none, and the next is timed from its own start.
- A paused node forgets nobody. Its pause is no break in a suspicion, and adds no time to it. A
  forgetting that falls due just as a pause starts comes on waking, after what has waited is heard.
  A silence that escapes forgetting because of a pause makes a gap like any other.
- Both traces show a forgetting. With the option, the row `peers forgotten` counts them all, just
  ahead of any incident's rows, and the replay line has the option just after `--warm-up`.
- `--show-links` shows a forgotten peer with no gaps and the warm-up's guess. The link keeps its
  count of false suspicions.
