# heartbeat

Simulates a cluster whose nodes judge from heartbeats whether their peers have crashed, on a network
that loses, delays and repeats messages. It reports how quickly crashes were noticed and how often
healthy nodes were suspected, so that you can tune the detector. Build it with
`stet release -o out/heartbeat`.

Compare three thresholds on the same run, in which node 2's heartbeats are erratic:

    $ out/heartbeat --threshold 2 --threshold 4 --threshold 8 --link 2-all:loss=25,jitter=800ms
    5 nodes for 1h0m0s, with 29 crashes
    heartbeats: 69536 sent, 6281 lost, 1291 delivered twice
    ignored: 127 repeated, 1120 outdated, 0 from an older incarnation

    threshold                               2.00     4.00     8.00
    crashes noticed (once per watcher)       105      106      106
      mean time                           1.669s   2.689s   4.762s
      median time                         1.625s   2.452s   4.192s
      95th percentile                     2.997s   5.017s   9.335s
      longest time                        3.581s   5.684s  10.076s
    already suspected before the crash         1        0        0
    back before it was suspected               8        8        8
    watcher or run stopped first               0        0        0
    healthy nodes suspected                 2200      194        4
      per link per hour                 118.2951  10.4315   0.2151
      mean length                         0.300s   0.333s   0.582s
      share of healthy time              0.9871%  0.0965%  0.0035%
    still suspected after a restart          106      106      105
      mean wait                           0.218s   0.218s   0.219s
      added share of healthy time        0.0346%  0.0346%  0.0344%

    replay with: --nodes 5 --duration 1h0m0s --seed 1 ...

Follow one crash and restart, and see what each node learned of its links:

    $ out/heartbeat --nodes 3 --duration 2m --crash 1@60s+15s --trace changes --show-links

`--help` lists every setting. The report's last line has the arguments that replay the run exactly.
The detector's settings never change what the network does, so two tunings with one seed face the
same losses, delays and crashes.

## Incidents

Three options put the cluster through trouble, from START until just before START+LENGTH. Each can
be repeated, even thousands of times, and NOTES.md has their exact rules.

- `--burst 2-all:loss=40,jitter=2s@5m+1m` changes some links for a while, as `--link` does.
- `--partition 0,1@10m+30s` loses every heartbeat that's sent between those nodes and the rest.
- `--pause 2@90s+4s` freezes a node, as garbage collection does. It counts as up, and doesn't hold
  that time against its peers, though they hold it against the node. It times gaps by when the
  network delivered each heartbeat, so the pause doesn't change what it learns of a link.

A partition leaves one long gap on each link that it cut, so those links are slow to give up on a
peer until that gap leaves the window. Here a crash takes 3.7s to notice at worst, but 26.6s if it
comes 20s after a partition has ended:

    $ out/heartbeat --nodes 4 --duration 2m --crash 3@70s
    ...
    crashes noticed (once per watcher)        3
      mean time                          3.362s
      median time                        3.661s
      95th percentile                    3.701s
      longest time                       3.701s
    ...
    $ out/heartbeat --nodes 4 --duration 2m --crash 3@70s --partition 0,1@30s+20s
    ...
    crashes noticed (once per watcher)         3
      mean time                          18.425s
      median time                        24.971s
      95th percentile                    26.643s
      longest time                       26.643s
    ...
    suspected in partition 0,1@30s+20s         8
      first after                         1.989s
      patience left                      34.534s

## Forgetting

With `--forget-after TIME`, a node that has suspected a peer for TIME without a break forgets it.
The link's gaps go and its warm-up begins again. The peer stays suspected until it's heard, and that
silence isn't a gap. So the partition above no longer slows the detection of the crash:

    $ out/heartbeat --nodes 4 --duration 2m --crash 3@70s --partition 0,1@30s+20s --forget-after 10s
    ...
    crashes noticed (once per watcher)         3
      mean time                           2.550s
      median time                         2.022s
      95th percentile                     3.661s
      longest time                        3.661s
    ...
    peers forgotten                           11
    suspected in partition 0,1@30s+20s         8
      first after                         1.989s
      patience left                      10.600s

The 11 are the partition's 8 links, and the crashed node's 3 watchers. TIME runs from the start of
the suspicion, and leaves out the watcher's own pauses. These suspicions last about 17s, so
`--forget-after 20s` would leave the long gaps in place. A node still knows which of a forgotten
peer's heartbeats are stale.

## The score

    score = (silence - mean gap) / (standard deviation of the gaps + margin)

The score is 0 until the silence outlasts the mean gap, and a peer is suspected once its score is
above the threshold. Each node keeps the last `--window` gaps for each peer. The longest silence
that it puts up with is its *patience* with that peer.

**Little history.** Until `--warm-up` gaps are known, each missing one counts as a gap with a mean
and a deviation of one interval. By default, a peer that was never heard gets 10.6s, and that falls
to 2.6s as a perfect link proves itself.

**Stale heartbeats.** A heartbeat counts only if its incarnation and sequence number are later than
all that the receiver has heard from that peer. So a copy does count if its original came while the
receiver was down, and nothing later has been heard. A peer's restart keeps the link's gaps and adds
none.

**A limit: a dead peer's downtime can get into a gap.** Such a copy, or a slow heartbeat, counts
even if its sender has died since, because no receiver can tell it from a live peer's late one.
Nothing in the report marks it. Here node 0 is down from 10s to 20s, and node 1 dies at 20s:

    $ out/heartbeat --nodes 2 --loss 0 --jitter 0s --repeat 100 --duration 1m \
        --crash 0@10s+10s --crash 1@20s

Copies of two heartbeats that node 0 missed arrive at 22.6s and 28.3s. The crash takes 24.9s to
notice, against 10.6s with `--repeat 0`: the silence starts 8.3s later, and the gap between the
copies adds 6s of patience. That gap stays in the window like any other, even if the peer restarts.
Such a heartbeat can arrive up to the link's delay, jitter and repeat delay, added together, after
the crash. `--trace messages` shows it.

## Reading the report

- "Delivered twice" counts every heartbeat that the network copies, even if its receiver is down or
  the run is over before both arrive.
- A crash is judged once for each other node that was up. It was noticed, or already suspected, or
  the node was back first, or the watcher crashed or the run ended first. Only the first kind is
  timed, so read the times together with the other three counts.
- A healthy node is suspected if the suspicion starts while it's up. Its rate and its share of time
  are per one-way link, over the time that both ends were up.
- A node that comes back is still suspected until it's heard. That's counted apart, once for each
  watcher, since most of it is the wait for a first heartbeat. Add the two shares to get all the
  time in which live nodes were suspected.
- An incident's links are those that the burst covers, that the partition cuts, or that lead from
  the paused node. Each is *troubled* from START until its watcher counts a heartbeat that was sent
  at or after the incident's end. "Suspected in" counts the false suspicions that began on troubled
  links, which are in the totals too and may count under several incidents. "First after" is the
  time from START to the first of them. "Patience left" is the greatest patience that a link had
  just after the heartbeat that ended its trouble.

## Memory

Every node watches every other, so memory grows with the square of the cluster's size. It also grows
with the patience, and as the windows fill. With the default settings:

| Nodes | To start | Later |
|-|-|-|
| 200 | about 14 MB | 150 MB by 5m |
| 1,000 | 340 MB | 1.3 GB by 15s |
| 2,000 | 1.3 GB | |
| 10,000, the most allowed | about 33 GB (extrapolated, not run) | |

A burst on every link of 1,000 nodes adds about 70 MB, and a pause about 90 bytes for each heartbeat
that waits. `--forget-after` adds about 70 bytes for each suspicion that began in the last TIME, and
as much again each time that a watcher wakes with a peer still to forget.

A run holds all of its random crashes in memory, at about 150 bytes each. So one with random crashes
is refused, with exit 2, if nodes × duration ÷ (uptime + downtime), unrounded, is above 10,000,000.
Two nodes at that limit take 1.5 GB. Runs with `--crash` or `--no-crashes` have no such limit.

A larger cluster can still run out of memory within the limit, since each restart leaves a timer for
each peer until its patience is up. `--nodes 20 --duration 1000s --interval 40s --loss 100 --uptime
1ms --downtime 1ms` takes over 5 GB.

## What's proved

These are proved of each part on its own. That the simulator calls each part at the right time, and
prints what it answers, is only tested.

**Each node**, for any settings and any history:

- A heartbeat changes nothing in a node that has already heard it, a later one or a newer
  incarnation, even if that node has restarted or forgotten the peer since. Any other heartbeat ends
  the silence and the suspicion, even if it's a copy or its sender has died, and leaves the other
  peers alone.
- The time from the arrival of one heartbeat that counts to that of the next is recorded as a gap,
  and nothing else is. It's left out only if they're of different incarnations, or if the watcher
  restarted or forgot the peer between them.
- A node that starts or restarts has no gaps and no suspicions, and counts each silence from then.
- A node wakes with each silence as long as it was when the pause began, or at 0 if it restarted
  since, and with the same incarnation, gaps and suspicions. So a pause puts each deadline off by
  exactly its length.
- A node that hears a heartbeat late, on waking, is left with the same gaps as one that had the same
  history and heard it as it arrived.
- A peer's estimate is the mean and standard deviation of its most recent gaps, along with the
  guesses during the warm-up. Its score is the formula, on that estimate and that peer's silence,
  and never falls as the silence grows.
- Patience depends only on the settings and that peer's gaps. Gaps with no smaller mean and no
  smaller variance, guesses included, earn at least as much. They earn more if their deviation is
  larger in whole milliseconds and the threshold is 1 or higher. That an erratic link gives such
  gaps is only tested, and with a window of one or two it may not.
- Patience is at least the shortest recent gap, or during the warm-up the interval if that's
  shorter. It's at most `L + threshold * (L + margin)`, where L is the longest recent gap or the
  interval, whichever is longer. With no gaps it's exactly that, rounded down to a millisecond.
- A peer's deadline is the first moment at which its score is above the threshold. A check starts a
  suspicion exactly if the deadline has come and there isn't one already, reports that score, and
  changes nothing else. Sending a heartbeat changes nothing about any peer.
- With `--forget-after TIME`, and only with it, a peer is due to be forgotten TIME after its
  suspicion starts. A pause of the watcher puts that off by exactly its length. A node that's asked
  forgets the peer exactly if it's due and still suspected, and once at most for each suspicion.
- Forgetting drops all of that peer's gaps, neither starts nor ends a suspicion, and leaves the
  other peers alone. The silence in which it happens never becomes a gap.
- None of a node's calls panics, if it's made as described under "What's checked as it runs".
  Running out of memory isn't covered.

**The scorecard**, for the events that it's given, and for calls that return:

- A crash adds one outcome for each node that's still up. No other event adds an outcome or loses
  one, and the end of the run settles those that are open. Nodes that crash in the same millisecond
  don't count for each other, but that's only tested, as is which outcome each crash gets.
- A suspicion is counted as false, under its own link, exactly if its peer is up when it starts.

**Incidents**, for calls that return:

- A heartbeat that's sent across a partition is lost, whatever a burst says. One that no burst or
  partition covers has the fate that it would have without them. What a burst does to the heartbeats
  that it covers is only tested.
- Only the bursts and partitions in effect are consulted for a heartbeat.
- Bursts and partitions don't disturb a link's later random draws. A pause can, since its node sends
  fewer heartbeats.
- The times set aside for freezing a node cover just the moments that its pauses do. That pauses
  which overlap or touch freeze it as one, with no waking between them, is only tested.

**A run** reads no clock, file or outside randomness.

## What's checked as it runs

The program panics if the simulator breaks one of these. That it never does is only tested.

- A node is only asked about another node of its cluster, at a time no earlier than the start of
  that peer's silence, and its incarnation and sequence number stay within 64 bits.
- A node is never given a heartbeat that arrived before the run, or the gap that it's timing, began.
- Only a node that's up crashes.
- No heartbeat is sent at an earlier time than the one before it.
- A node wakes only after it was paused, and no earlier than the start of any of its silences.

## What's only tested

- That the simulator delivers each message and makes each check on time, and the counts of
  heartbeats. Small drawn runs, some with crashes and restarts in the same millisecond, are compared
  with a separate model that steps through every millisecond (src/model.tests).
- That a paused node sends, hears and checks nothing, that it's woken on time and told when each
  waiting heartbeat arrived, that a crash drops those, and each incident's three rows. The drawn
  runs have incidents that overlap, touch and tie with crashes, and the model covers those too.
- That over a whole run without `--forget-after`, a watcher that hears all that waited learns the
  gaps that it would without its pauses. Drawn runs are made both ways.
- That the simulator has a node forget on time, last in its millisecond and never while it's paused
  or down, and the count of peers forgotten. The model covers those too.
- That incidents leave the random crashes alone, and that saved runs print what they used to.
- That thousands of incidents, one after another, don't make a run much slower (test/recurring.sh).
- Each crash's outcome and time to notice, the length of false suspicions, those that outlast a
  restart, and the healthy time. On the same kind of runs, they're worked out again from the plan of
  crashes (src/hindsight.tests).
- The network's rates, the random crashes, the report's means, percentiles and rates, the traces,
  `--show-links`, a large partition's label, the command line and its limit on random crashes, and
  that the replay line repeats its run.
- That nothing outside a node's rules panics.

## The code

In src/, the rules that a node follows are in `gaps`, `suspicion`, `peer` and `node`. The simulation
is `network`, `outages`, `incidents` and `cluster`, and `scorecard`, `impact` and `trial` measure
it. The rest is the command. src/proofs/ has the rules about patience, forgetting and incidents,
and the lemmas that they rest on.
