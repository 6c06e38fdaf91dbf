# heartbeat

This program helps you tune a failure detector before you rely on it. It simulates a cluster whose
nodes send each other regular heartbeats, over a network that loses, delays and repeats messages,
while nodes crash and restart. A node suspects a peer that has been silent for unusually long. The
report says how quickly crashes were noticed and how often healthy nodes were suspected, so you can
choose a threshold that balances the two.

## Running it

Build the program with `stet release -o out/heartbeat`. This command then compares three thresholds
on one simulated hour, in which node 2's heartbeats are erratic. In all of these examples, `...`
stands for output that's left out.

    $ out/heartbeat --threshold 2 --threshold 4 --threshold 8 --link 2-all:loss=25,jitter=800ms
    5 nodes for 1h0m0s, with 29 crashes
    heartbeats: 69536 sent, 6281 lost, 1291 delivered twice
    ignored: 127 repeated, 1120 outdated, 0 from an older incarnation

    threshold                               2.00     4.00     8.00
    crashes noticed (once per watcher)       105      106      106
      mean time                           1.669s   2.689s   4.762s
      median time                         1.625s   2.452s   4.192s
      95th percentile                     2.997s   5.017s   9.335s
      longest time                        3.581s   5.684s  10.076s
    already suspected before the crash         1        0        0
    back before it was suspected               8        8        8
    watcher or run stopped first               0        0        0
    healthy nodes suspected                 2200      194        4
      per link per hour                 118.2951  10.4315   0.2151
      mean length                         0.300s   0.333s   0.582s
      share of healthy time              0.9871%  0.0965%  0.0035%
    still suspected after a restart          106      106      105
      mean wait                           0.218s   0.218s   0.219s
      added share of healthy time        0.0346%  0.0346%  0.0344%

    replay with: --nodes 5 --duration 1h0m0s --seed 1 ...

A threshold of 2 notices a crash in 1.7s on average, but suspects healthy nodes 2,200 times. A
threshold of 8 takes 4.8s, and makes that mistake only 4 times.

The report's last line has the arguments that replay the run exactly, and `--help` lists every
setting. To follow one crash and restart, and see what each node learned of its peers, run this:

    $ out/heartbeat --nodes 3 --duration 2m --crash 1@60s+15s --trace changes --show-links
    events at threshold 8.00
       60.000s  node 1 crashes
       63.117s  node 2 suspects 1, with a score of 8.01
       63.219s  node 0 suspects 1, with a score of 8.01
       75.000s  node 1 restarts as incarnation 2
       75.057s  node 0 stops suspecting 1
       75.059s  node 2 stops suspecting 1
    ...

## How a node judges its peers

Every node is a *watcher* of every other, and a *link* carries heartbeats one way, from a peer to
its watcher. Each node sends a heartbeat once each `--interval`. The heartbeat has a sequence number
and an *incarnation*, which rises each time that the node restarts.

A heartbeat *counts* only if its incarnation and sequence number are later than all that the watcher
has heard from that peer. Any other is *stale*, and is ignored. So a copy does count if its original
came while the watcher was down, and nothing later has been heard.

A *gap* is the time between the arrivals of two heartbeats that count, one after the other. The
watcher keeps each peer's most recent gaps in a *window*, which holds 100 unless you set `--window`.
When a peer restarts, its watchers keep its gaps, and the time that it was down adds none.

The watcher scores a peer's current silence against the gaps in that window:

    score = (silence - mean gap) / (standard deviation of the gaps + margin)

The score is 0 until the silence outlasts the mean gap, and the peer is suspected once its score is
above the threshold. The `--margin` keeps a very steady peer from being suspected the moment that
it's late. The longest silence that a watcher puts up with is its *patience* with that peer. An
erratic link earns more patience than a steady one, though a window of one or two gaps may be too
small to tell them apart.

A new peer has too few gaps to go by, so it starts with a *warm-up*. Until `--warm-up` gaps are
known, each missing one is guessed to have a mean and a deviation of one interval. By default, a
peer that was never heard gets 10.6s of patience, and that falls to 2.6s as a perfect link proves
itself.

## Reading the report

- "Delivered twice" counts every heartbeat that the network copies, even if its receiver is down or
  the run is over before both arrive.
- A crash is judged once for each other node that was up. It was noticed, or already suspected, or
  the node was back first, or the watcher crashed or the run ended first. Only the first kind is
  timed, so read the times together with the other three counts.
- "Healthy nodes suspected" counts the *false suspicions*, which are those that start while the peer
  is up. Their rate and their share of time are per link, over the time that both ends were up.
- A node that comes back is still suspected until it's heard. That's counted apart, once for each
  watcher, since most of it is the wait for a first heartbeat. Add the two shares to get all the
  time in which live nodes were suspected.

## Incidents

Three options put the cluster through trouble. Each ends in `@START+LENGTH`, and lasts from START
until just before START+LENGTH. You can repeat them, even thousands of times, and NOTES.md has their
finer rules.

- `--burst 2-all:loss=40,jitter=2s@5m+1m` changes some links for a while, as `--link` does.
- `--partition 0,1@10m+30s` loses every heartbeat that's sent between those nodes and the rest.
- `--pause 2@90s+4s` freezes a node, as garbage collection does. It counts as up, and doesn't hold
  that time against its peers, though they hold it against the node. It times gaps by when the
  network delivered each heartbeat, so the pause doesn't change what it learns of a link.

An incident's links are those that the burst covers, that the partition cuts, or that lead from the
paused node. Each is *troubled* from START until its watcher counts a heartbeat that was sent at or
after that incident's end. The report has three rows for each incident:

- "Suspected in" counts the false suspicions that began on its troubled links. They're in the totals
  too, and one may count under several incidents.
- "First after" is the time from START to the first of them.
- "Patience left" is the greatest patience that a link had just after the heartbeat that ended its
  trouble.

A partition leaves one long gap on each link that it cut, so those links are slow to give up on a
peer until that gap leaves the window. Here the slowest watcher notices a crash in 3.7s, but takes
26.6s if the crash comes 20s after a partition has ended:

    $ out/heartbeat --nodes 4 --duration 2m --crash 3@70s
    ...
    crashes noticed (once per watcher)        3
      mean time                          3.362s
      median time                        3.661s
      95th percentile                    3.701s
      longest time                       3.701s
    ...
    $ out/heartbeat --nodes 4 --duration 2m --crash 3@70s --partition 0,1@30s+20s
    ...
    crashes noticed (once per watcher)         3
      mean time                          18.425s
      median time                        24.971s
      95th percentile                    26.643s
      longest time                       26.643s
    ...
    suspected in partition 0,1@30s+20s         8
      first after                         1.989s
      patience left                      34.534s
    ...

## Forgetting

With `--forget-after TIME`, a node that has suspected a peer for TIME without a break forgets it.
The link's gaps go and its warm-up begins again. The peer stays suspected until a heartbeat counts,
and that silence isn't a gap. So the partition above no longer slows the detection of the crash:

    $ out/heartbeat --nodes 4 --duration 2m --crash 3@70s --partition 0,1@30s+20s --forget-after 10s
    ...
    crashes noticed (once per watcher)         3
      mean time                           2.550s
      median time                         2.022s
      95th percentile                     3.661s
      longest time                        3.661s
    ...
    peers forgotten                           11
    suspected in partition 0,1@30s+20s         8
      first after                         1.989s
      patience left                      10.600s
    ...

The 11 are the partition's 8 links, and the crashed node's 3 watchers. TIME runs from the start of
the suspicion, and leaves out the watcher's own pauses. These suspicions last about 17s, so
`--forget-after 20s` would leave the long gaps in place. A node still knows which of a forgotten
peer's heartbeats are stale.

Forgetting has costs:

- A short TIME takes away the patience that a lossy link has earned. `--nodes 2 --no-crashes
  --threshold 3 --link 1-0:loss=80` has 34 false suspicions, but 72 with `--forget-after 5s`, and
  152 with `1s`.
- A second crash is noticed later, because a forgotten peer comes back in its warm-up. With `--nodes
  2 --loss 0 --repeat 0 --jitter 0s --duration 2m --crash 1@30s+20s --crash 1@51s`, it takes 1.6s,
  but 9.6s with `--forget-after 10s`.
- A series of growing partitions can escape it, since each long gap puts off the next suspicion, and
  so the next forgetting. On that same network, partitions of 11s, 25s and 45s can leave 70s of
  patience, with nobody forgotten under `--forget-after 10s`.

## Cautions

**A crash just as a heartbeat is due is the best case.** Every node starts sending at time 0, so a
crash at a round time stops a heartbeat, and the silence is already about an interval long. The
crash above that takes 3.7s to notice at worst takes 4.7s with `--crash 3@70.001s`.

**Runs that differ in `--interval` don't face the same losses,** because the seed decides which of a
link's heartbeats are lost, and the interval changes when those are sent. Two runs with one seed do
face the same losses, delays and crashes if they differ only in `--threshold`, `--margin`,
`--window`, `--warm-up` or `--forget-after`.

**The time to notice a crash includes the watcher's own pause.** A watcher that's paused for a
minute can take a minute longer, and the report doesn't say why.

**A crash counts as noticed even if a late heartbeat withdraws the suspicion.** So the watcher may
have gone back to trusting a dead node. `--trace changes` shows when that happens.

**A dead peer's downtime can get into a gap.** A slow heartbeat, or a copy of one that the watcher
missed, counts even if its sender has died since, because no watcher can tell it from a live peer's
late one. Nothing in the report marks it. Here node 0 is down from 10s to 20s, and node 1 dies at
20s:

    $ out/heartbeat --nodes 2 --loss 0 --jitter 0s --repeat 100 --duration 1m \
        --crash 0@10s+10s --crash 1@20s
    ...
      longest time                      24.881s
    ...

Copies of two heartbeats that node 0 missed arrive at 22.6s and 28.3s. The crash takes 24.9s to
notice, against 10.6s with `--repeat 0`: the silence starts 8.3s later, and the gap between the
copies adds 6s of patience. That gap stays in the window like any other, even if the peer restarts.
Such a heartbeat can arrive up to the link's delay, jitter and repeat delay, added together, after
the crash. `--trace messages` shows it.

## Memory

Every node watches every other, so memory grows with the square of the cluster's size. It also grows
with the patience, and as the windows fill. These figures are for the default settings:

| Nodes | To start | Later |
|-|-|-|
| 200 | about 14 MB | 150 MB by 5m |
| 1,000 | 340 MB | 1.3 GB by 15s |
| 2,000 | 1.3 GB | |
| 10,000, the most allowed | about 33 GB (extrapolated, not run) | |

Several thresholds take more memory. With 1,000 nodes for 3s, four take about twice as much as one.

A burst on every link of 1,000 nodes adds about 70 MB, and a pause about 90 bytes for each heartbeat
that waits. `--forget-after` adds about 70 bytes for each suspicion that began in the last TIME, and
as much again each time that a watcher wakes with a peer still to forget.

A run holds all of its random crashes in memory, at about 150 bytes each. So one with random crashes
is refused, with exit 2, if nodes × duration ÷ (uptime + downtime), unrounded, is above 10,000,000.
Two nodes at that limit take 1.5 GB. Runs with `--crash` or `--no-crashes` have no such limit.

A larger cluster can still run out of memory within the limit, since each restart leaves a timer for
each peer until its patience is up. `--nodes 20 --duration 1000s --interval 40s --loss 100 --uptime
1ms --downtime 1ms` takes over 5 GB.

## What's proved

The proofs cover each part on its own. That the simulator calls each part at the right time, and
prints what it answers, is only tested.

A node's rules are proved for any settings and any history:

- **A stale heartbeat changes nothing,** even after the watcher restarts or forgets the peer. Any
  other heartbeat ends the silence and the suspicion, and affects no other peer.
- **The gaps are the real times between heartbeats that count.** None is recorded across a restart
  at either end or a forgetting, and no other is left out. A node that restarts has no gaps and no
  suspicions.
- **The score follows the formula,** and never falls as a silence grows. A node that checks a peer
  starts to suspect it if the score is above the threshold, and never otherwise.
- **Patience comes from a peer's own gaps.** With the same settings, gaps that are as long on
  average and vary at least as much never earn less. They earn more if their deviation is at least a
  millisecond larger and the threshold is 1 or higher. That an erratic link gives such gaps is only
  tested.
- **Patience has limits.** It's never less than the shortest gap in the window, or during the
  warm-up the interval if that's shorter. It's never more than `L + threshold * (L + margin)`, where
  L is the longest gap in the window or the interval, whichever is longer. A peer with no gaps gets
  just that much, rounded down to a millisecond.
- **A node doesn't hold its own pause against a peer.** Its silences stand still, so a suspicion or
  a forgetting that was coming is put off by exactly the pause's length. A heartbeat that's heard on
  waking leaves the same gaps as if it had been heard when it arrived.
- **Forgetting does only what's described above.** It needs `--forget-after`, falls due when a
  suspicion has lasted for TIME, and happens at most once for each suspicion. It drops that peer's
  gaps, and neither starts nor ends a suspicion.
- **A node never panics,** so long as the simulator uses it correctly. Running out of memory isn't
  covered.

These are proved of the simulation and its report, unless the program panics first:

- **Every crash is accounted for.** It gets one outcome for each node that was still up. Which
  outcome it gets is only tested, and so is the rule that nodes which crash together don't count for
  each other.
- **A suspicion is called false exactly if its peer was up** when it began, and it's counted under
  the right link.
- **A partition loses every heartbeat that's sent across it,** whatever a burst says.
- **Bursts and partitions change only the heartbeats that they cover.** Every other is lost, delayed
  or copied just as it would be without them. A pause can change those, since its node sends fewer
  heartbeats. What a burst does to the heartbeats that it covers is only tested.
- **The times set aside for freezing a node are just those that its pauses cover.** That pauses
  which overlap or touch freeze it as one is only tested.
- **A run reads no clock, file or outside randomness.**

## What's checked as it runs

The program panics, and gives no report, if the simulator misuses one of its parts. It checks that a
node is only asked about its peers, that heartbeats are sent and heard in order of time, that only a
node that's up crashes, that only a paused node wakes, and that incarnations and sequence numbers
fit in 64 bits. That these checks never fail is only tested. So is the absence of other panics,
outside a node's rules.

## What's only tested

The tests draw many small, stormy runs, in which crashes, restarts and incidents often overlap or
fall in the same millisecond.

- **The simulator does everything on time.** Each run is compared with a separate, slow model that
  steps through every millisecond (src/model.tests). They have to agree on every suspicion and
  forgetting, the counts of heartbeats and each incident's rows. That covers what a paused node
  does, and what it loses if it crashes.
- **The report's counts and times are right.** Each crash's outcome and time to notice, and the time
  in which live nodes were suspected, are worked out again from the plan of crashes
  (src/hindsight.tests).
- **Incidents have no side effects on crashes or on a paused node's gaps.** Runs are made with and
  without them. The random crashes stay the same. So do a paused watcher's gaps, if it gets to hear
  all that waited and there's no `--forget-after`.

Other tests cover the network's rates, the random crashes, the report's averages and layout, the
traces, `--show-links` and the command line with its limits. They also check that the replay line
repeats its run, that saved runs print what they used to, and that thousands of incidents, one after
another, don't make a run much slower.

## The code

The source is in src/, and NOTES.md has the rules that a change has to keep.

- A node's rules are in `gaps`, `suspicion`, `peer` and `node`.
- `cluster` runs the nodes on the `network`, and crashes them as `outages` plans.
- `incidents` says what an incident is, and `incident_text` reads and writes one. `schedule` applies
  the bursts and partitions, and `freezes` merges the pauses.
- `scorecard`, `impact` and `trial` measure a run, and the rest is the command.

Most claims are beside their code, and src/proofs/ has those that span several calls, with their
lemmas. A module's tests are beside it too. Those of the whole command are in src/end_to_end/, with
the outputs that they expect in test/saved/, and the scripts in test/ try the built program. To
check a change, run `stet prove --thorough` and then `stet test --thorough --scripts`.
