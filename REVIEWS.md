# Reviews

## 2027-01-06, after `--forget-after`

I found no wrong answer and no panic, and one case that's far too slow.

### Tried
- 6,000 small drawn runs against a model of my own, written to the rules in README.md and NOTES.md.
  They had 2 to 4 nodes, overlapping incidents, ties with crashes and restarts, and 56,899
  forgettings. The nodes' trace lines, the table and `--show-links` all agreed, apart from which way
  an exact half is rounded in a share's last digit. Each replay line repeated its run. The runs with
  pauses had no random loss or jitter.
- The 15 given cases, and README.md's examples.
- About 60 odd arguments, such as times at and past each limit, and a full or closed output.
- 1,000 nodes, 39,800 `--link` options, a window of 1,000,000, crashes every millisecond, and
  thousands of each kind of incident. I didn't run 10,000 nodes, which wouldn't fit in memory.

### Bugs

**1. A long run with recurring bursts or partitions takes minutes where seconds would do.**

Input: the default 5 nodes for a week, with 5 seconds of trouble each minute. There's no option for
trouble that recurs, so each one is listed:

    tmp/main --duration 7d $(for m in $(seq 0 10079); do echo "--burst 2-all:loss=40@${m}m+5s"; done)

Right answer: the report in 5 to 10 seconds. The run sends the same 11,719,284 heartbeats as a week
with no incidents, which takes 4.9s, and no two bursts overlap. With `--pause 2@${m}m+5s` in place
of each burst, it takes 5.5s. README.md says that each option can be repeated, and names no cost.

What it did: it took 145s, and 123s with `--partition 2@${m}m+5s`. The time grows with about the
square of the run's length: a day of those bursts takes 3.4s, and two days take 11s. Each further
`--threshold` is another run. A handful of incidents costs nothing that I could notice.

### For the owner to decide

These follow the rules as README.md and NOTES.md give them, but could mislead someone who's tuning.
`QUIET` stands for `--nodes 2 --loss 0 --repeat 0 --jitter 0s`.

1. **Copies can put a dead peer's downtime into a gap,** if their originals came while the watcher
   was down. With `QUIET --repeat 100 --duration 1m --crash 0@10s+10s --crash 1@20s`, two copies
   arrive 2.6s and 8.3s after node 1 has died, and the time between them becomes a gap. The crash
   takes 24.9s to notice, against 10.6s with no copies. The receiver can't tell these from late
   heartbeats, but SPEC.md's words on repeats and downtime make no exception for them.
2. **Forgetting doesn't stop patience from climbing over a series of partitions.** Each gap that
   escapes it puts off the next suspicion, and so the next forgetting. With `QUIET --duration 3m
   --no-crashes --forget-after 10s --partition 0@30s+11s --partition 0@45s+25s --partition
   0@75s+45s`, nobody is forgotten, and the patience ends at 70s. The 45s partition alone leaves
   10.6s. This is the trouble that the ticket set out to cure.
3. **A short TIME takes away the patience that a lossy link has earned.** `--nodes 2 --no-crashes
   --threshold 3 --link 1-0:loss=80` has 34 false suspicions. It has 72 with `--forget-after 5s`, and
   152 with `1s`. NOTES.md's rule 4 makes no exception for this.
4. **Forgetting slows the detection of a node that crashes again.** With `QUIET --duration 2m --crash
   1@30s+20s --crash 1@51s`, the second crash takes 1.6s to notice, but 9.6s with `--forget-after
   10s`. README.md shows only the gain.
5. **A crash counts as noticed even if the suspicion was withdrawn.** With `QUIET --duration 1m
   --burst 1-0:delay=10s@20s+1s --crash 1@20.5s+11s`, it's reported as noticed in 1.121s, though node
   0 trusts the dead node again from 30s until it's back.
6. **A watcher's pause puts off a forgetting,** which is NOTES.md's open question. With `QUIET
   --duration 1m --crash 1@20.5s --pause 0@24s+20s --forget-after 5s`, the suspicion starts at
   22.621s and the forgetting comes at 47.621s. It changes when and whether a peer is forgotten, but
   leaves no long gap, since no gap spans a pause.
7. **`--window 1` is accepted, but earns an erratic link no patience to speak of.** With `QUIET
   --duration 5m --no-crashes --link 1-0:jitter=800ms`, that link ended with no more patience than
   the steady one in 49 of 100 seeds. It was 2 with a window of 2, and none with 100.
8. **Comparing thresholds takes more memory than README.md's table suggests.** `--nodes 1000
   --duration 3s` takes 465 MB with one threshold, and 926 MB with four.

## 2027-01-06, a second look

I found no new bug. The code hasn't changed since the review above, so its bug is still open.

### Tried
- Pauses together with random loss, jitter, copies and crashes, which the review above left out.
  5,000 drawn runs of 2 to 5 nodes, with 78,388 crashes and 85,683 forgettings, agreed with a new
  model in the nodes' trace lines, the table and `--show-links`. The model took the crashes and each
  link's draws from the program's runs with no incidents. Each replay line repeated its run, and a
  second threshold left the first one's column alone.
- The draws themselves. Loss and repeat rates from 0.01% to 99.99%, and the mean uptime and downtime,
  match their settings. I saw no tie between the losses of different links or seeds.
- NOTES.md's rule 10, against the builds from just before each of the last two tickets. 1,000 drawn
  runs printed the same with each. So did the release build, in another time zone and locale. Their
  traces kept NOTES.md's order within each millisecond.
- About 80 odd spellings of arguments, and 20,000 times from 1 ms to ten years through the replay
  line.
- 1,000 nodes split in half or all paused, a six-day pause, 43,200 pauses, 40,000 scripted crashes
  and 1,000 thresholds. None took over 20s.

### For the owner to decide

These follow the rules as NOTES.md gives them. `QUIET` is as above.

1. **A watcher's short, frequent pauses take away an erratic link's patience.** No gap that spans a
   pause is recorded, and a long gap is the likeliest to span one. So the watcher learns that the
   link is steady.

       tmp/main --nodes 2 --no-crashes --duration 20m --threshold 3 --loss 0 --link 1-0:loss=40 \
         --show-links $(for s in $(seq 1 2 1199); do echo "--pause 0@$s.5s+10ms"; done)

   The lossy link ends with 1.715s of patience against the steady link's 1.717s, and has 269 false
   suspicions. With no pauses it has 5.594s and 13, and with one every 5s it has 4.175s and 43. The
   ticket for pauses asked for those gaps to be dropped, but SPEC.md says that an erratic link earns
   more patience, and NOTES.md's rule 4 makes no exception. Recording the gap, less the pause, would
   also keep rule 8.
2. **A watcher that pauses once each interval never finishes its warm-up,** for the same reason.
   `QUIET --duration 20m --interval 10s --crash 1@505s` notices the crash in 21s. With a 10ms pause
   of node 0 at 3s, 13s, 23s and so on, it records no gap at all, and takes 101s.
3. **A crash at a round time is noticed a whole interval sooner than one just after it.** Every node
   starts sending at time 0, and a crash comes before that millisecond's heartbeat, so it's the best
   case. `QUIET --duration 2m --threshold 2 --crash 1@70s` reports 0.421s, and `1@70.001s` reports
   1.420s. README.md's example that takes "3.7s to notice at worst" takes 4.7s with `3@70.001s`.
4. **The time to notice a crash includes the watcher's own pause,** and the report doesn't say so.
   `QUIET --duration 2m --crash 1@30.5s` reports 2.121s, and 61.601s with `--pause 0@29.5s+60s`.
5. **Two runs that differ in `--interval` don't face the same losses,** since a link's draws go by
   heartbeat and not by time. With `--nodes 2 --no-crashes --duration 20s --loss 20 --trace
   messages`, node 0's first losses are at 2s and 6s, but at 1s and 3s with `--interval 500ms`.
   README.md says that the detector's settings never change what the network does, and doesn't say
   that the interval isn't one of them.
6. **A large partition makes the table too wide to read,** since its row's label lists every node.
   With `--nodes 200 --duration 10s --partition $(seq -s , 0 99)@1s+2s`, the rows are 327 columns
   wide.
