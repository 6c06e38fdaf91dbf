# Reviews

## 2027-01-06, after `--forget-after`

I found no wrong answer and no panic, and one case that's far too slow.

### Tried
- 6,000 small drawn runs against a model of my own, written to the rules in README.md and NOTES.md.
  They had 2 to 4 nodes, overlapping incidents, ties with crashes and restarts, and 56,899
  forgettings. The nodes' trace lines, the table and `--show-links` all agreed, apart from which way
  an exact half is rounded in a share's last digit. Each replay line repeated its run. The runs with
  pauses had no random loss or jitter.
- The 15 given cases, and README.md's examples.
- About 60 odd arguments, such as times at and past each limit, and a full or closed output.
- 1,000 nodes, 39,800 `--link` options, a window of 1,000,000, crashes every millisecond, and
  thousands of each kind of incident. I didn't run 10,000 nodes, which wouldn't fit in memory.

### Bugs

**1. A long run with recurring bursts or partitions takes minutes where seconds would do.**

Input: the default 5 nodes for a week, with 5 seconds of trouble each minute. There's no option for
trouble that recurs, so each one is listed:

    tmp/main --duration 7d $(for m in $(seq 0 10079); do echo "--burst 2-all:loss=40@${m}m+5s"; done)

Right answer: the report in 5 to 10 seconds. The run sends the same 11,719,284 heartbeats as a week
with no incidents, which takes 4.9s, and no two bursts overlap. With `--pause 2@${m}m+5s` in place
of each burst, it takes 5.5s. README.md says that each option can be repeated, and names no cost.

What it did: it took 145s, and 123s with `--partition 2@${m}m+5s`. The time grows with about the
square of the run's length: a day of those bursts takes 3.4s, and two days take 11s. Each further
`--threshold` is another run. A handful of incidents costs nothing that I could notice.

### For the owner to decide

These follow the rules as README.md and NOTES.md give them, but could mislead someone who's tuning.
`QUIET` stands for `--nodes 2 --loss 0 --repeat 0 --jitter 0s`.

1. **Copies can put a dead peer's downtime into a gap,** if their originals came while the watcher
   was down. With `QUIET --repeat 100 --duration 1m --crash 0@10s+10s --crash 1@20s`, two copies
   arrive 2.6s and 8.3s after node 1 has died, and the time between them becomes a gap. The crash
   takes 24.9s to notice, against 10.6s with no copies. The receiver can't tell these from late
   heartbeats, but SPEC.md's words on repeats and downtime make no exception for them.
2. **Forgetting doesn't stop patience from climbing over a series of partitions.** Each gap that
   escapes it puts off the next suspicion, and so the next forgetting. With `QUIET --duration 3m
   --no-crashes --forget-after 10s --partition 0@30s+11s --partition 0@45s+25s --partition
   0@75s+45s`, nobody is forgotten, and the patience ends at 70s. The 45s partition alone leaves
   10.6s. This is the trouble that the ticket set out to cure.
3. **A short TIME takes away the patience that a lossy link has earned.** `--nodes 2 --no-crashes
   --threshold 3 --link 1-0:loss=80` has 34 false suspicions. It has 72 with `--forget-after 5s`, and
   152 with `1s`. NOTES.md's rule 4 makes no exception for this.
4. **Forgetting slows the detection of a node that crashes again.** With `QUIET --duration 2m --crash
   1@30s+20s --crash 1@51s`, the second crash takes 1.6s to notice, but 9.6s with `--forget-after
   10s`. README.md shows only the gain.
5. **A crash counts as noticed even if the suspicion was withdrawn.** With `QUIET --duration 1m
   --burst 1-0:delay=10s@20s+1s --crash 1@20.5s+11s`, it's reported as noticed in 1.121s, though node
   0 trusts the dead node again from 30s until it's back.
6. **A watcher's pause puts off a forgetting,** which is NOTES.md's open question. With `QUIET
   --duration 1m --crash 1@20.5s --pause 0@24s+20s --forget-after 5s`, the suspicion starts at
   22.621s and the forgetting comes at 47.621s. It changes when and whether a peer is forgotten, but
   leaves no long gap, since no gap spans a pause.
7. **`--window 1` is accepted, but earns an erratic link no patience to speak of.** With `QUIET
   --duration 5m --no-crashes --link 1-0:jitter=800ms`, that link ended with no more patience than
   the steady one in 49 of 100 seeds. It was 2 with a window of 2, and none with 100.
8. **Comparing thresholds takes more memory than README.md's table suggests.** `--nodes 1000
   --duration 3s` takes 465 MB with one threshold, and 926 MB with four.
