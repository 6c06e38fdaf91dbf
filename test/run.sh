#!/bin/sh
# Tests the built program, $PROGRAM. It runs in an empty folder.
set -eu

"$PROGRAM" --seed 7 > first
"$PROGRAM" $(sed -n 's/^replay with: //p' first) > second
cmp first second
grep -q '^crashes noticed' first

code=0
"$PROGRAM" --nodes 1 2> err || code=$?
[ "$code" = 2 ]
grep -qF -- '--nodes must be 2 to 10000' err

# A report that can't be written is an error.
code=0
"$PROGRAM" > /dev/full 2> err || code=$?
[ "$code" = 1 ]
grep -qF 'the output is incomplete' err

# A large cluster, with about two million heartbeats.
"$PROGRAM" --nodes 200 --duration 50s --crash 7@20s --link 3-all:loss=30 > large
grep -q '^crashes noticed (once per watcher)  *199$' large

# The same, with every link in trouble. Node 3 is paused, and suspected by all before the partition
# starts. That leaves 99 nodes and 100 to suspect each other across it.
"$PROGRAM" --nodes 200 --duration 50s --no-crashes --loss 0 --burst all-all:repeat=50@5s+5s \
  --partition "$(seq -s , 0 99)@15s+10s" --pause 3@12s+30s > troubled
grep -q '^suspected in partition 0,1,2 and 97 more@15s+10s  *19800$' troubled
grep -q '^suspected in pause 3@12s+30s  *199$' troubled

# Both sides of a long partition forget each other, except that nobody forgets node 3. Its pause is
# too short, and leaves a gap that earns it enough patience to ride out the partition.
"$PROGRAM" --nodes 200 --duration 40s --no-crashes --loss 0 --forget-after 10s \
  --partition "$(seq -s , 0 99)@15s+20s" --pause 3@1s+11s > forgetful
grep -q '^suspected in pause 3@1s+11s  *199$' forgetful
grep -q '^peers forgotten  *19900$' forgetful

# The longest times and the largest windows don't overflow.
"$PROGRAM" --duration 10y --interval 30d --uptime 1y --downtime 1y --jitter 10y --margin 10y \
  --repeat-delay 10y --threshold 0 --threshold 10000 --show-links > long
"$PROGRAM" --duration 10y --interval 10y --uptime 10y --downtime 10y --delay 10y \
  --window 1000000 --warm-up 1000000 --threshold 10000 --show-links > longest
"$PROGRAM" --duration 10y --interval 30d --uptime 1y --downtime 1y --margin 10y --threshold 10000 \
  --burst all-all:delay=10y,jitter=10y,repeat-delay=10y,repeat=100@9y+10y --partition 2@1y+1y \
  --pause 0@0s+10y --pause 1@1y+5y --pause 1@5y+10y --pause 3@1y+8y > long_incidents
grep -q '^replay with' long_incidents
grep -q '^replay with' long
grep -q '^replay with' longest

# Nodes 0 and 1 each forget the other once, but ten years after a suspicion is too late.
for time in 1ms 10y; do
  "$PROGRAM" --nodes 2 --duration 10y --interval 30d --loss 100 --no-crashes --pause 0@1y+8y \
    --forget-after "$time" > "long_$time"
done
grep -q '^peers forgotten  *2$' long_1ms
grep -q '^peers forgotten  *0$' long_10y

# The most random crashes that are allowed.
"$PROGRAM" --nodes 2 --duration 10000s --interval 1d --uptime 1ms --downtime 1ms > flapping
grep -q 'with 10,000,000 crashes$' flapping
