events at threshold 8.00
   20.000s  burst 1-0:delay=10s@20s+1s starts
   20.500s  node 1 crashes
   21.000s  burst 1-0:delay=10s@20s+1s ends
   21.621s  node 0 suspects 1, with a score of 8.01
   30.000s  node 0 stops suspecting 1
   31.500s  node 1 restarts as incarnation 2

2 nodes for 1m0s, with 1 crash
heartbeats: 110 sent, 0 lost, 0 delivered twice
ignored: 0 repeated, 0 outdated, 0 from an older incarnation

threshold                                   8.00
crashes noticed (once per watcher)             1
  mean time                               1.121s
  median time                             1.121s
  95th percentile                         1.121s
  longest time                            1.121s
already suspected before the crash             0
back before it was suspected                   0
watcher or run stopped first                   0
healthy nodes suspected                        0
  per link per hour                       0.0000
  mean length                                  -
  share of healthy time                  0.0000%
still suspected after a restart                0
  mean wait                                    -
  added share of healthy time            0.0000%
suspected in burst 1-0:delay=10s@20s+1s        0
  first after                                  -
  patience left                          20.499s

links at threshold 8.00
from  to  gaps    mean  deviation  patience  false suspicions
   0   1    27  1.000s     0.000s    2.600s                 0
   1   0    48  1.207s     1.425s   14.207s                 0

replay with: --nodes 2 --duration 1m0s --seed 1 --interval 1s --margin 200ms --window 100 --warm-up 10 --threshold 8.00 --loss 0.00 --repeat 0.00 --delay 20ms --jitter 0s --repeat-delay 10s --crash 1@20.5s+11s --burst 1-0:delay=10s@20s+1s
