events at threshold 8.00
   15.000s  burst 1-0:delay=2.5s@15s+1s starts
   16.000s  burst 1-0:delay=2.5s@15s+1s ends
   20.000s  burst 1-0:delay=10s@20s+1s starts
   20.500s  node 1 crashes
   21.000s  burst 1-0:delay=10s@20s+1s ends
   21.000s  node 1 restarts as incarnation 2
   23.500s  node 1 crashes
   27.407s  node 0 suspects 1, with a score of 8.01

2 nodes for 40s, with 2 crashes
heartbeats: 64 sent, 0 lost, 0 delivered twice
ignored: 0 repeated, 1 outdated, 1 from an older incarnation

threshold                                    8.00
crashes noticed (once per watcher)              1
  mean time                                3.907s
  median time                              3.907s
  95th percentile                          3.907s
  longest time                             3.907s
already suspected before the crash              0
back before it was suspected                    1
watcher or run stopped first                    0
healthy nodes suspected                         0
  per link per hour                        0.0000
  mean length                                   -
  share of healthy time                   0.0000%
still suspected after a restart                 0
  mean wait                                     -
  added share of healthy time             0.0000%
suspected in burst 1-0:delay=2.5s@15s+1s        0
  first after                                   -
  patience left                            4.658s
suspected in burst 1-0:delay=10s@20s+1s         0
  first after                                   -
  patience left                            4.487s

links at threshold 8.00
from  to  gaps    mean  deviation  patience  false suspicions
   0   1     2  1.000s     0.894s    9.752s                 0
   1   0    20  1.050s     0.217s    4.386s                 0

replay with: --nodes 2 --duration 40s --seed 1 --interval 1s --margin 200ms --window 100 --warm-up 10 --threshold 8.00 --loss 0.00 --repeat 0.00 --delay 20ms --jitter 0s --repeat-delay 10s --crash 1@20.5s+500ms --crash 1@23.5s --burst 1-0:delay=2.5s@15s+1s --burst 1-0:delay=10s@20s+1s
