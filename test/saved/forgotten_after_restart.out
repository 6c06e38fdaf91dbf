events at threshold 8.00
   20.500s  node 1 crashes
   22.621s  node 0 suspects 1, with a score of 8.01
   30.000s  node 0 crashes
   32.000s  node 0 restarts as incarnation 2
   42.601s  node 0 suspects 1, with a score of 8.01
   52.601s  node 0 forgets 1

2 nodes for 1m0s, with 2 crashes
heartbeats: 79 sent, 0 lost, 0 delivered twice
ignored: 0 repeated, 0 outdated, 0 from an older incarnation

threshold                              8.00
crashes noticed (once per watcher)        1
  mean time                          2.121s
  median time                        2.121s
  95th percentile                    2.121s
  longest time                       2.121s
already suspected before the crash        0
back before it was suspected              0
watcher or run stopped first              0
healthy nodes suspected                   0
  per link per hour                  0.0000
  mean length                             -
  share of healthy time             0.0000%
still suspected after a restart           0
  mean wait                               -
  added share of healthy time       0.0000%
peers forgotten                           1

links at threshold 8.00
from  to  gaps    mean  deviation  patience  false suspicions
   0   1    20  1.000s     0.000s    2.600s                 0
   1   0     0  1.000s     1.000s   10.600s                 0

replay with: --nodes 2 --duration 1m0s --seed 1 --interval 1s --margin 200ms --window 100 --warm-up 10 --forget-after 10s --threshold 8.00 --loss 0.00 --repeat 0.00 --delay 20ms --jitter 0s --repeat-delay 0s --crash 1@20.5s --crash 0@30s+2s
