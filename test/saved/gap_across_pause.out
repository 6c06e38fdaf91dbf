events at threshold 3.00
   12.000s  burst 1-0:loss=100.00@12s+3s starts
   12.621s  node 0 suspects 1, with a score of 3.01
   13.500s  pause 0@13.5s+10ms starts
   13.510s  pause 0@13.5s+10ms ends
   15.000s  burst 1-0:loss=100.00@12s+3s ends
   15.020s  node 0 stops suspecting 1
   20.500s  node 1 crashes
   23.912s  node 0 suspects 1, with a score of 3.01

2 nodes for 30s, with 1 crash
heartbeats: 51 sent, 3 lost, 0 delivered twice
ignored: 0 repeated, 0 outdated, 0 from an older incarnation

threshold                                     3.00
crashes noticed (once per watcher)               1
  mean time                                 3.412s
  median time                               3.412s
  95th percentile                           3.412s
  longest time                              3.412s
already suspected before the crash               0
back before it was suspected                     0
watcher or run stopped first                     0
healthy nodes suspected                          1
  per link per hour                        87.8049
  mean length                               2.399s
  share of healthy time                    5.8512%
still suspected after a restart                  0
  mean wait                                      -
  added share of healthy time              0.0000%
suspected in burst 1-0:loss=100.00@12s+3s        1
  first after                               0.621s
  patience left                             4.337s
suspected in pause 0@13.5s+10ms                  0
  first after                                    -
  patience left                             1.600s

links at threshold 3.00
from  to  gaps    mean  deviation  patience  false suspicions
   0   1    20  1.000s     0.000s    1.600s                 0
   1   0    17  1.176s     0.705s    3.891s                 1

replay with: --nodes 2 --duration 30s --seed 1 --interval 1s --margin 200ms --window 100 --warm-up 10 --threshold 3.00 --loss 0.00 --repeat 0.00 --delay 20ms --jitter 0s --repeat-delay 10s --crash 1@20.5s --burst 1-0:loss=100.00@12s+3s --pause 0@13.5s+10ms
