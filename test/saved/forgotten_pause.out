events at threshold 8.00
   20.500s  pause 1@20.5s+6s starts
   22.621s  node 0 suspects 1, with a score of 8.01
   26.500s  pause 1@20.5s+6s ends
   26.520s  node 0 stops suspecting 1
   30.000s  pause 1@30s+40s starts
   41.142s  node 0 suspects 1, with a score of 8.01
   61.142s  node 0 forgets 1
   70.000s  pause 1@30s+40s ends
   70.020s  node 0 stops suspecting 1

2 nodes for 1m30s, with 0 crashes
heartbeats: 135 sent, 0 lost, 0 delivered twice
ignored: 0 repeated, 0 outdated, 0 from an older incarnation

threshold                               8.00
crashes noticed (once per watcher)         0
  mean time                                -
  median time                              -
  95th percentile                          -
  longest time                             -
already suspected before the crash         0
back before it was suspected               0
watcher or run stopped first               0
healthy nodes suspected                    2
  per link per hour                  40.0000
  mean length                        16.389s
  share of healthy time             18.2094%
still suspected after a restart            0
  mean wait                                -
  added share of healthy time        0.0000%
peers forgotten                            1
suspected in pause 1@20.5s+6s              1
  first after                         2.121s
  patience left                      12.229s
suspected in pause 1@30s+40s               1
  first after                        11.142s
  patience left                      10.600s

links at threshold 8.00
from  to  gaps    mean  deviation  patience  false suspicions
   0   1    89  1.000s     0.000s    2.600s                 0
   1   0    19  1.000s     0.000s    2.600s                 2

replay with: --nodes 2 --duration 1m30s --seed 1 --interval 1s --margin 200ms --window 100 --warm-up 10 --forget-after 20s --threshold 8.00 --loss 0.00 --repeat 0.00 --delay 20ms --jitter 0s --repeat-delay 0s --no-crashes --pause 1@20.5s+6s --pause 1@30s+40s
