events at threshold 8.00
   15.500s  pause 1@15.5s+10s starts
   17.621s  node 0 suspects 1, with a score of 8.01
   20.000s  node 1 crashes
   22.000s  node 1 restarts as incarnation 2
   25.500s  pause 1@15.5s+10s ends
   25.520s  node 0 stops suspecting 1

2 nodes for 40s, with 1 crash
heartbeats: 71 sent, 0 lost, 0 delivered twice
ignored: 0 repeated, 0 outdated, 0 from an older incarnation

threshold                              8.00
crashes noticed (once per watcher)        0
  mean time                               -
  median time                             -
  95th percentile                         -
  longest time                            -
already suspected before the crash        1
back before it was suspected              0
watcher or run stopped first              0
healthy nodes suspected                   1
  per link per hour                 47.3684
  mean length                        2.379s
  share of healthy time             3.1303%
still suspected after a restart           1
  mean wait                          3.520s
  added share of healthy time       4.6316%
suspected in pause 1@15.5s+10s            1
  first after                        2.121s
  patience left                      2.600s

links at threshold 8.00
from  to  gaps    mean  deviation  patience  false suspicions
   0   1    17  1.000s     0.000s    2.600s                 0
   1   0    29  1.000s     0.000s    2.600s                 1

replay with: --nodes 2 --duration 40s --seed 1 --interval 1s --margin 200ms --window 100 --warm-up 10 --threshold 8.00 --loss 0.00 --repeat 0.00 --delay 20ms --jitter 0s --repeat-delay 0s --crash 1@20s+2s --pause 1@15.5s+10s
