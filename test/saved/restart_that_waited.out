events at threshold 8.00
   12.500s  pause 0@12.5s+20s starts
   14.621s  node 1 suspects 0, with a score of 8.01
   15.500s  node 1 crashes
   25.700s  node 1 restarts as incarnation 2
   32.500s  pause 0@12.5s+20s ends

2 nodes for 40s, with 1 crash
heartbeats: 52 sent, 0 lost, 52 delivered twice
ignored: 52 repeated, 0 outdated, 0 from an older incarnation

threshold                              8.00
crashes noticed (once per watcher)        0
  mean time                               -
  median time                             -
  95th percentile                         -
  longest time                            -
already suspected before the crash        0
back before it was suspected              1
watcher or run stopped first              0
healthy nodes suspected                   1
  per link per hour                 60.4027
  mean length                        0.879s
  share of healthy time             1.4748%
still suspected after a restart           0
  mean wait                               -
  added share of healthy time       0.0000%
suspected in pause 0@12.5s+20s            1
  first after                        2.121s
  patience left                     10.600s

links at threshold 8.00
from  to  gaps    mean  deviation  patience  false suspicions
   0   1     7  1.000s     0.547s    6.976s                 1
   1   0    29  1.000s     0.000s    2.600s                 0

replay with: --nodes 2 --duration 40s --seed 1 --interval 1s --margin 200ms --window 100 --warm-up 10 --threshold 8.00 --loss 0.00 --repeat 100.00 --delay 20ms --jitter 0s --repeat-delay 0s --crash 1@15.5s+10.2s --pause 0@12.5s+20s
