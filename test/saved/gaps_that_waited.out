2 nodes for 30s, with 1 crash
heartbeats: 43 sent, 0 lost, 0 delivered twice
ignored: 0 repeated, 0 outdated, 0 from an older incarnation

threshold                              8.00
crashes noticed (once per watcher)        1
  mean time                          2.151s
  median time                        2.151s
  95th percentile                    2.151s
  longest time                       2.151s
already suspected before the crash        0
back before it was suspected              0
watcher or run stopped first              0
healthy nodes suspected                   0
  per link per hour                  0.0000
  mean length                             -
  share of healthy time             0.0000%
still suspected after a restart           0
  mean wait                               -
  added share of healthy time       0.0000%
suspected in pause 0@0s+50ms              0
  first after                             -
  patience left                     10.600s
suspected in pause 0@2s+50ms              0
  first after                             -
  patience left                      9.752s
suspected in pause 0@4s+50ms              0
  first after                             -
  patience left                      8.792s
suspected in pause 0@6s+50ms              0
  first after                             -
  patience left                      7.656s
suspected in pause 0@8s+50ms              0
  first after                             -
  patience left                      6.176s
suspected in pause 0@10s+50ms             0
  first after                             -
  patience left                      2.600s
suspected in pause 0@12s+50ms             0
  first after                             -
  patience left                      2.600s

links at threshold 8.00
from  to  gaps    mean  deviation  patience  false suspicions
   0   1    12  1.000s     0.000s    2.600s                 0
   1   0    12  1.000s     0.000s    2.600s                 0

replay with: --nodes 2 --duration 30s --seed 1 --interval 1s --margin 200ms --window 100 --warm-up 10 --threshold 8.00 --loss 0.00 --repeat 0.00 --delay 20ms --jitter 0s --repeat-delay 10s --crash 1@12.5s --pause 0@0s+50ms --pause 0@2s+50ms --pause 0@4s+50ms --pause 0@6s+50ms --pause 0@8s+50ms --pause 0@10s+50ms --pause 0@12s+50ms
