events at threshold 8.00
   20.500s  pause 1@20.5s+4s starts
   22.621s  node 0 suspects 1, with a score of 8.01
   24.500s  pause 1@20.5s+4s ends
   24.520s  node 0 stops suspecting 1

events at threshold 20.00
   20.500s  pause 1@20.5s+4s starts
   24.500s  pause 1@20.5s+4s ends

2 nodes for 40s, with 0 crashes
heartbeats: 77 sent, 0 lost, 0 delivered twice
ignored: 0 repeated, 0 outdated, 0 from an older incarnation

threshold                              8.00    20.00
crashes noticed (once per watcher)        0        0
  mean time                               -        -
  median time                             -        -
  95th percentile                         -        -
  longest time                            -        -
already suspected before the crash        0        0
back before it was suspected              0        0
watcher or run stopped first              0        0
healthy nodes suspected                   1        0
  per link per hour                 45.0000   0.0000
  mean length                        1.899s        -
  share of healthy time             2.3737%  0.0000%
still suspected after a restart           0        0
  mean wait                               -        -
  added share of healthy time       0.0000%  0.0000%
suspected in pause 1@20.5s+4s             1        0
  first after                        2.121s        -
  patience left                      8.726s  20.066s

links at threshold 8.00
from  to  gaps    mean  deviation  patience  false suspicions
   0   1    39  1.000s     0.000s    2.600s                 0
   1   0    36  1.097s     0.575s    7.297s                 1

links at threshold 20.00
from  to  gaps    mean  deviation  patience  false suspicions
   0   1    39  1.000s     0.000s    5.000s                 0
   1   0    36  1.097s     0.575s   16.597s                 0

replay with: --nodes 2 --duration 40s --seed 1 --interval 1s --margin 200ms --window 100 --warm-up 10 --threshold 8.00 --threshold 20.00 --loss 0.00 --repeat 0.00 --delay 20ms --jitter 0s --repeat-delay 0s --no-crashes --pause 1@20.5s+4s
