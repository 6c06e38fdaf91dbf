3 nodes for 40s, with 0 crashes
heartbeats: 230 sent, 27 lost, 0 delivered twice
ignored: 0 repeated, 0 outdated, 0 from an older incarnation

threshold                                       8.00
crashes noticed (once per watcher)                 0
  mean time                                        -
  median time                                      -
  95th percentile                                  -
  longest time                                     -
already suspected before the crash                 0
back before it was suspected                       0
watcher or run stopped first                       0
healthy nodes suspected                            4
  per link per hour                          60.0000
  mean length                                 8.639s
  share of healthy time                     14.3983%
still suspected after a restart                    0
  mean wait                                        -
  added share of healthy time                0.0000%
peers forgotten                                    1
suspected in burst 1-0:loss=100.00@12s+18s         1
  first after                                 1.621s
  patience left                              10.600s
suspected in burst 2-0:loss=100.00@21s+9s          1
  first after                                 1.621s
  patience left                              18.356s
suspected in pause 0@25.5s+6s                      2
  first after                                 2.121s
  patience left                              11.267s

links at threshold 8.00
from  to  gaps    mean  deviation  patience  false suspicions
   0   1    34  1.161s     0.929s   10.193s                 1
   0   2    34  1.161s     0.929s   10.193s                 1
   1   0     9  1.000s     0.316s    5.128s                 1
   1   2    39  1.000s     0.000s    2.600s                 0
   2   0    30  1.300s     1.615s   15.820s                 1
   2   1    39  1.000s     0.000s    2.600s                 0

replay with: --nodes 3 --duration 40s --seed 1 --interval 1s --margin 200ms --window 100 --warm-up 10 --forget-after 5s --threshold 8.00 --loss 0.00 --repeat 0.00 --delay 20ms --jitter 0s --repeat-delay 10s --no-crashes --burst 1-0:loss=100.00@12s+18s --burst 2-0:loss=100.00@21s+9s --pause 0@25.5s+6s
