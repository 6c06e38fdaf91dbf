3 nodes for 30s, with 0 crashes
heartbeats: 180 sent, 3 lost, 0 delivered twice
ignored: 0 repeated, 0 outdated, 0 from an older incarnation

threshold                                       8.00
crashes noticed (once per watcher)                 0
  mean time                                        -
  median time                                      -
  95th percentile                                  -
  longest time                                     -
already suspected before the crash                 0
back before it was suspected                       0
watcher or run stopped first                       0
healthy nodes suspected                            1
  per link per hour                          20.0000
  mean length                                 0.399s
  share of healthy time                      0.2217%
still suspected after a restart                    0
  mean wait                                        -
  added share of healthy time                0.0000%
suspected in burst 2-all:loss=100.00@12s+2s        1
  first after                                 1.621s
  patience left                               7.182s
suspected in burst 2-0:loss=0.00@13s+1s            0
  first after                                      -
  patience left                               4.804s

links at threshold 8.00
from  to  gaps    mean  deviation  patience  false suspicions
   0   1    29  1.000s     0.000s    2.600s                 0
   0   2    29  1.000s     0.000s    2.600s                 0
   1   0    29  1.000s     0.000s    2.600s                 0
   1   2    29  1.000s     0.000s    2.600s                 0
   2   0    28  1.035s     0.185s    4.115s                 0
   2   1    27  1.074s     0.377s    5.690s                 1

replay with: --nodes 3 --duration 30s --seed 1 --interval 1s --margin 200ms --window 100 --warm-up 10 --threshold 8.00 --loss 0.00 --repeat 0.00 --delay 20ms --jitter 0s --repeat-delay 0s --no-crashes --burst 2-all:loss=100.00@12s+2s --burst 2-0:loss=0.00@13s+1s
