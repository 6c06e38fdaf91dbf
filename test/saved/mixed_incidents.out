events at threshold 8.00
   15.000s  burst all-all:delay=4.5s,repeat=100.00@15s+3s starts
   15.000s  burst 1-0:delay=700ms@15s+20s starts
   16.621s  node 1 suspects 0, with a score of 8.01
   18.000s  burst all-all:delay=4.5s,repeat=100.00@15s+3s ends
   18.020s  node 1 stops suspecting 0
   30.000s  partition 1@30s+1m0s starts
   33.267s  node 0 suspects 1, with a score of 8.01
   35.000s  burst 1-0:delay=700ms@15s+20s ends
   36.344s  node 1 suspects 0, with a score of 8.01

2 nodes for 40s, with 0 crashes
heartbeats: 80 sent, 20 lost, 6 delivered twice
ignored: 3 repeated, 6 outdated, 0 from an older incarnation

threshold                                                       8.00
crashes noticed (once per watcher)                                 0
  mean time                                                        -
  median time                                                      -
  95th percentile                                                  -
  longest time                                                     -
already suspected before the crash                                 0
back before it was suspected                                       0
watcher or run stopped first                                       0
healthy nodes suspected                                            3
  per link per hour                                         135.0000
  mean length                                                 3.929s
  share of healthy time                                     14.7350%
still suspected after a restart                                    0
  mean wait                                                        -
  added share of healthy time                                0.0000%
suspected in burst all-all:delay=4.5s,repeat=100.00@15s+3s         1
  first after                                                 1.621s
  patience left                                               8.784s
suspected in burst 1-0:delay=700ms@15s+20s                         1
  first after                                                18.267s
  patience left                                                    -
suspected in partition 1@30s+1m0s                                  2
  first after                                                 3.267s
  patience left                                                    -

links at threshold 8.00
from  to  gaps    mean  deviation  patience  false suspicions
   0   1    26  1.115s     0.576s    7.323s                 2
   1   0    29  1.022s     0.118s    3.566s                 1

replay with: --nodes 2 --duration 40s --seed 1 --interval 1s --margin 200ms --window 100 --warm-up 10 --threshold 8.00 --loss 0.00 --repeat 0.00 --delay 20ms --jitter 0s --repeat-delay 0s --link 1-0:delay=50ms --no-crashes --burst all-all:delay=4.5s,repeat=100.00@15s+3s --burst 1-0:delay=700ms@15s+20s --partition 1@30s+1m0s
