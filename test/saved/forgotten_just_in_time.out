events at threshold 7.99
   21.000s  burst 1-0:loss=100.00@21s+9s starts
   22.619s  node 0 suspects 1, with a score of 8.00
   30.000s  burst 1-0:loss=100.00@21s+9s ends
   30.018s  node 0 forgets 1
   30.020s  node 0 stops suspecting 1

events at threshold 8.00
   21.000s  burst 1-0:loss=100.00@21s+9s starts
   22.621s  node 0 suspects 1, with a score of 8.01
   30.000s  burst 1-0:loss=100.00@21s+9s ends
   30.020s  node 0 stops suspecting 1

2 nodes for 35s, with 0 crashes
heartbeats: 70 sent, 9 lost, 0 delivered twice
ignored: 0 repeated, 0 outdated, 0 from an older incarnation

threshold                                      7.99      8.00
crashes noticed (once per watcher)                0         0
  mean time                                       -         -
  median time                                     -         -
  95th percentile                                 -         -
  longest time                                    -         -
already suspected before the crash                0         0
back before it was suspected                      0         0
watcher or run stopped first                      0         0
healthy nodes suspected                           1         1
  per link per hour                         51.4286   51.4286
  mean length                                7.401s    7.399s
  share of healthy time                    10.5729%  10.5700%
still suspected after a restart                   0         0
  mean wait                                       -         -
  added share of healthy time               0.0000%   0.0000%
peers forgotten                                   1         0
suspected in burst 1-0:loss=100.00@21s+9s         1         1
  first after                                1.619s    1.621s
  patience left                             10.588s   18.356s

links at threshold 7.99
from  to  gaps    mean  deviation  patience  false suspicions
   0   1    34  1.000s     0.000s    2.598s                 0
   1   0     4  1.000s     0.774s    8.782s                 1

links at threshold 8.00
from  to  gaps    mean  deviation  patience  false suspicions
   0   1    34  1.000s     0.000s    2.600s                 0
   1   0    25  1.360s     1.763s   17.064s                 1

replay with: --nodes 2 --duration 35s --seed 1 --interval 1s --margin 200ms --window 100 --warm-up 10 --forget-after 7.399s --threshold 7.99 --threshold 8.00 --loss 0.00 --repeat 0.00 --delay 20ms --jitter 0s --repeat-delay 0s --no-crashes --burst 1-0:loss=100.00@21s+9s
