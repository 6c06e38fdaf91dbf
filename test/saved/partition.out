4 nodes for 2m0s, with 1 crash
heartbeats: 1293 sent, 160 lost, 0 delivered twice
ignored: 0 repeated, 0 outdated, 0 from an older incarnation

threshold                               2.00      8.00
crashes noticed (once per watcher)         3         3
  mean time                           4.921s   17.321s
  median time                         6.921s   24.921s
  95th percentile                     6.921s   24.921s
  longest time                        6.921s   24.921s
already suspected before the crash         0         0
back before it was suspected               0         0
watcher or run stopped first               0         0
healthy nodes suspected                    8         8
  per link per hour                  25.1969   25.1969
  mean length                        19.599s   18.399s
  share of healthy time             13.7176%  12.8777%
still suspected after a restart            0         0
  mean wait                                -         -
  added share of healthy time        0.0000%   0.0000%
suspected in partition 0,1@30s+20s         8         8
  first after                         0.421s    1.621s
  patience left                       9.246s   31.986s

replay with: --nodes 4 --duration 2m0s --seed 1 --interval 1s --margin 200ms --window 100 --warm-up 10 --threshold 2.00 --threshold 8.00 --loss 0.00 --repeat 0.00 --delay 20ms --jitter 0s --repeat-delay 0s --crash 3@1m10.5s --partition 0,1@30s+20s
