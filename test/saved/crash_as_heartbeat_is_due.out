events at threshold 2.00
   70.000s  node 1 crashes
   70.001s  node 2 crashes
   70.421s  node 0 suspects 1, with a score of 2.01
   71.421s  node 0 suspects 2, with a score of 2.01

3 nodes for 1m20s, with 2 crashes
heartbeats: 442 sent, 0 lost, 0 delivered twice
ignored: 0 repeated, 0 outdated, 0 from an older incarnation

threshold                              2.00
crashes noticed (once per watcher)        2
  mean time                          0.921s
  median time                        0.421s
  95th percentile                    1.420s
  longest time                       1.420s
already suspected before the crash        0
back before it was suspected              0
watcher or run stopped first              1
healthy nodes suspected                   0
  per link per hour                  0.0000
  mean length                             -
  share of healthy time             0.0000%
still suspected after a restart           0
  mean wait                               -
  added share of healthy time       0.0000%

replay with: --nodes 3 --duration 1m20s --seed 1 --interval 1s --margin 200ms --window 100 --warm-up 10 --threshold 2.00 --loss 0.00 --repeat 0.00 --delay 20ms --jitter 0s --repeat-delay 10s --crash 1@1m10s --crash 2@1m10.001s
