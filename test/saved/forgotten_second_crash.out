events at threshold 8.00
   30.000s  node 1 crashes
   30.421s  node 0 suspects 1, with a score of 8.02
   40.421s  node 0 forgets 1
   50.000s  node 1 restarts as incarnation 2
   50.020s  node 0 stops suspecting 1
   51.000s  node 1 crashes
   59.421s  node 0 suspects 1, with a score of 8.01
   69.421s  node 0 forgets 1

2 nodes for 2m0s, with 2 crashes
heartbeats: 151 sent, 0 lost, 0 delivered twice
ignored: 0 repeated, 0 outdated, 0 from an older incarnation

threshold                              8.00
crashes noticed (once per watcher)        2
  mean time                          4.421s
  median time                        0.421s
  95th percentile                    8.421s
  longest time                       8.421s
already suspected before the crash        0
back before it was suspected              0
watcher or run stopped first              0
healthy nodes suspected                   0
  per link per hour                  0.0000
  mean length                             -
  share of healthy time             0.0000%
still suspected after a restart           1
  mean wait                          0.020s
  added share of healthy time       0.0323%
peers forgotten                           2

replay with: --nodes 2 --duration 2m0s --seed 1 --interval 1s --margin 50ms --window 100 --warm-up 4 --forget-after 10s --threshold 8.00 --loss 0.00 --repeat 0.00 --delay 20ms --jitter 0s --repeat-delay 10s --crash 1@30s+20s --crash 1@51s
