2 nodes for 3m0s, with 0 crashes
heartbeats: 360 sent, 162 lost, 0 delivered twice
ignored: 0 repeated, 0 outdated, 0 from an older incarnation

threshold                               8.00
crashes noticed (once per watcher)         0
  mean time                                -
  median time                              -
  95th percentile                          -
  longest time                             -
already suspected before the crash         0
back before it was suspected               0
watcher or run stopped first               0
healthy nodes suspected                    6
  per link per hour                  60.0000
  mean length                         8.404s
  share of healthy time             14.0072%
still suspected after a restart            0
  mean wait                                -
  added share of healthy time        0.0000%
peers forgotten                            0
suspected in partition 0@30s+11s           2
  first after                         1.621s
  patience left                      18.758s
suspected in partition 0@45s+25s           2
  first after                        17.034s
  patience left                      40.154s
suspected in partition 0@1m15s+45s         2
  first after                        37.192s
  patience left                      70.028s

replay with: --nodes 2 --duration 3m0s --seed 1 --interval 1s --margin 200ms --window 100 --warm-up 10 --forget-after 10s --threshold 8.00 --loss 0.00 --repeat 0.00 --delay 20ms --jitter 0s --repeat-delay 10s --no-crashes --partition 0@30s+11s --partition 0@45s+25s --partition 0@1m15s+45s
