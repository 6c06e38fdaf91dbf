5 nodes for 1h0m0s, with 29 crashes
heartbeats: 69536 sent, 3454 lost, 1363 delivered twice
ignored: 129 repeated, 1185 outdated, 0 from an older incarnation

threshold                              8.00
crashes noticed (once per watcher)      106
  mean time                          4.077s
  median time                        3.966s
  95th percentile                    4.856s
  longest time                       9.538s
already suspected before the crash        0
back before it was suspected              8
watcher or run stopped first              0
healthy nodes suspected                   4
  per link per hour                  0.2151
  mean length                        0.352s
  share of healthy time             0.0021%
still suspected after a restart         105
  mean wait                          0.128s
  added share of healthy time       0.0200%

replay with: --nodes 5 --duration 1h0m0s --seed 1 --interval 1s --margin 200ms --window 100 --warm-up 10 --threshold 8.00 --loss 5.00 --repeat 2.00 --delay 20ms --jitter 100ms --repeat-delay 10s --uptime 10m0s --downtime 20s
