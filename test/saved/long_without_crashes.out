30 nodes for 80000h0m0s, with 0 crashes
heartbeats: 8700 sent, 0 lost, 0 delivered twice
ignored: 0 repeated, 0 outdated, 0 from an older incarnation

threshold                              8.00
crashes noticed (once per watcher)        0
  mean time                               -
  median time                             -
  95th percentile                         -
  longest time                            -
already suspected before the crash        0
back before it was suspected              0
watcher or run stopped first              0
healthy nodes suspected                   0
  per link per hour                  0.0000
  mean length                             -
  share of healthy time             0.0000%
still suspected after a restart           0
  mean wait                               -
  added share of healthy time       0.0000%

replay with: --nodes 30 --duration 80000h0m0s --seed 1 --interval 8000h0m0s --margin 1600h0m0s --window 100 --warm-up 10 --threshold 8.00 --loss 0.00 --repeat 0.00 --delay 20ms --jitter 0s --repeat-delay 10s --no-crashes
