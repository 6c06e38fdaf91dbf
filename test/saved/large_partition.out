events at threshold 8.00
    1.000s  partition 0,1,2,3,4,5,6,7@1s+2s starts
    3.000s  partition 0,1,2,3,4,5,6,7@1s+2s ends
    4.000s  partition 11,3,7,0,1,2,4,5,6@4s+2s starts
    6.000s  partition 11,3,7,0,1,2,4,5,6@4s+2s ends

12 nodes for 8s, with 0 crashes
heartbeats: 1056 sent, 236 lost, 0 delivered twice
ignored: 0 repeated, 0 outdated, 0 from an older incarnation

threshold                                          8.00
crashes noticed (once per watcher)                    0
  mean time                                           -
  median time                                         -
  95th percentile                                     -
  longest time                                        -
already suspected before the crash                    0
back before it was suspected                          0
watcher or run stopped first                          0
healthy nodes suspected                               0
  per link per hour                              0.0000
  mean length                                         -
  share of healthy time                         0.0000%
still suspected after a restart                       0
  mean wait                                           -
  added share of healthy time                   0.0000%
suspected in partition 0,1,2,3,4,5,6,7@1s+2s          0
  first after                                         -
  patience left                                 11.776s
suspected in partition 11,3,7 and 6 more@4s+2s        0
  first after                                         -
  patience left                                 12.600s

replay with: --nodes 12 --duration 8s --seed 1 --interval 1s --margin 200ms --window 100 --warm-up 10 --threshold 8.00 --loss 0.00 --repeat 0.00 --delay 20ms --jitter 0s --repeat-delay 10s --no-crashes --partition 0,1,2,3,4,5,6,7@1s+2s --partition 11,3,7,0,1,2,4,5,6@4s+2s
