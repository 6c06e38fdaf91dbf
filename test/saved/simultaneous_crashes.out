4 nodes for 10s, with 3 crashes
heartbeats: 279 sent, 0 lost, 0 delivered twice
ignored: 0 repeated, 0 outdated, 0 from an older incarnation

threshold                              8.00
crashes noticed (once per watcher)        4
  mean time                          0.885s
  median time                        0.885s
  95th percentile                    0.885s
  longest time                       0.885s
already suspected before the crash        0
back before it was suspected              0
watcher or run stopped first              1
healthy nodes suspected                   0
  per link per hour                  0.0000
  mean length                             -
  share of healthy time             0.0000%
still suspected after a restart           0
  mean wait                               -
  added share of healthy time       0.0000%

links at threshold 8.00
from  to  gaps    mean  deviation  patience  false suspicions
   0   1     3  0.333s     0.000s    0.869s                 0
   0   2     3  0.333s     0.000s    0.869s                 0
   0   3     3  0.333s     0.000s    0.869s                 0
   1   0     3  0.333s     0.000s    0.869s                 0
   1   2     3  0.333s     0.000s    0.869s                 0
   1   3     3  0.333s     0.000s    0.869s                 0
   2   0     3  0.333s     0.000s    0.869s                 0
   2   1     3  0.333s     0.000s    0.869s                 0
   2   3     3  0.333s     0.000s    0.869s                 0
   3   0     3  0.333s     0.000s    0.869s                 0
   3   1     3  0.333s     0.000s    0.869s                 0
   3   2     3  0.333s     0.000s    0.869s                 0

replay with: --nodes 4 --duration 10s --seed 1 --interval 333ms --margin 67ms --window 3 --warm-up 10 --threshold 8.00 --loss 0.00 --repeat 0.00 --delay 20ms --jitter 0s --repeat-delay 10s --crash 1@5s --crash 2@5s --crash 3@9.9s
