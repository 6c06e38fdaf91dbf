// The command line.
import cli
import ./cluster { ClusterSize, Scenario }
import ./gaps { GapCount }
import ./network { Conditions, Network, Percent }
import ./suspicion { Threshold, Tuning }
import ./units { Millis, to_millis }

pub type Span = Duration
  where to_millis(it) is not none, "has to be a whole number of milliseconds, from 0s to 10y"

pub type PositiveSpan = Duration
  where it > 0s and to_millis(it) is not none,
    "has to be a whole number of milliseconds, from 1ms to 10y"

// Simulates a cluster whose nodes score each other's silences, and reports how quickly crashes were
// noticed and how often healthy nodes were suspected.
pub data Options {
  nodes: ClusterSize = 5,        // how many nodes, which are numbered from 0
  duration: PositiveSpan = 1h,   // how long to simulate
  seed: Int = 1,                 // decides every loss, delay, repeat and random crash
  interval: PositiveSpan = 1s,   // the time between a node's heartbeats
  threshold: Threshold = 8,      // suspect a peer whose score is above this
  margin: PositiveSpan?,         // added to each deviation (default: a fifth of the interval)
  window: GapCount = 100,        // how many recent gaps to keep for each peer
  warm_up: GapCount = 10,        // be more patient with a peer until this many gaps are known
  loss: Percent = 5,             // the share of heartbeats that are lost
  repeat: Percent = 2,           // the share of the others that arrive twice
  delay: Span = 20ms,            // the least time that a heartbeat takes
  jitter: Span = 100ms,          // the most that's added to the delay
  repeat_delay: Span = 10s,      // the most that a copy trails its original by
  uptime: PositiveSpan = 10m,    // the mean time until a node's next random crash
  downtime: PositiveSpan = 20s,  // the mean time until it restarts
}

pub Options is cli.Cli {
  threshold as "--threshold SCORE", loss as "--loss PERCENT", repeat as "--repeat PERCENT"
}

fn millis(span: Duration) -> Millis { to_millis(span) else panic("a span's type checks its range") }

pub fn Options.scenario(self) -> Scenario {
  conditions = Conditions {
    loss: @loss,
    repeat: @repeat,
    delay: millis(@delay),
    jitter: millis(@jitter),
    repeat_delay: millis(@repeat_delay),
  }

  Scenario {
    seed: @seed,
    size: @nodes,
    duration: millis(@duration),
    network: Network { conditions },
    plan: :random(millis(@uptime), millis(@downtime)),
  }
}

pub fn Options.tuning(self) -> Tuning {
  interval = millis(@interval)
  margin = @margin.map(millis) else interval.ceil_div(5)
  Tuning { interval, threshold: @threshold, margin, window: @window, warm_up: @warm_up }
}
