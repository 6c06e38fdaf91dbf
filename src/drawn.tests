// Small, stormy runs for tests to draw.
import random
import ./cluster { Scenario }
import ./network { Conditions, Network }
import ./outages { Outage, Plan }
import ./suspicion { Score, Tuning }

pub type Small = Int where 1 <= it <= 12
pub type Tenths = Int where 0 <= it <= 10
pub type Nodes = Int where 2 <= it <= 4

const duration = 300

// Random crashes seldom share a millisecond, so those of the other kind all fall on a coarse grid.
pub type Crashes = random(uptime: Small, downtime: Small) | on_a_grid(step: Small)

pub data Setup {
  seed: Int,
  size: Nodes,
  loss: Tenths,
  repeat: Tenths,
  delay: Tenths,
  jitter: Tenths,
  crashes: Crashes,
  interval: Small,
  threshold: Tenths,
  margin: Small,
  window: Small,
  warm_up: Small,
}

pub fn Setup.scenario(self) -> Scenario {
  conditions = Conditions {
    loss: network.Percent(10 * @loss),
    repeat: network.Percent(10 * @repeat),
    delay: @delay,
    jitter: 3 * @jitter,
    repeat_delay: 60,
  }

  plan = match @crashes {
    :random(uptime, downtime) => Plan.random(15 * uptime, 3 * downtime)
    :on_a_grid(step) => Plan.scripted(outages_on_a_grid(@seed, @size, 3 * step))
  }

  Scenario { seed: @seed, size: @size, duration, network: Network { conditions }, plan }
}

pub fn Setup.tuning(self) -> Tuning {
  threshold = Score.units(35 * @threshold)
  Tuning { interval: @interval, threshold, margin: @margin, window: @window, warm_up: @warm_up }
}

// A node may crash at time 0 or just as it restarts, and be due back as the run ends or after it.
fn outages_on_a_grid(seed: Int, size: Nodes, step: Int) -> List<Outage> {
  var rng = random.new(seed), outages = List<Outage>()
  for node in 0..size {
    var start = step * rng.between(0, 4)
    while start < duration {
      downtime = step * rng.between(1, 3)
      outages.push(Outage { node, start, downtime })
      start += downtime + step * rng.between(0, 4)
    }
  }

  rng.shuffle(edit outages)
  outages
}

test "a drawn plan is one that the command would accept" (setup: Setup) {
  plan = setup.scenario().plan
  expect outages.find_overlap(plan.outages(setup.seed, setup.size, duration)) is none
}
