// Small, stormy runs for tests to draw.
import random
import ./cluster { Scenario }
import ./incidents { Burst, Incident, Partition, Pause, Period }
import ./network { Change, Conditions, Network, Override }
import ./outages { Outage, Plan }
import ./suspicion { Score, Tuning }
import ./units { PositiveMillis }

pub type Small = Int where 1 <= it <= 12
pub type Tenths = Int where 0 <= it <= 10
pub type Nodes = Int where 2 <= it <= 4
pub type Few = Int where 0 <= it <= 4

const duration = 300

// Random crashes seldom share a millisecond, so those of the other kind all fall on a coarse grid.
pub type Crashes = random(uptime: Small, downtime: Small) | on_a_grid(step: Small)

pub data Setup {
  seed: Int,
  size: Nodes,
  loss: Tenths,
  repeat: Tenths,
  delay: Tenths,
  jitter: Tenths,
  crashes: Crashes,
  bursts: Few,
  partitions: Few,
  pauses: Tenths,
  interval: Small,
  threshold: Tenths,
  margin: Small,
  window: Small,
  warm_up: Small,
  forget_after: Small?,
}

pub fn Setup.scenario(self) -> Scenario {
  conditions = Conditions {
    loss: network.Percent(10 * @loss),
    repeat: network.Percent(10 * @repeat),
    delay: @delay,
    jitter: 3 * @jitter,
    repeat_delay: 60,
  }

  plan = match @crashes {
    :random(uptime, downtime) => Plan.random(15 * uptime, 3 * downtime)
    :on_a_grid(step) => Plan.scripted(outages_on_a_grid(@seed, @size, 3 * step))
  }

  network = Network { conditions }
  Scenario { seed: @seed, size: @size, duration, network, plan, incidents: @incidents() }
}

// They fall on a grid too, which is that of the crashes if those have one.
fn Setup.incidents(self) -> List<Incident> {
  step = if @crashes is :on_a_grid(size) { 3 * size } else { 2 * @interval }
  var rng = random.stream(@seed, 1 << 50)
  bursts = List.filled_by(@bursts, _ => Incident.burst(Burst {
    override: some_override(edit rng, @size),
    period: some_period(edit rng, step),
  }))

  partitions = List.filled_by(@partitions, _ => Incident.partition(Partition {
    nodes: rng.sample(List.filled_by(@size, id => Size(id)), rng.between(1, @size - 1)),
    period: some_period(edit rng, step),
  }))

  pauses = List.filled_by(@pauses, _ => Incident.pause(Pause {
    node: rng.below(@size),
    period: some_period(edit rng, step),
  }))

  bursts + partitions + pauses
}

// Half of them are crowded into the first few steps, so that they often touch and overlap.
fn some_period(edit rng: random.Rng, step: Int) -> Period {
  starts = if rng.below(2) == 0 { 8 } else { duration / step }
  Period { start: step * rng.below(starts), length: step * rng.between(1, 5) }
}

fn some_override(edit rng: random.Rng, size: Nodes) -> Override {
  sender = rng.below(size)
  receiver = (sender + rng.between(1, size - 1)) % size
  changes: List<Change> = [
    :loss(network.Percent(50 * rng.below(3))),
    :repeat(network.Percent(50 * rng.below(3))),
    :delay(rng.below(40)),
    :jitter(rng.below(40)),
    :repeat_delay(rng.below(40)),
  ]

  Override {
    sender: if rng.below(2) == 0 { sender } else { none },
    receiver: if rng.below(2) == 0 { receiver } else { none },
    changes: rng.sample(changes, rng.between(1, 3)),
  }
}

pub fn Setup.tuning(self) -> Tuning {
  threshold = Score.units(35 * @threshold)
  Tuning {
    interval: @interval,
    threshold,
    margin: @margin,
    window: @window,
    warm_up: @warm_up,
    forget_after: @forget_after.map(size => PositiveMillis((size * size).ceil_div(3))),
  }
}

// A node may crash at time 0 or just as it restarts, and be due back as the run ends or after it.
fn outages_on_a_grid(seed: Int, size: Nodes, step: Int) -> List<Outage> {
  var rng = random.new(seed), outages = List<Outage>()
  for node in 0..size {
    var start = step * rng.between(0, 4)
    while start < duration {
      downtime = step * rng.between(1, 3)
      outages.push(Outage { node, start, downtime })
      start += downtime + step * rng.between(0, 4)
    }
  }

  rng.shuffle(edit outages)
  outages
}

test "a drawn plan is one that the command would accept" (setup: Setup) {
  plan = setup.scenario().plan
  expect outages.find_overlap(plan.outages(setup.seed, setup.size, duration)) is none
}
