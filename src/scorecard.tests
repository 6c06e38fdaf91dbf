import ./cluster { Scenario }
import ./network { Conditions, Network }
import ./suspicion { Tuning }

// Judges a run of two nodes that lasts for 1000 ms.
fn judged(events: [(Millis, Event)]) -> Results {
  var scorecard = Scorecard(2)
  for (at, event) in events { scorecard.observe(at, event) }
  scorecard.finish(1000)
}

const crash = Event.crashed(1)
const restart = Event.restarted(1, 2)
const suspect = Event.suspected(0, 1, 9)
const clear = Event.cleared(0, 1)

test "a crash that's noticed is timed, and a suspicion that outlasts it lingers but isn't false" {
  expect judged([(100, crash), (130, suspect), (200, restart), (210, clear)]) == Results {
    detection: Detection { crashes: 1, noticed: [30] },
    mistakes: Mistakes { lingering: 1, lingering_time: 10, healthy_time: 2 * 900 },
  }
}

test "if a late heartbeat clears a suspicion, the crash is timed to the next one" {
  expect judged([(100, crash), (130, suspect), (140, clear), (190, suspect)]).detection
    == Detection { crashes: 1, noticed: [90] }
}

test "a false suspicion that turns true earns no credit, and stops being a mistake" {
  expect judged([(60, suspect), (100, crash)]) == Results {
    detection: Detection { crashes: 1, already_suspected: 1 },
    mistakes: Mistakes { by_link: Map.of_pairs([((0, 1), 1)]), time: 40, healthy_time: 2 * 100 },
  }
}

test "a suspicion lingers after each restart, for as long as both ends are up" {
  twice: List<(Millis, Event)> = [
    (60, suspect),
    (100, crash),
    (200, restart),
    (230, crash),
    (300, restart),
  ]
  mistakes = judged(twice).mistakes
  expect mistakes.count() == 1 and mistakes.time == 40
  expect mistakes.lingering == 2 and mistakes.lingering_time == 30 + 700
  expect judged(twice + [(305, :crashed(0))]).mistakes.lingering_time == 30 + 5
}

test "a crash is missed if the node is back first, and a suspicion after that is false" {
  results = judged([(100, crash), (120, restart), (125, suspect), (128, clear)])
  expect results.detection == Detection { crashes: 1, missed: 1 }
  expect results.mistakes.count() == 1 and results.mistakes.time == 3
}

test "a crash is cut short by the watcher's crash or the end of the run" {
  expect judged([(990, crash)]).detection == Detection { crashes: 1, cut_short: 1 }
  expect judged([(100, crash), (101, :crashed(0))]).detection
    == Detection { crashes: 2, cut_short: 1 }
  expect judged([(100, crash), (100, :crashed(0))]).detection == Detection { crashes: 2 }
}

test "a watcher's crash ends its suspicions" {
  results =
    judged([(10, suspect), (50, :crashed(0)), (60, :restarted(0, 2)), (70, crash), (80, restart)])
  expect results.mistakes.time == 40 and results.detection == Detection { crashes: 2, missed: 2 }
}

test "the totals agree with the plan of outages" (seed: Int) {
  network = Network { conditions: Conditions { loss: 20, jitter: 15 } }
  scenario = Scenario { seed, size: 3, duration: 600, network, plan: :random(60, 25) }
  tuning = Tuning { interval: 5, threshold: 2, margin: 1, window: 8, warm_up: 2 }
  outages = scenario.plan.outages(seed, 3, 600)

  // Which nodes are up in each millisecond.
  var is_up = List.filled(600, [true, true, true])
  for outage in outages {
    for at in outage.start..outage.start + (outage.downtime else (600 - outage.start)) {
      is_up[at][outage.node] = false
    }
  }

  var scorecard = Scorecard(3), false_suspicions = 0
  _ = cluster.run(scenario, tuning, (at, event) => {
    scorecard.observe(at, event)
    if event is :suspected(_, about, _) and is_up[at][about] { false_suspicions += 1 }
  })

  Results { detection, mistakes } = scorecard.finish(600)
  up_counts = is_up.map(nodes => nodes.count(up => up))
  expect detection.crashes == outages.size
  expect detection.noticed.size
      + detection.already_suspected
      + detection.missed
      + detection.cut_short
    == outages.sum(outage => up_counts[outage.start])
  expect mistakes.count() == false_suspicions
  expect mistakes.healthy_time == up_counts.sum(up => up * (up - 1))
  expect mistakes.time <= mistakes.healthy_time
}
