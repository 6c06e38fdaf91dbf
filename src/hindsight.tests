// A slow, obvious version of the scorecard. It waits until the run is over, and then looks up what
// became of each crash and each suspicion. It takes the crashes from the plan, and only the
// suspicions from the run.
import ./cluster { Event, Scenario }
import ./drawn { Setup }
import ./outages { Outage }
import ./report
import ./scorecard { Detection, Mistakes }
import ./trial { Trial }

data Suspicion { watcher: Int, about: Int, start: Int, end: Int }  // It's over at `end`.
data History { size: Int, duration: Int, outages: List<Outage>, suspicions: List<Suspicion> = [] }

fn History.is_up(self, node: Int, at: Int) -> Bool {
  not @outages.any(outage => outage.node == node and outage.start <= at < @end_of(outage))
}

fn History.end_of(self, outage: Outage) -> Int {
  min(outage.start + (outage.downtime else @duration), @duration)
}

// When a node that's up at `at` next crashes, or else when the run ends.
fn History.up_until(self, node: Int, at: Int) -> Int {
  later = @outages.filter(outage => outage.node == node and outage.start > at)
  later.map(outage => Int(outage.start)).min() else @duration
}

fn history_of(scenario: Scenario, events: [(Int, Event)]) -> History {
  outages = scenario.plan.outages(scenario.seed, scenario.size, scenario.duration)
  var history = History { size: scenario.size, duration: scenario.duration, outages }
  for index, (start, event) in events {
    :suspected(watcher, about, _) = event else continue
    cleared = events[index..].first_where(((_, later)) => later == :cleared(watcher, about))
    end = min(cleared?.0 else scenario.duration, history.up_until(watcher, start))
    history.suspicions.push(Suspicion { watcher, about, start, end })
  }

  history
}

fn History.detection(self) -> Detection {
  var detection = Detection { crashes: @outages.size }
  for outage in @outages {
    for watcher in 0..@size {
      if not @is_up(watcher, outage.start) { continue }
      back = @end_of(outage)
      stop = min(back, @up_until(watcher, outage.start))
      held = @suspicions.filter(one => one.watcher == watcher and one.about == outage.node)
      if held.last_where(one => outage.start <= one.start < stop) is some(last) {
        detection.noticed.push(last.start - outage.start)
      } else if held.any(one => one.start < outage.start and one.end >= stop) {
        detection.already_suspected += 1
      } else if stop == back and back < @duration {
        detection.missed += 1
      } else {
        detection.cut_short += 1
      }
    }
  }

  detection.noticed.sort()
  detection
}

fn History.mistakes(self) -> Mistakes {
  var mistakes = Mistakes {}
  for Suspicion { watcher, about, start, end } in @suspicions {
    if not @is_up(about, start) { continue }
    mistakes.by_link.increment((watcher, about))
    mistakes.time += min(end, @up_until(about, start)) - start
  }

  for outage in @outages {
    back = @end_of(outage)
    if back == @duration { continue }
    for one in @suspicions {
      if one.about != outage.node or not (one.start < back <= one.end) { continue }
      mistakes.lingering += 1
      if @is_up(one.about, back) {
        mistakes.lingering_time += min(one.end, @up_until(one.about, back)) - back
      }
    }
  }

  for at in 0..@duration {
    up = List.filled_by(@size, node => @is_up(node, at)).count(is_up => is_up)
    mistakes.healthy_time += up * (up - 1)
  }

  mistakes
}

fn run_and_look_back(setup: Setup) -> (Trial, History) {
  var events = List<(Int, Event)>()
  real = trial.run(setup.scenario(), setup.tuning(), (at, event) => {
    if event is :suspected(_, _, _) | :cleared(_, _) { events.push((at, event)) }
  })

  (real, history_of(setup.scenario(), events))
}

test "every outcome, time and false suspicion is what hindsight gives" (setup: Setup) {
  (real, history) = run_and_look_back(setup)
  var results = copy real.results
  results.detection.noticed.sort()
  expect results.detection == history.detection()
  expect results.mistakes == history.mistakes()
}

// The milliseconds, added up over the links, in which a node that was up was under suspicion.
fn History.time_suspected_while_up(self) -> Int {
  var time = 0
  for suspicion in @suspicions {
    for at in suspicion.start..suspicion.end {
      if @is_up(suspicion.about, at) { time += 1 }
    }
  }

  time
}

// All of the report's shares of healthy time, added up. In a run this short, their four decimal
// places give the exact number of milliseconds.
fn time_shown(summary: Str, healthy_time: i128) -> F64 {
  percents = summary.lines().filter_map(line => {
    if not line.contains("share of healthy time") { return none }
    (try (try line.words().last()).strip_suffix("%")).to_float()
  })

  (percents.sum() * F64(healthy_time) / 100.0).round()
}

test "the report shows all the time in which a live node was suspected" (setup: Setup) {
  (real, history) = run_and_look_back(setup)
  expect time_shown(report.summary(setup.scenario(), [real]), history.mistakes().healthy_time)
    == F64(history.time_suspected_while_up())
}
