// One run of a scenario with one tuning, and all that was measured in it.
import ./cluster { Event, Scenario }
import ./impact { Impact, ImpactMeter }
import ./node { Node }
import ./scorecard { Results, Scorecard }
import ./suspicion { Tuning }
import ./units { Millis }

pub data Traffic {
  // The heartbeats that were sent, and those that the network lost or copied.
  sent: Int = 0,
  lost: Int = 0,
  copied: Int = 0,

  // The arrivals that were ignored, by their verdict.
  repeated: Int = 0,
  outdated: Int = 0,
  superseded: Int = 0,
}

fn Traffic.observe(edit self, event: Event) {
  if event is :sent(_, _, fate) {
    @sent += 1
    if fate is :lost { @lost += 1 }
    if fate is :copied(_, _) { @copied += 1 }
  } else if event is :arrived(_, _, :ignored(verdict)) {
    match verdict {
      :fresh | :restarted => {}
      :repeated => @repeated += 1
      :outdated => @outdated += 1
      :superseded => @superseded += 1
    }
  }
}

// The nodes are as they were when the run ended, or when they last crashed if they're down.
pub data Trial {
  tuning: Tuning,
  traffic: Traffic,
  results: Results,
  forgettings: Int = 0,
  impacts: List<Impact> = [],
  nodes: List<Node>,
}

// Passes each event on to `observe` as it happens.
pub fn run<E>(scenario: Scenario, tuning: Tuning, observe: fn(Millis, Event) fails E) -> Trial
    uses nothing {
  var scorecard = Scorecard(scenario.size), traffic = Traffic {}, forgettings = 0
  var meter = ImpactMeter(scenario.size, scenario.incidents)
  nodes = cluster.run(scenario, tuning, (now, event) => {
    scorecard.observe(now, event)
    if not meter.impacts.is_empty() { meter.observe(now, event, scorecard.is_up) }
    traffic.observe(event)
    if event is :forgot(_, _) { forgettings += 1 }
    observe(now, event)
  })

  Trial {
    tuning,
    traffic,
    results: scorecard.finish(scenario.duration),
    forgettings,
    impacts: meter.impacts,
    nodes,
  }
}
