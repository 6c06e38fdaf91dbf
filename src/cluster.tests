import ./drawn { Setup }
import ./incidents { Pause, Period }
import ./network { Conditions }
import ./outages { Outage }

const tuning = Tuning { interval: 1000, threshold: 8, margin: 200, window: 10, warm_up: 2 }

fn pair(outages: List<Outage>, conditions: Conditions = Conditions { delay: 10 }) -> Scenario {
  Scenario {
    seed: 1,
    size: 2,
    duration: 30_000,
    network: Network { conditions },
    plan: :scripted(outages),
  }
}

fn events_of(scenario: Scenario, with_tuning: Tuning = tuning) -> List<(Millis, Event)> {
  var events = List<(Millis, Event)>()
  _ = run(scenario, with_tuning, (at, event) => events.push((at, event)))
  events
}

fn is_message(event: Event) -> Bool { event is :sent(_, _, _) | :arrived(_, _, _) }

fn changes_of(scenario: Scenario, with_tuning: Tuning = tuning) -> List<(Millis, Event)> {
  events_of(scenario, with_tuning).filter(((_, event)) => not is_message(event))
}

test "nobody is suspected on a perfect network" { expect changes_of(pair([])) == [] }

test "a crash is suspected at the deadline, and cleared by the next incarnation" {
  expect changes_of(pair([Outage { node: 1, start: 5500, downtime: 10_000 }])) == [
    (5500, :crashed(1)),
    (7611, :suspected(0, 1, 8.01)),
    (15_500, :restarted(1, 2)),
    (15_510, :cleared(0, 1)),
  ]
}

test "a quick restart doesn't leave the old process's timer sending" {
  events = events_of(pair([Outage { node: 1, start: 1100, downtime: 100 }]))
  times = events.filter_map(((at, event)) => if event is :sent(_, 0, _) { at } else { none })
  expect times.first_items(5) == [0, 1000, 1200, 2200, 3200]
}

test "a heartbeat that arrives right on its deadline is in time" {
  // The patience for a peer that was never heard is 10.6s.
  expect changes_of(pair([], Conditions { delay: 10_601 })) == []
  expect changes_of(pair([], Conditions { delay: 10_602 })).size == 4
}

fn stormy(seed: Int, plan: Plan, repeat: network.Percent = 30) -> Scenario {
  conditions = Conditions { loss: 20, repeat, delay: 5, jitter: 2500, repeat_delay: 20_000 }
  Scenario { seed, size: 3, duration: 60_000, network: Network { conditions }, plan }
}

test "a seed repeats its run, and another seed doesn't" (seed: u32) {
  plan = Plan.random(10_000, 3000)
  expect events_of(stormy(seed, plan)) == events_of(stormy(seed, plan))
  expect events_of(stormy(seed, plan)) != events_of(stormy(Int(seed) + 1, plan))
}

test "tuning changes nothing about the messages or the crashes" (seed: Int) {
  scenario = stormy(seed, :random(10_000, 3000))
  hasty = Tuning { ..tuning, threshold: 0.5, margin: 1, window: 2, forget_after: 500 }
  expect without_opinions(events_of(scenario)) == without_opinions(events_of(scenario, hasty))
}

// Every arrival stays, with its verdict, but not the patience that it led to.
fn without_opinions(events: [(Millis, Event)]) -> List<(Millis, Event)> {
  events.filter_map(((at, event)) => match event {
    :suspected(_, _, _) | :cleared(_, _) | :forgot(_, _) => none
    :arrived(heartbeat, receiver, :counted(verdict, _)) =>
      (at, Event.arrived(heartbeat, receiver, :counted(verdict, 0)))
    else => (at, event)
  })
}

// Node 0 stays up, so it never gets a copy without having had the original.
test "repeating every message changes nothing that a watcher thinks" (seed: Int) {
  plan = Plan.scripted([
    Outage { node: 1, start: 10_000, downtime: 500 },
    Outage { node: 1, start: 15_000, downtime: 12_000 },
    Outage { node: 2, start: 30_000, downtime: none },
  ])
  plain = opinions_of_node_0(stormy(seed, plan, repeat: 0))
  expect plain.size > 0 and plain == opinions_of_node_0(stormy(seed, plan, repeat: 100))
}

fn opinions_of_node_0(scenario: Scenario) -> List<(Millis, Event)> {
  events = events_of(scenario, Tuning { ..tuning, threshold: 1 })
  events.filter(((_, event)) => event is :suspected(0, _, _) | :cleared(0, _))
}

fn sends_of(events: [(Millis, Event)]) -> List<(Millis, Heartbeat, NodeId, Fate)> {
  events.filter_map(((at, event)) => {
    :sent(heartbeat, receiver, fate) = event else return none
    (at, heartbeat, receiver, fate)
  })
}

test "a heartbeat that no burst or partition covers fares just as it does without them" (
  setup: Setup,
) {
  // Pauses change which heartbeats are sent, so both runs have them.
  scenario = setup.scenario()
  calm = Scenario { ..scenario, incidents: scenario.incidents.filter(each => each is :pause(_)) }
  stormy_sends = sends_of(events_of(scenario, setup.tuning()))
  calm_sends = sends_of(events_of(calm, setup.tuning()))
  expect stormy_sends.size == calm_sends.size
  for index, (at, heartbeat, receiver, _) in calm_sends {
    in_effect = scenario.incidents.filter(each => each.period().start <= at < each.period().end())
    is_covered = in_effect.any(incident => match incident {
      :burst(burst) => burst.override.covers(heartbeat.sender, receiver)
      :partition(cut) => cut.nodes.count(id => id == heartbeat.sender or id == receiver) == 1
      :pause(_) => false
    })

    expect is_covered or stormy_sends[index] == calm_sends[index]
  }
}

test "incidents leave the crashes alone" (setup: Setup) {
  runs = [setup.scenario(), Scenario { ..setup.scenario(), incidents: [] }]
  crashes = runs.map(scenario => {
    events = events_of(scenario, setup.tuning())
    events.filter(((_, event)) => event is :crashed(_) | :restarted(_, _))
  })

  expect crashes[0] == crashes[1]
}

fn pause(node: NodeId, start: Millis, length: PositiveMillis) -> Pause {
  Pause { node, period: Period { start, length } }
}

fn paused_pair(pauses: List<Pause>, outages: List<Outage> = []) -> Scenario {
  Scenario { ..pair(outages), incidents: pauses.map(each => Incident.pause(each)) }
}

fn send_times_of_node_1(scenario: Scenario) -> List<Int> {
  sends = sends_of(events_of(scenario)).filter(((_, heartbeat, _, _)) => heartbeat.sender == 1)
  sends.map(((at, _, _, _)) => at)
}

test "a heartbeat that falls due in a pause is sent on waking, and one that doesn't isn't moved" {
  expect send_times_of_node_1(paused_pair([pause(1, 1000, 2500)]))[..3] == [0, 3500, 4500]
  expect send_times_of_node_1(paused_pair([pause(1, 1001, 998)]))[..3] == [0, 1000, 2000]
  expect send_times_of_node_1(paused_pair([pause(1, 0, 300)]))[..2] == [300, 1300]
}

test "a crash drops what was waiting, even just as the pause ends" {
  crash = Outage { node: 1, start: each(3500, 3600), downtime: 50 }
  events = events_of(paused_pair([pause(1, 1500, 2100)], [crash]))
  heard = events.filter_map(((_, event)) => {
    if event is :arrived(heartbeat, 1, _) { heartbeat.stamp.sequence } else { none }
  })

  expect heard[..3] == [1, 2, 5]
}

test "a check that falls due just as a pause starts is made on waking" {
  scenario = paused_pair([pause(0, 7611, 1000)], [Outage { node: 1, start: 5500, downtime: none }])
  expect changes_of(scenario)[1..]
    == [(7611, :started(0)), (8611, :ended(0)), (8611, :suspected(0, 1, 8.01))]
}

// Any time that was held against the peer would pass this threshold, or show as an odd gap.
test "however a node is paused, it never suspects a punctual peer or records an odd gap" (
  periods: List<(u16, u8)>,
) {
  pauses = periods.map(((start, length)) => pause(0, start % 30_000, 1 + 20 * Int(length)))
  nodes = run(paused_pair(pauses), Tuning { ..tuning, threshold: 0 }, (_, event) => {
    expect event is not :suspected(0, _, _)
  })

  expect nodes[0].peers[1].window.gaps.all(gap => gap == 1000)
}

// Each heartbeat that a watcher counted, with the patience just after it, and its gaps at the end.
data Learned { counted: List<(Heartbeat, Int)>, gaps: List<List<Millis>> }

fn learned_by(watcher: NodeId, setup: Setup, incidents: [Incident]) -> Learned {
  scenario = Scenario { ..setup.scenario(), incidents }
  var counted = List<(Heartbeat, Int)>()
  nodes = run(scenario, Tuning { ..setup.tuning(), forget_after: none }, (_, event) => {
    if event is :arrived(heartbeat, receiver, :counted(_, patience)) and receiver == watcher {
      counted.push((heartbeat, patience))
    }
  })

  Learned { counted, gaps: nodes[watcher].peers.map(each => each.window.gaps.map(gap => gap)) }
}

// Whether its node gets to hear what waited, which it doesn't if it crashes or the run ends first.
fn is_heard_out(given: Pause, scenario: Scenario) -> Bool {
  crashes = scenario.plan.outages(scenario.seed, scenario.size, scenario.duration)
  given.period.end() < scenario.duration and not crashes.any(crash => {
    crash.node == given.node and given.period.start < crash.start <= given.period.end()
  })
}

test "a watcher learns exactly the gaps that it would without its pauses" (setup: Setup) {
  scenario = setup.scenario()
  paused = scenario.incidents.filter(each => {
    if each is :pause(given) { is_heard_out(given, scenario) } else { true }
  })

  for watcher in 0..scenario.size {
    unpaused = paused.filter(each => not (each is :pause(given) and given.node == watcher))
    expect learned_by(watcher, setup, paused) == learned_by(watcher, setup, unpaused)
  }
}

const forgetful = Tuning { ..tuning, forget_after: 3000 }

fn forgetting_times(scenario: Scenario) -> List<Int> {
  events = events_of(scenario, forgetful)
  events.filter_map(((at, event)) => if event is :forgot(0, 1) { at } else { none })
}

// Node 1 is suspected at 7.611s.
test "a watcher's pause puts a forgetting off by its length, even one that's due as it starts" {
  crash = Outage { node: 1, start: 5500, downtime: none }
  expect forgetting_times(paused_pair([], [crash])) == [10_611]
  expect forgetting_times(paused_pair([pause(0, 10_612, 5000)], [crash])) == [10_611]
  expect forgetting_times(paused_pair([pause(0, 8000, 500), pause(0, 9000, 1)], [crash]))
    == [11_112]
  expect forgetting_times(paused_pair([pause(0, each(7612, 10_611), 5000)], [crash])) == [15_611]
}

test "a heartbeat that waited out the watcher's pause is in time to stop a forgetting" {
  crash = Outage { node: 1, start: 5500, downtime: 7000 }
  expect forgetting_times(paused_pair([], [crash])) == [10_611]
  expect forgetting_times(paused_pair([pause(0, 10_611, 2000)], [crash])) == []
}

test "a forgotten peer was suspected, and stays so until it's heard or its watcher restarts" (
  setup: Setup,
) {
  var suspected = Set<(NodeId, NodeId)>(), forgotten = Set<(NodeId, NodeId)>()
  var last_counted: (NodeId, NodeId)? = none
  nodes = run(setup.scenario(), setup.tuning(), (_, event) => {
    match event {
      :suspected(watcher, about, _) => expect suspected.add((watcher, about))
      :forgot(watcher, about) =>
        expect suspected.has((watcher, about)) and forgotten.add((watcher, about))
      :cleared(watcher, about) => {
        expect last_counted == (watcher, about) and suspected.swap_remove((watcher, about))
        _ = forgotten.swap_remove((watcher, about))
      }
      :restarted(id, _) => {
        suspected.retain(((watcher, _)) => watcher != id)
        forgotten.retain(((watcher, _)) => watcher != id)
      }
      else => {}
    }

    last_counted = match event {
      :arrived(heartbeat, watcher, :counted(_, _)) => (watcher, heartbeat.sender)
      else => none
    }
  })

  for watcher in nodes {
    for about, watched in watcher.peers {
      expect watched.is_suspected() == suspected.has((watcher.id, about))
    }
  }
}
