// A slow, obvious version of a whole run. It steps through every millisecond, and works out each
// score afresh from a log of arrivals. It shares only its inputs with the real one: the outages,
// the incidents, and the fate that a link draws for each message under the settings that it's
// given.
import ./cluster { Scenario }
import ./drawn { Setup }
import ./impact { Impact }
import ./incidents { Incident, Period }
import ./network { Change }
import ./suspicion { Tuning }
import ./trial { Traffic }

// It's heard later than it's due if it has to wait.
data Message {
  sent: Int,
  due: Int,
  heard: Int,
  sender: Int,
  receiver: Int,
  incarnation: Int,
  sequence: Int,
}

data Process {
  is_up: Bool = true,
  incarnation: Int = 1,
  started: Int = 0,
  sequence: Int = 0,
  next_send: Int = 0,
}

// When a watcher started or stopped suspecting a peer: (time, watcher, peer, is suspected).
type Opinion = (Int, Int, Int, Bool)

// What happened on one link. Each heartbeat that counted has the patience just after it.
data LinkRecord { counted: List<(Message, Int)> = [], false_suspicions: List<Int> = [] }

// (time, watcher, peer)
type Forgetting = (Int, Int, Int)

data Modeled {
  opinions: List<Opinion>,
  forgettings: List<Forgetting>,
  traffic: Traffic,
  impacts: List<Impact>,
}

fn is_news(message: Message, log: [Message]) -> Bool {
  not log.any(known => {
    known.incarnation > message.incarnation
      or (known.incarnation == message.incarnation and known.sequence >= message.sequence)
  })
}

fn count_ignored(edit traffic: Traffic, message: Message, log: [Message]) {
  if log.any(known => known.incarnation > message.incarnation) {
    traffic.superseded += 1
  } else if log.any(known => {
    known.incarnation == message.incarnation and known.sequence > message.sequence
  }) {
    traffic.outdated += 1
  } else {
    traffic.repeated += 1
  }
}

// `started` is when the watcher started, or started over with this peer.
fn mean_and_deviation(log: [Message], started: Int, tuning: Tuning) -> (Int, Int) {
  heard = log.filter(message => message.due >= started)
  var gaps = List<Int>()
  for at in 1..heard.size {
    (first, second) = (heard[at - 1], heard[at])
    if second.incarnation == first.incarnation { gaps.push(second.due - first.due) }
  }

  // A guessed gap is 0 or two intervals, at even odds. To keep them whole, every gap goes in twice.
  var samples = gaps.last_items(tuning.window).flat_map(gap => [gap] + [gap])
  while samples.size < 2 * min(tuning.warm_up, tuning.window) {
    samples.extend([0, 2 * tuning.interval])
  }

  n = samples.size
  total = samples.sum()
  scatter = samples.sum(gap => (n * gap - total) * (n * gap - total))
  var deviation = 0
  while (deviation + 1) * (deviation + 1) * n * n * n <= scatter { deviation += 1 }

  (total / n, deviation)
}

fn is_too_long(silence: Int, usual: (Int, Int), tuning: Tuning) -> Bool {
  (mean, deviation) = usual
  100 * (silence - mean) > tuning.threshold.units * (deviation + tuning.margin)
}

// `paused` says whether the watcher is paused in each millisecond.
fn is_suspicious(log: [Message], started: Int, paused: [Bool], now: Int, tuning: Tuning) -> Bool {
  since = max(log.last()?.heard else 0, started)
  silence = paused[since..now].count(is_paused => not is_paused)
  is_too_long(silence, mean_and_deviation(log, started, tuning), tuning)
}

fn patience_of(log: [Message], started: Int, tuning: Tuning) -> Int {
  usual = mean_and_deviation(log, started, tuning)
  var silence = 0
  while not is_too_long(silence + 1, usual, tuning) { silence += 1 }
  silence
}

// Whether a suspicion that began at `start` has lasted just long enough, without the watcher's
// pauses. That's so in only one of the milliseconds in which the watcher is running.
fn is_time_to_forget(start: Int, paused: [Bool], now: Int, tuning: Tuning) -> Bool {
  tuning.forget_after == paused[start..now].count(is_paused => not is_paused)
}

fn is_during(period: Period, now: Int) -> Bool { 0 <= now - period.start < period.length }

fn is_link_of(incident: Incident, sender: Int, receiver: Int) -> Bool {
  match incident {
    :burst(burst) => (burst.override.sender else sender, burst.override.receiver else receiver)
      == (sender, receiver)
    :partition(partition) => partition.nodes.count(id => id == sender or id == receiver) == 1
    :pause(pause) => pause.node == sender
  }
}

fn impact_of(incident: Incident, records: Map<(Int, Int), LinkRecord>) -> Impact {
  Period { start, length } = incident.period()
  var waits = List<Int>(), patiences = List<Int>()
  for (watcher, about), record in records {
    if not is_link_of(incident, about, watcher) { continue }
    relief = record.counted.first_where(((message, _)) => message.sent >= start + length)
    if relief is some((_, patience)) { patiences.push(patience) }
    for at in record.false_suspicions {
      if start <= at < (relief?.0.heard else Int.max_value()) { waits.push(at - start) }
    }
  }

  Impact {
    incident,
    suspicions: waits.size,
    first_after: waits.min(),
    patience_left: patiences.max(),
  }
}

fn covers(incident: Incident, sender: Int, receiver: Int, now: Int) -> Bool {
  is_during(incident.period(), now) and is_link_of(incident, sender, receiver)
}

fn burst_settings(scenario: Scenario, sender: Int, receiver: Int, now: Int) -> List<Change> {
  var settings = List<Change>()
  for incident in scenario.incidents {
    if incident is :burst(burst) and covers(incident, sender, receiver, now) {
      settings.extend(burst.override.changes)
    }
  }

  settings
}

fn is_cut(scenario: Scenario, sender: Int, receiver: Int, now: Int) -> Bool {
  scenario.incidents.any(each => each is :partition(_) and covers(each, sender, receiver, now))
}

fn modeled_run(scenario: Scenario, tuning: Tuning) -> Modeled {
  outages = scenario.plan.outages(scenario.seed, scenario.size, scenario.duration)
  var links = Map<(Int, Int), network.Link>()
  var logs = Map<(Int, Int), List<Message>>(), suspected = Set<(Int, Int)>()
  for a in 0..scenario.size {
    for b in 0..scenario.size {
      if a == b { continue }
      links[(a, b)] = scenario.network.link(scenario.seed, a, b)
      logs[(a, b)] = []
    }
  }

  paused = List.filled_by(scenario.size, node => List.filled_by(scenario.duration, now => {
    scenario.incidents.any(incident => {
      incident is :pause(pause) and pause.node == node and is_during(pause.period, now)
    })
  }))

  var processes = List.filled(scenario.size, Process {})
  var messages = List<Message>(), opinions = List<Opinion>(), traffic = Traffic {}
  var records = Map<(Int, Int), LinkRecord>(), forgettings = List<Forgetting>()
  for now in 0..scenario.duration {
    for outage in outages {
      edit process = processes[outage.node]
      if outage.downtime is some(downtime) and outage.start + downtime == now {
        process = Process { incarnation: process.incarnation + 1, started: now, next_send: now }
        suspected.retain(((watcher, _)) => watcher != outage.node)
      }
    }

    for outage in outages {
      if outage.start != now { continue }
      processes[outage.node].is_up = false
      messages.retain(message => message.receiver != outage.node or message.due >= now)
    }

    var senders = Set<Int>()
    for node, edit process in processes {
      if not process.is_up or paused[node][now] or now < process.next_send { continue }
      process.sequence += 1
      process.next_send = now + tuning.interval
      _ = senders.add(node)
    }

    for (sender, receiver), edit link in links {
      process = processes[sender]
      if not senders.has(sender) { continue }
      delays: List<Int> = match link.transmit(burst_settings(scenario, sender, receiver, now)) {
        _ if is_cut(scenario, sender, receiver, now) => []
        :lost => []
        :delivered(delay) => [delay]
        :copied(first, second) => [first, second]
      }

      traffic.sent += 1
      if delays.size == 0 { traffic.lost += 1 }
      if delays.size == 2 { traffic.copied += 1 }
      for delay in delays {
        messages.push(Message {
          sent: now,
          due: now + delay,
          heard: now + delay,
          sender,
          receiver,
          incarnation: process.incarnation,
          sequence: process.sequence,
        })
      }
    }

    for edit message in messages {
      is_waiting = processes[message.receiver].is_up and paused[message.receiver][now]
      if message.heard == now and is_waiting { message.heard += 1 }
    }

    arrivals = messages.filter(message => message.heard == now).sorted_by(message => message.due)
    for (watcher, about), edit log in logs {
      if not processes[watcher].is_up or paused[watcher][now] { continue }
      forgot = forgettings.last_where(((_, by, whom)) => (by, whom) == (watcher, about))
      started = max(processes[watcher].started, forgot.map(((at, _, _)) => at + 1) else 0)
      edit record = records.get_or_insert((watcher, about), LinkRecord {})
      for message in arrivals {
        if (message.receiver, message.sender) != (watcher, about) { continue }
        if is_news(message, log) {
          log.push(message)
          record.counted.push((message, patience_of(log, started, tuning)))
        } else {
          count_ignored(edit traffic, message, log)
        }
      }

      is_still_forgotten = started > max(processes[watcher].started, log.last()?.heard else 0)
      is_suspected = is_still_forgotten or is_suspicious(log, started, paused[watcher], now, tuning)
      if is_suspected == suspected.has((watcher, about)) { continue }
      opinions.push((now, watcher, about, is_suspected))
      if is_suspected {
        _ = suspected.add((watcher, about))
        if processes[about].is_up { record.false_suspicions.push(now) }
      } else {
        _ = suspected.swap_remove((watcher, about))
      }
    }

    for (watcher, about), _ in logs {
      if not processes[watcher].is_up or paused[watcher][now] { continue }
      if not suspected.has((watcher, about)) { continue }
      latest = opinions.last_where(((_, by, whom, _)) => (by, whom) == (watcher, about))
      (start, _, _, _) = latest else panic("each suspicion has a start")
      if is_time_to_forget(start, paused[watcher], now, tuning) {
        forgettings.push((now, watcher, about))
      }
    }

    messages.retain(message => message.heard > now)
  }

  impacts = scenario.incidents.map(incident => impact_of(incident, records))
  Modeled { opinions, forgettings, traffic, impacts }
}

test "the suspicions, the traffic and the impact of each incident are what the model says" (
  setup: Setup,
) {
  var opinions = List<Opinion>(), forgettings = List<Forgetting>()
  real = trial.run(setup.scenario(), setup.tuning(), (at, event) => {
    if event is :suspected(watcher, about, _) { opinions.push((at, watcher, about, true)) }
    if event is :cleared(watcher, about) { opinions.push((at, watcher, about, false)) }
    if event is :forgot(watcher, about) { forgettings.push((at, watcher, about)) }
  })

  modeled = modeled_run(setup.scenario(), setup.tuning())
  expect opinions.sorted() == modeled.opinions
  expect forgettings.sorted() == modeled.forgettings
  expect real.forgettings == modeled.forgettings.size
  expect real.traffic == modeled.traffic
  expect real.impacts == modeled.impacts
}
