// A slow, obvious version of a whole run. It steps through every millisecond, and works out each
// score afresh from a log of arrivals. It shares only its inputs with the real one: the outages,
// the incidents, and the fate that a link draws for each message under the settings that it's
// given.
import ./cluster { Scenario }
import ./drawn { Setup }
import ./impact { Impact }
import ./incidents { Incident, Period }
import ./network { Change, Link }
import ./outages { Outage }
import ./suspicion { Tuning }
import ./trial { Traffic }

test "the suspicions, forgettings, traffic and each incident's impact are what the model says" (
  setup: Setup,
) {
  var opinions = List<Opinion>(), forgettings = List<Forgetting>()
  real = trial.run(setup.scenario(), setup.tuning(), (at, event) => {
    match event {
      :suspected(watcher, about, _) =>
        opinions.push(Opinion { at, watcher, about, is_suspected: true })
      :cleared(watcher, about) => opinions.push(Opinion { at, watcher, about, is_suspected: false })
      :forgot(watcher, about) => forgettings.push(Forgetting { at, watcher, about })
      else => {}
    }
  })

  model = modeled_run(setup.scenario(), setup.tuning())
  expect opinions.sorted() == model.opinions
  expect forgettings.sorted() == model.forgettings
  expect real.forgettings == model.forgettings.size
  expect real.traffic == model.traffic
  expect real.impacts == model.scenario.incidents.map(incident => model.impact_of(incident))
}

fn modeled_run(scenario: Scenario, tuning: Tuning) -> Model {
  var model = Model(scenario, tuning)
  for now in 0..scenario.duration {
    model.restart(now)
    model.crash(now)
    model.send(now)
    model.deliver(now)
    model.judge(now)
    model.forget(now)
  }

  model
}

// A watcher starts or stops suspecting a peer.
data Opinion { at: Int, watcher: Int, about: Int, is_suspected: Bool }
data Forgetting { at: Int, watcher: Int, about: Int }

Opinion is Ordered
Forgetting is Ordered

// It's heard later than it's due if it has to wait.
data Message {
  sent: Int,
  due: Int,
  heard: Int,
  sender: Int,
  receiver: Int,
  incarnation: Int,
  sequence: Int,
}

data Process {
  is_up: Bool = true,
  incarnation: Int = 1,
  started: Int = 0,
  sequence: Int = 0,
  next_send: Int = 0,
}

// What has happened between one watcher and one peer.
data Watch {
  log: List<Message> = [],    // every heartbeat that counted
  patiences: List<Int> = [],  // just after each of those
  false_suspicions: List<Int> = [],
  suspected_since: Int? = none,
  last_forgotten: Int? = none,
}

type Model {
  scenario: Scenario,
  tuning: Tuning,
  outages: List<Outage>,
  paused: List<List<Bool>>,  // by node, and then millisecond
  processes: List<Process>,
  links: Map<(Int, Int), Link> = Map(),     // by sender, and then receiver
  watches: Map<(Int, Int), Watch> = Map(),  // by watcher, and then peer
  messages: List<Message> = [],             // those that have yet to be heard
  opinions: List<Opinion> = [],
  forgettings: List<Forgetting> = [],
  traffic: Traffic = Traffic {},
}

fn Model.new(scenario: Scenario, tuning: Tuning) -> Model {
  var model = Model {
    scenario,
    tuning,
    outages: scenario.plan.outages(scenario.seed, scenario.size, scenario.duration),
    paused: List.filled_by(scenario.size, node => {
      List.filled_by(scenario.duration, now => is_paused(scenario, node, now))
    }),
    processes: List.filled(scenario.size, Process {}),
  }

  for a in 0..scenario.size {
    for b in 0..scenario.size {
      if a == b { continue }
      model.links[(a, b)] = scenario.network.link(scenario.seed, a, b)
      model.watches[(a, b)] = Watch {}
    }
  }

  model
}

// The steps of each millisecond, in their order.

fn Model.restart(edit self, now: Int) {
  for outage in @outages {
    if outage.downtime is some(downtime) and outage.start + downtime == now {
      edit process = @processes[outage.node]
      process = Process { incarnation: process.incarnation + 1, started: now, next_send: now }
      for (watcher, _), edit watch in @watches {
        if watcher == outage.node { watch.suspected_since = none }
      }
    }
  }
}

fn Model.crash(edit self, now: Int) {
  for outage in @outages {
    if outage.start != now { continue }
    @processes[outage.node].is_up = false
    @messages.retain(message => message.receiver != outage.node or message.due >= now)
  }
}

fn Model.send(edit self, now: Int) {
  for sender in 0..@scenario.size {
    edit process = @processes[sender]
    if not process.is_up or @paused[sender][now] or now < process.next_send { continue }
    process.sequence += 1
    process.next_send = now + @tuning.interval
    for receiver in 0..@scenario.size {
      if receiver != sender { @transmit(sender, receiver, now) }
    }
  }
}

fn Model.transmit(edit self, sender: Int, receiver: Int, now: Int) {
  edit link = @links.get((sender, receiver)) else panic("every two nodes have a link")
  delays: List<Int> = match link.transmit(burst_settings(@scenario, sender, receiver, now)) {
    _ if is_cut(@scenario, sender, receiver, now) => []
    :lost => []
    :delivered(delay) => [delay]
    :copied(first, second) => [first, second]
  }

  @traffic.sent += 1
  if delays.size == 0 { @traffic.lost += 1 }
  if delays.size == 2 { @traffic.copied += 1 }
  for delay in delays {
    @messages.push(Message {
      sent: now,
      due: now + delay,
      heard: now + delay,
      sender,
      receiver,
      incarnation: @processes[sender].incarnation,
      sequence: @processes[sender].sequence,
    })
  }
}

fn Model.deliver(edit self, now: Int) {
  for edit message in @messages {
    is_waiting = @processes[message.receiver].is_up and @paused[message.receiver][now]
    if message.heard == now and is_waiting { message.heard += 1 }
  }

  arrivals = @messages.filter(message => message.heard == now).sorted_by(message => message.due)
  @messages.retain(message => message.heard > now)
  for message in arrivals {
    if @processes[message.receiver].is_up { @hear(message) }
  }
}

fn Model.hear(edit self, message: Message) {
  edit watch = @watches.get((message.receiver, message.sender)) else panic("all watch each other")
  if is_news(message, watch.log) {
    watch.log.push(message)
    watch.patiences.push(watch.patience(@processes[message.receiver].started, @tuning))
  } else {
    count_ignored(edit @traffic, message, watch.log)
  }
}

fn Model.judge(edit self, now: Int) {
  for (watcher, about), edit watch in @watches {
    if not @processes[watcher].is_up or @paused[watcher][now] { continue }
    is_suspected = watch.is_suspicious(@processes[watcher].started, @paused[watcher], now, @tuning)
    if is_suspected == (watch.suspected_since is not none) { continue }
    @opinions.push(Opinion { at: now, watcher, about, is_suspected })
    watch.suspected_since = if is_suspected { now } else { none }
    if is_suspected and @processes[about].is_up { watch.false_suspicions.push(now) }
  }
}

// A suspicion has lasted just long enough in only one of the milliseconds in which its watcher is
// running.
fn Model.forget(edit self, now: Int) {
  for (watcher, about), edit watch in @watches {
    if not @processes[watcher].is_up or @paused[watcher][now] { continue }
    start = watch.suspected_since else continue
    if @tuning.forget_after == time_awake(@paused[watcher], start, now) {
      @forgettings.push(Forgetting { at: now, watcher, about })
      watch.last_forgotten = now
    }
  }
}

// What a watcher makes of its log. `started` is when the watcher last started or restarted, and
// `paused` says whether it's paused in each millisecond.

fn is_news(message: Message, log: [Message]) -> Bool {
  not log.any(known => {
    known.incarnation > message.incarnation
      or (known.incarnation == message.incarnation and known.sequence >= message.sequence)
  })
}

fn count_ignored(edit traffic: Traffic, message: Message, log: [Message]) {
  if log.any(known => known.incarnation > message.incarnation) {
    traffic.superseded += 1
  } else if log.any(known => {
    known.incarnation == message.incarnation and known.sequence > message.sequence
  }) {
    traffic.outdated += 1
  } else {
    traffic.repeated += 1
  }
}

fn Watch.was_forgotten_since(self, time: Int) -> Bool { @last_forgotten is some(at) and at >= time }

fn Watch.gaps(self, started: Int) -> List<Int> {
  kept = @log.filter(message => message.due >= started and not @was_forgotten_since(message.due))
  var gaps = List<Int>()
  for at in 1..kept.size {
    (first, second) = (kept[at - 1], kept[at])
    if second.incarnation == first.incarnation { gaps.push(second.due - first.due) }
  }

  gaps
}

data Usual { mean: Int, deviation: Int }

fn usual_gap(gaps: [Int], tuning: Tuning) -> Usual {
  // A guessed gap is 0 or two intervals, at even odds. To keep them whole, every gap goes in twice.
  var samples = gaps.last_items(tuning.window).flat_map(gap => [gap] + [gap])
  while samples.size < 2 * min(tuning.warm_up, tuning.window) {
    samples.extend([0, 2 * tuning.interval])
  }

  n = samples.size
  total = samples.sum()
  scatter = samples.sum(gap => (n * gap - total) * (n * gap - total))
  var deviation = 0
  while (deviation + 1) * (deviation + 1) * n * n * n <= scatter { deviation += 1 }

  Usual { mean: total / n, deviation }
}

fn is_too_long(silence: Int, usual: Usual, tuning: Tuning) -> Bool {
  100 * (silence - usual.mean) > tuning.threshold.units * (usual.deviation + tuning.margin)
}

fn time_awake(paused: [Bool], start: Int, now: Int) -> Int {
  paused[start..now].count(is_asleep => not is_asleep)
}

fn Watch.is_suspicious(self, started: Int, paused: [Bool], now: Int, tuning: Tuning) -> Bool {
  silent_since = max(@log.last()?.heard else 0, started)
  silence = time_awake(paused, silent_since, now)
  @was_forgotten_since(silent_since)
    or is_too_long(silence, usual_gap(@gaps(started), tuning), tuning)
}

fn Watch.patience(self, started: Int, tuning: Tuning) -> Int {
  usual = usual_gap(@gaps(started), tuning)
  var silence = 0
  while not is_too_long(silence + 1, usual, tuning) { silence += 1 }
  silence
}

// What the incidents cover, and what came of them.

fn is_during(period: Period, now: Int) -> Bool { 0 <= now - period.start < period.length }

fn is_link_of(incident: Incident, sender: Int, receiver: Int) -> Bool {
  match incident {
    :burst(burst) => (burst.override.sender else sender, burst.override.receiver else receiver)
      == (sender, receiver)
    :partition(partition) => partition.nodes.count(id => id == sender or id == receiver) == 1
    :pause(pause) => pause.node == sender
  }
}

fn covers(incident: Incident, sender: Int, receiver: Int, now: Int) -> Bool {
  is_during(incident.period(), now) and is_link_of(incident, sender, receiver)
}

fn burst_settings(scenario: Scenario, sender: Int, receiver: Int, now: Int) -> List<Change> {
  var settings = List<Change>()
  for incident in scenario.incidents {
    if incident is :burst(burst) and covers(incident, sender, receiver, now) {
      settings.extend(burst.override.changes)
    }
  }

  settings
}

fn is_cut(scenario: Scenario, sender: Int, receiver: Int, now: Int) -> Bool {
  scenario.incidents.any(each => each is :partition(_) and covers(each, sender, receiver, now))
}

fn is_paused(scenario: Scenario, node: Int, now: Int) -> Bool {
  scenario.incidents.any(incident => {
    incident is :pause(pause) and pause.node == node and is_during(pause.period, now)
  })
}

fn Model.impact_of(self, incident: Incident) -> Impact {
  Period { start, length } = incident.period()
  var waits = List<Int>(), patiences = List<Int>()
  for (watcher, about), watch in @watches {
    if not is_link_of(incident, about, watcher) { continue }
    var trouble_ends = Int.max_value()
    if watch.log.find_where(message => message.sent >= start + length) is some(relief) {
      trouble_ends = watch.log[relief].heard
      patiences.push(watch.patiences[relief])
    }

    for at in watch.false_suspicions {
      if start <= at < trouble_ends { waits.push(at - start) }
    }
  }

  Impact {
    incident,
    suspicions: waits.size,
    first_after: waits.min(),
    patience_left: patiences.max(),
  }
}
