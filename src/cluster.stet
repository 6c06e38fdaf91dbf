// Runs the nodes on the simulated network, jumping from one scheduled task to the next.
import ./freezes { Freeze, merge_pauses }
import ./incidents { Incident, IncidentId }
import ./network { Fate, Link, Network }
import ./node { Heartbeat, Node, NodeId }
import ./outages { Plan }
import ./peer { Verdict }
import ./schedule { Schedule }
import ./suspicion { Score, Tuning }
import ./units { Millis, PositiveMillis }

// Every node watches every other, so the largest cluster would already take tens of gigabytes.
pub type ClusterSize = Int where 2 <= it <= 10_000

// All that happens to the nodes. None of it depends on how their detectors are tuned.
pub data Scenario {
  seed: Int,
  size: ClusterSize,
  duration: PositiveMillis,
  network: Network,
  plan: Plan,
  incidents: List<Incident> = [],  // in the order in which they're traced, reported and replayed
}

// What a node makes of a heartbeat that reaches it. One that counts comes with the patience that
// the node then has with its sender.
pub type Reception =
  | missed  // The node is down.
  | ignored(Verdict)
  | counted(Verdict, patience: Int)

pub type Event =
  | started(IncidentId)
  | ended(IncidentId)
  | crashed(NodeId)
  | restarted(NodeId, incarnation: Int)
  | sent(Heartbeat, receiver: NodeId, Fate)
  | arrived(Heartbeat, receiver: NodeId, Reception)
  | suspected(watcher: NodeId, about: NodeId, Score)
  | cleared(watcher: NodeId, about: NodeId)
  | forgot(watcher: NodeId, about: NodeId)

type Task =
  | announce_end(IncidentId)
  | announce_start(IncidentId)
  | freeze(Freeze)
  | wake(NodeId)
  | restart(NodeId)
  | crash(NodeId)
  | send(NodeId, incarnation: Int)
  | catch_up(NodeId)
  | deliver(Heartbeat, receiver: NodeId)
  | check(watcher: NodeId, about: NodeId)
  | forget(watcher: NodeId, about: NodeId)

// The order of the tasks within one millisecond. Checks and forgettings come last, so that a
// heartbeat that arrives just as one is due is in time.
fn Task.rank(self) -> u8 {
  match self {
    :announce_end(_) => 0
    :announce_start(_) => 1
    :freeze(_) | :wake(_) => 2
    :restart(_) => 3
    :crash(_) => 4
    :send(_, _) => 5
    :catch_up(_) => 6
    :deliver(_, _) => 7
    :check(_, _) => 8
    :forget(_, _) => 9
  }
}

// `serial` breaks the remaining ties, so that a run doesn't depend on how the heap breaks them.
type Entry { at: Millis, rank: u8, serial: Int, task: Task }

fn is_before(a: Entry, b: Entry) -> Bool { (a.at, a.rank, a.serial) < (b.at, b.rank, b.serial) }

type Agenda { end: Millis, entries: Heap<Entry> = Heap(), added: Int = 0 }

// A task that's due when the run is over never happens.
fn Agenda.add(edit self, at: Int, task: Task) {
  if at >= @end { return }
  @entries.push(Entry { at, rank: task.rank(), serial: @added, task }, is_before)
  @added += 1
}

type Host {
  node: Node,
  links: List<Link>,  // by receiver
  is_up: Bool = true,
  freeze: Freeze? = none,                   // It lasts through crashes and restarts.
  waiting: List<(Heartbeat, Millis)> = [],  // what has arrived during it, and when
}

type Cluster { hosts: List<Host>, schedule: Schedule, agenda: Agenda, now: Millis = 0 }

// Passes each event to `observe` in order, with its time, and returns the nodes as they ended.
pub fn run<E>(scenario: Scenario, tuning: Tuning, observe: fn(Millis, Event) fails E) -> List<Node>
    uses nothing {
  var cluster = Cluster(scenario, tuning)
  while cluster.agenda.entries.pop(is_before) is some(entry) {
    cluster.now = entry.at
    cluster.perform(entry.task, event => observe(entry.at, event))
  }

  cluster.hosts.map(host => host.node)
}

fn Cluster.new(scenario: Scenario, tuning: Tuning) -> Cluster {
  hosts = List.filled_by(scenario.size, id => Host {
    node: Node(id, scenario.size, tuning),
    links: List.filled_by(
      scenario.size,
      receiver => scenario.network.link(scenario.seed, id, receiver),
    ),
  })

  var cluster = Cluster {
    hosts,
    schedule: Schedule(scenario.incidents),
    agenda: Agenda { end: scenario.duration },
  }

  for id in 0..scenario.size { cluster.start(id) }
  for outage in scenario.plan.outages(scenario.seed, scenario.size, scenario.duration) {
    cluster.agenda.add(outage.start, :crash(outage.node))
    if outage.downtime is some(downtime) {
      cluster.agenda.add(outage.start + downtime, :restart(outage.node))
    }
  }

  for id, incident in scenario.incidents {
    cluster.agenda.add(incident.period().start, :announce_start(id))
    cluster.agenda.add(incident.period().end(), :announce_end(id))
  }

  for freeze in merge_pauses(scenario.incidents) {
    cluster.agenda.add(freeze.start, :freeze(freeze))
    cluster.agenda.add(freeze.end, :wake(freeze.node))
  }

  cluster
}

fn Cluster.start(edit self, id: NodeId) {
  @agenda.add(@now, :send(id, @hosts[id].node.last_sent.incarnation))
  for about in 0..@hosts.size {
    if about != id { @set_timer(id, about) }
  }
}

// Earlier timers aren't canceled, since a check that comes before the deadline does nothing.
fn Cluster.set_timer(edit self, watcher: NodeId, about: NodeId) {
  @agenda.add(@hosts[watcher].node.deadline(about), :check(watcher, about))
}

// It isn't canceled either, and does nothing if the suspicion ends or a pause puts it off.
fn Cluster.set_forget_timer(edit self, watcher: NodeId, about: NodeId) {
  if @hosts[watcher].node.forget_at(about) is some(at) { @agenda.add(at, :forget(watcher, about)) }
}

fn Cluster.perform<E>(edit self, task: Task, emit: fn(Event) fails E) {
  match task {
    :announce_end(incident) => emit(:ended(incident))
    :announce_start(incident) => emit(:started(incident))
    :freeze(freeze) => @hosts[freeze.node].freeze = freeze
    :wake(id) => @wake(id)
    :restart(id) => @restart(id, emit)
    :crash(id) => @crash(id, emit)
    :send(id, incarnation) => @send(id, incarnation, emit)
    :catch_up(id) => @catch_up(id, emit)
    :deliver(heartbeat, receiver) => @deliver(heartbeat, receiver, emit)
    :check(watcher, about) => @check(watcher, about, emit)
    :forget(watcher, about) => @forget(watcher, about, emit)
  }
}

fn Cluster.wake(edit self, id: NodeId) {
  freeze = @hosts[id].freeze.take() else panic("each freeze starts before it ends")
  if not @hosts[id].is_up { return }
  @hosts[id].node.wake(freeze.start, @now)
  @agenda.add(@now, :catch_up(id))
  for about in 0..@hosts.size {
    if about == id { continue }
    if @hosts[id].node.peers[about].is_suspected() {
      @set_forget_timer(id, about)
    } else {
      @set_timer(id, about)
    }
  }
}

fn Cluster.restart<E>(edit self, id: NodeId, emit: fn(Event) fails E) {
  @hosts[id].is_up = true
  @hosts[id].node.restart(@now)
  @start(id)
  emit(:restarted(id, @hosts[id].node.last_sent.incarnation))
}

fn Cluster.crash<E>(edit self, id: NodeId, emit: fn(Event) fails E) {
  require @hosts[id].is_up

  @hosts[id].is_up = false
  @hosts[id].waiting.clear()
  emit(:crashed(id))
}

fn Cluster.send<E>(edit self, id: NodeId, incarnation: Int, emit: fn(Event) fails E) {
  edit host = @hosts[id]

  // A timer dies with its process, even if the node is back before it's due.
  if not host.is_up or host.node.last_sent.incarnation != incarnation { return }
  if host.freeze is some(freeze) {
    @agenda.add(freeze.end, :send(id, incarnation))
    return
  }

  @agenda.add(@now + host.node.tuning.interval, :send(id, incarnation))

  @schedule.advance(@now)
  heartbeat = host.node.next_heartbeat()
  for receiver in 0..host.links.size {
    if receiver == id { continue }
    fate = @schedule.transmit(edit host.links[receiver], id, receiver)
    delivery = Task.deliver(heartbeat, receiver)
    match fate {
      :lost => {}
      :delivered(delay) => @agenda.add(@now + delay, delivery)
      :copied(first, second) => {
        @agenda.add(@now + first, delivery)
        @agenda.add(@now + second, delivery)
      }
    }

    emit(:sent(heartbeat, receiver, fate))
  }
}

fn Cluster.deliver<E>(edit self, heartbeat: Heartbeat, receiver: NodeId, emit: fn(Event) fails E) {
  edit host = @hosts[receiver]
  if not host.is_up {
    emit(:arrived(heartbeat, receiver, :missed))
  } else if host.freeze is not none {
    host.waiting.push((heartbeat, @now))
  } else {
    @hear(heartbeat, receiver, waited: 0, emit)
  }
}

fn Cluster.catch_up<E>(edit self, id: NodeId, emit: fn(Event) fails E) {
  for (heartbeat, arrived_at) in replace(edit @hosts[id].waiting, []) {
    @hear(heartbeat, id, waited: @now - arrived_at, emit)
  }
}

inline fn Cluster.hear<E>(
  edit self,
  heartbeat: Heartbeat,
  receiver: NodeId,
  waited: Millis,
  emit: fn(Event) fails E,
) {
  edit host = @hosts[receiver]
  was_suspected = host.node.peers[heartbeat.sender].is_suspected()
  verdict = host.node.receive(heartbeat, @now, waited)
  if not verdict.counts {
    emit(:arrived(heartbeat, receiver, :ignored(verdict)))
    return
  }

  expected = host.node.expectation(heartbeat.sender)
  emit(:arrived(heartbeat, receiver, :counted(verdict, expected.patience)))
  @agenda.add(expected.deadline, :check(receiver, heartbeat.sender))
  if was_suspected { emit(:cleared(receiver, heartbeat.sender)) }
}

fn Cluster.check<E>(edit self, watcher: NodeId, about: NodeId, emit: fn(Event) fails E) {
  edit host = @hosts[watcher]
  if host.is_up and host.freeze is none and host.node.check(about, @now) is some(score) {
    @set_forget_timer(watcher, about)
    emit(:suspected(watcher, about, score))
  }
}

fn Cluster.forget<E>(edit self, watcher: NodeId, about: NodeId, emit: fn(Event) fails E) {
  edit host = @hosts[watcher]
  if host.is_up and host.freeze is none and host.node.forget_if_due(about, @now) {
    emit(:forgot(watcher, about))
  }
}
