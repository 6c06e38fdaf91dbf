// The trouble that a run is put through, and when.
part proofs/incidents

import ./network { Change, Fate, Link, Override }
import ./node { NodeId, read_id }
import ./units { Millis, PositiveMillis, format_time, read_time }

// It's over at `end()`, which may be after the run is.
pub data Period { start: Millis, length: PositiveMillis }

pub fn Period.end(self) -> Int { @start + @length }

pub Period is Shown {
  fn text(self) -> Text { "{format_time(@start)}+{format_time(@length)}" }
}

// Reads WHAT@START+LENGTH, and leaves WHAT to the caller.
fn cut_period(text: Str) -> (Str, Period)? {
  (what, some(times)) = text.cut('@') else return none
  (start, some(length)) = times.cut('+') else return none
  (
    what,
    Period { start: try read_time(start), length: try PositiveMillis.of(try read_time(length)) },
  )
}

pub data Burst { override: Override, period: Period }

pub Burst is Shown {
  fn text(self) -> Text { "{@override}@{@period}" }
}

pub Burst is FromText {
  misfit =
    "must be FROM-TO:NAME=VALUE,...@START+LENGTH with a length above 0, such as 2-all:loss=40@5m+1m"

  fn read(text: Str) -> Burst? {
    (override, period) = try cut_period(text)
    Burst { override: try Override.read(override), period }
  }
}

// Cuts the listed nodes off from the rest. They stay in the order given.
pub data Partition { nodes: List<NodeId>, period: Period } where not nodes.is_empty()

pub Partition is Shown {
  fn text(self) -> Text { "{@nodes.map(id => "{id}").join(",")}@{@period}" }
}

pub Partition is FromText {
  misfit = "must be NODE,...@START+LENGTH with a length above 0, such as 0,1@10m+30s"

  fn read(text: Str) -> Partition? {
    (ids, period) = try cut_period(text)
    var nodes = List<NodeId>()
    for id in ids.split(',') { nodes.push(try read_id(id)) }
    Partition { nodes, period }
  }
}

fn Partition.cuts(self, sender: NodeId, receiver: NodeId) -> Bool {
  @nodes.has(sender) != @nodes.has(receiver)
}

pub data Pause { node: NodeId, period: Period }

pub Pause is Shown {
  fn text(self) -> Text { "{@node}@{@period}" }
}

pub Pause is FromText {
  misfit = "must be NODE@START+LENGTH with a length above 0, such as 2@90s+4s"

  fn read(text: Str) -> Pause? {
    (id, period) = try cut_period(text)
    Pause { node: try read_id(id), period }
  }
}

pub type Incident = burst(Burst) | partition(Partition) | pause(Pause)

// With two dashes in front, it's the option that gives this incident.
pub Incident is Shown {
  fn text(self) -> Text {
    match self {
      :burst(burst) => "burst {burst}"
      :partition(partition) => "partition {partition}"
      :pause(pause) => "pause {pause}"
    }
  }
}

pub fn Incident.period(self) -> Period {
  match self {
    :burst(burst) => burst.period
    :partition(partition) => partition.period
    :pause(pause) => pause.period
  }
}

// Whether it troubles the link between two different nodes.
pub fn Incident.has_link(self, sender: NodeId, receiver: NodeId) -> Bool {
  match self {
    :burst(burst) => burst.override.covers(sender, receiver)
    :partition(partition) => partition.cuts(sender, receiver)
    :pause(pause) => pause.node == sender
  }
}

// An incident's position in its run's list, which is `Scenario.incidents`.
pub type IncidentId = Size

// Follows the bursts and partitions through a run, so that sending a heartbeat costs nothing for
// those that are over or still to come, or for pauses.
pub type Schedule {
  incidents: List<Incident>,  // by id
  now: Millis = 0,
  upcoming: List<IncidentId>,  // with the next to start at the end
  current: List<IncidentId>,   // in the order given, since the last burst wins
}
  claim every id in @upcoming {
    id < @incidents.size and @incidents[id].period().start > @now
  }
  claim every id in @current {
    id < @incidents.size and is_during(@incidents[id].period(), @now)
  }
  claim every i in 0..@upcoming.size, j in i..@upcoming.size {
    @incidents[@upcoming[i]].period().start >= @incidents[@upcoming[j]].period().start
  }

  // No pause is followed, and no burst or partition is dropped before it's over.
  claim every id, incident in @incidents {
    is_followed = @current.has(id) or @upcoming.has(id)
    if incident is :pause(_) {
      not is_followed
    } else {
      is_followed or incident.period().end() <= @now
    }
  }

// It starts at time 0.
pub fn Schedule.new(incidents: [Incident]) -> Schedule {
  claim result.now == 0
  claim result.incidents == incidents

  ids = List.filled_by(incidents.size, id => IncidentId(id))
  followed = ids.filter(id => incidents[id] is not :pause(_))
  current = followed.filter(id => incidents[id].period().start == 0)
  later = followed.filter(id => incidents[id].period().start > 0)
  upcoming = later.sorted_by(id => -incidents[id].period().start)
  Schedule { incidents, upcoming, current }
}

pub fn Schedule.advance(edit self, now: Millis) {
  require now >= @now

  claim @now == now and @incidents == old @incidents

  while @upcoming.last() is some(next) and @incidents[next].period().start <= now {
    @current.insert(@current.partition_point(id => id < next), next)
    _ = @upcoming.pop()
  }

  @current.retain(id => now < @incidents[id].period().end())
  @now = now
}

// What becomes of a heartbeat that's sent now on `link`, which joins those two nodes.
pub fn Schedule.transmit(self, edit link: Link, sender: NodeId, receiver: NodeId) -> Fate {
  claim if is_across_partition(@incidents, sender, receiver, @now) { result is :lost }

  var changes = List<Change>(), is_cut = false
  for id in @current {
    invariant changes.is_empty() or is_in_burst(@incidents, sender, receiver, @now)

    if @incidents[id] is :burst(burst) {
      if burst.override.covers(sender, receiver) { changes.extend(burst.override.changes) }
    } else if @incidents[id] is :partition(partition) and partition.cuts(sender, receiver) {
      is_cut = true
      break
    }
  }

  // The link makes its draw even if it's cut, so that later heartbeats get theirs.
  fate = link.transmit(changes)
  if is_cut { :lost } else { fate }
}

// A node's pauses that overlap or touch, taken as one.
pub data Freeze { node: NodeId, start: Millis, end: Int }

pub fn merge_pauses(incidents: [Incident]) -> List<Freeze> {
  claim every node: NodeId, now: Int {
    is_frozen(result, node, now) == any incident in incidents {
      incident is :pause(pause) and pause.node == node and is_during(pause.period, now)
    }
  }

  pauses = incidents.filter_map(incident => if incident is :pause(pause) { pause } else { none })
  in_order = pauses.sorted_by(pause => (pause.node, pause.period.start))
  var freezes = List<Freeze>()
  for at, Pause { node, period } in in_order {
    invariant every id: NodeId, now: Int {
      is_frozen(freezes, id, now) == is_paused(in_order[..at], id, now)
    }

    invariant if freezes.last() is some(last) {
      at > 0 and last.node == in_order[at - 1].node and last.start <= in_order[at - 1].period.start
    }

    if edit freezes.last() is some(last) and last.node == node and period.start <= last.end {
      last.end = max(last.end, period.end())
    } else {
      freezes.push(Freeze { node, start: period.start, end: period.end() })
    }
  }

  freezes
}
