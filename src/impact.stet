// Measures what each incident did to the links that it troubled. A link is troubled from the
// incident's start until its watcher counts a heartbeat that was sent at or after its end.
import ./cluster { Event }
import ./incidents { Incident, IncidentId }
import ./node { Heartbeat, NodeId }
import ./peer { Stamp }
import ./units { Millis }

pub data Impact {
  incident: Incident,
  suspicions: Int = 0,         // the false ones that began on a troubled link
  first_after: Int? = none,    // from the incident's start to the first of those
  patience_left: Int? = none,  // the most that a link had as its trouble ended
}

pub type ImpactMeter {
  pub readonly impacts: List<Impact>,  // by incident

  // By watcher and then peer. A link's incidents are in the order in which they end, so those that
  // a heartbeat settles are at the front.
  troubled: Map<(NodeId, NodeId), List<IncidentId>> = Map(),

  // A heartbeat doesn't say when it was sent, but a node's stamps only rise. So each incident that
  // ends keeps the last stamp that each node had sent by then.
  last_sent: List<Stamp>,
  sent_by_end: Map<IncidentId, List<Stamp>> = Map(),
}

pub fn ImpactMeter.new(cluster_size: Size, incidents: [Incident]) -> ImpactMeter {
  ImpactMeter {
    impacts: incidents.map(incident => Impact { incident }),
    last_sent: List.filled(cluster_size, Stamp { incarnation: 1, sequence: 0 }),
  }
}

// `is_up` says which nodes are up.
pub fn ImpactMeter.observe(edit self, now: Millis, event: Event, is_up: [Bool]) {
  match event {
    :started(id) => @start(id)
    :ended(id) => @sent_by_end[id] = @last_sent
    :sent(heartbeat, _, _) => @last_sent[heartbeat.sender] = heartbeat.stamp
    :arrived(heartbeat, watcher, :counted(_, patience)) =>
      @end_trouble(heartbeat, watcher, patience)
    :suspected(watcher, about, _) => if is_up[about] { @count_suspicion(watcher, about, now) }
    :crashed(_) | :restarted(_, _) | :arrived(_, _, _) | :cleared(_, _) | :forgot(_, _) => {}
  }
}

fn ImpactMeter.start(edit self, id: IncidentId) {
  end = @impacts[id].incident.period().end()
  for sender in 0..@last_sent.size {
    for watcher in 0..@last_sent.size {
      if watcher != sender and @impacts[id].incident.has_link(sender, watcher) {
        edit incidents = @troubled.get_or_insert((watcher, sender), [])
        at = incidents.partition_point(other => @impacts[other].incident.period().end() <= end)
        incidents.insert(at, id)
      }
    }
  }
}

fn ImpactMeter.count_suspicion(edit self, watcher: NodeId, about: NodeId, now: Millis) {
  incidents = @troubled.get((watcher, about)) else return
  for id in incidents {
    edit impact = @impacts[id]
    impact.suspicions += 1
    if impact.first_after is none { impact.first_after = now - impact.incident.period().start }
  }
}

fn ImpactMeter.end_trouble(edit self, heartbeat: Heartbeat, watcher: NodeId, patience: Int) {
  edit incidents = @troubled.get((watcher, heartbeat.sender)) else return
  var settled = 0
  for id in incidents {
    stamps = @sent_by_end.get(id) else break
    if heartbeat.stamp <= stamps[heartbeat.sender] { break }
    @impacts[id].patience_left = max(@impacts[id].patience_left else patience, patience)
    settled += 1
  }

  if settled == incidents.size {
    _ = @troubled.swap_remove((watcher, heartbeat.sender))
  } else if settled > 0 {
    incidents.remove_range(0, settled)
  }
}
