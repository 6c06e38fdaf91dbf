// Applies a run's bursts and partitions to the heartbeats that are sent.
part proofs/schedule

import ./incidents { Incident, IncidentId, is_during }
import ./network { Change, Fate, Link }
import ./node { NodeId }
import ./units { Millis }

// Follows the bursts and partitions through a run, so that sending a heartbeat costs nothing for
// those that are over or still to come, or for pauses.
pub type Schedule {
  incidents: List<Incident>,  // by id
  now: Millis = 0,
  upcoming: List<IncidentId>,  // with the next to start at the end
  current: List<IncidentId>,   // in the order given, since the last burst wins
}
  claim every id in @upcoming {
    id < @incidents.size and @incidents[id].period().start > @now
  }
  claim every id in @current {
    id < @incidents.size and is_during(@incidents[id].period(), @now)
  }
  claim every i in 0..@upcoming.size, j in i..@upcoming.size {
    @incidents[@upcoming[i]].period().start >= @incidents[@upcoming[j]].period().start
  }

  // No pause is followed, and no burst or partition is dropped before it's over.
  claim every id, incident in @incidents {
    is_followed = @current.has(id) or @upcoming.has(id)
    if incident is :pause(_) {
      not is_followed
    } else {
      is_followed or incident.period().end() <= @now
    }
  }

// It starts at time 0.
pub fn Schedule.new(incidents: [Incident]) -> Schedule {
  claim result.now == 0
  claim result.incidents == incidents

  ids = List.filled_by(incidents.size, id => IncidentId(id))
  followed = ids.filter(id => incidents[id] is not :pause(_))
  current = followed.filter(id => incidents[id].period().start == 0)
  later = followed.filter(id => incidents[id].period().start > 0)
  upcoming = later.sorted_by(id => -incidents[id].period().start)
  Schedule { incidents, upcoming, current }
}

pub fn Schedule.advance(edit self, now: Millis) {
  require now >= @now

  claim @now == now and @incidents == old @incidents

  while @upcoming.last() is some(next) and @incidents[next].period().start <= now {
    @current.insert(@current.partition_point(id => id < next), next)
    _ = @upcoming.pop()
  }

  @current.retain(id => now < @incidents[id].period().end())
  @now = now
}

// What becomes of a heartbeat that's sent now on `link`, which joins those two nodes.
pub fn Schedule.transmit(self, edit link: Link, sender: NodeId, receiver: NodeId) -> Fate {
  claim if is_across_partition(@incidents, sender, receiver, @now) { result is :lost }

  var changes = List<Change>(), is_cut = false
  for id in @current {
    invariant changes.is_empty() or is_in_burst(@incidents, sender, receiver, @now)

    if @incidents[id] is :burst(burst) {
      if burst.override.covers(sender, receiver) { changes.extend(burst.override.changes) }
    } else if @incidents[id] is :partition(partition) and partition.cuts(sender, receiver) {
      is_cut = true
      break
    }
  }

  // The link makes its draw even if it's cut, so that later heartbeats get theirs.
  fate = link.transmit(changes)
  if is_cut { :lost } else { fate }
}
