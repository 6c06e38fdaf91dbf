// Works out from a run's pauses when each node is frozen.
import ./incidents { Incident, Pause, is_during }
import ./node { NodeId }
import ./units { Millis }

// A node's pauses that overlap or touch, taken as one.
pub data Freeze { node: NodeId, start: Millis, end: Int }

spec fn is_paused(pauses: [Pause], node: NodeId, now: Int) -> Bool {
  pauses.any(pause => pause.node == node and is_during(pause.period, now))
}

spec fn is_frozen(freezes: [Freeze], node: NodeId, now: Int) -> Bool {
  freezes.any(freeze => freeze.node == node and freeze.start <= now < freeze.end)
}

pub fn merge_pauses(incidents: [Incident]) -> List<Freeze> {
  claim every node: NodeId, now: Int {
    is_frozen(result, node, now) == any incident in incidents {
      incident is :pause(pause) and pause.node == node and is_during(pause.period, now)
    }
  }

  pauses = incidents.filter_map(incident => if incident is :pause(pause) { pause } else { none })
  in_order = pauses.sorted_by(pause => (pause.node, pause.period.start))
  var freezes = List<Freeze>()
  for at, Pause { node, period } in in_order {
    invariant every id: NodeId, now: Int {
      is_frozen(freezes, id, now) == is_paused(in_order[..at], id, now)
    }

    invariant if freezes.last() is some(last) {
      at > 0 and last.node == in_order[at - 1].node and last.start <= in_order[at - 1].period.start
    }

    if edit freezes.last() is some(last) and last.node == node and period.start <= last.end {
      last.end = max(last.end, period.end())
    } else {
      freezes.push(Freeze { node, start: period.start, end: period.end() })
    }
  }

  freezes
}
