// The trouble that a run is put through, and when.
part incident_text

import ./network { Override }
import ./node { NodeId, read_id }
import ./units { Millis, PositiveMillis, format_time, read_time }

// It's over at `end()`, which may be after the run is.
pub data Period { start: Millis, length: PositiveMillis }

pub fn Period.end(self) -> Int { @start + @length }

pub spec fn is_during(period: Period, now: Int) -> Bool { 0 <= now - period.start < period.length }

pub data Burst { override: Override, period: Period }

// Cuts the listed nodes off from the rest. They stay in the order given.
pub data Partition { nodes: List<NodeId>, period: Period } where not nodes.is_empty()

pub fn Partition.cuts(self, sender: NodeId, receiver: NodeId) -> Bool {
  @nodes.has(sender) != @nodes.has(receiver)
}

pub data Pause { node: NodeId, period: Period }

pub type Incident = burst(Burst) | partition(Partition) | pause(Pause)

pub fn Incident.period(self) -> Period {
  match self {
    :burst(burst) => burst.period
    :partition(partition) => partition.period
    :pause(pause) => pause.period
  }
}

// Whether it troubles the link between two different nodes.
pub fn Incident.has_link(self, sender: NodeId, receiver: NodeId) -> Bool {
  match self {
    :burst(burst) => burst.override.covers(sender, receiver)
    :partition(partition) => partition.cuts(sender, receiver)
    :pause(pause) => pause.node == sender
  }
}

// An incident's position in its run's list, which is `Scenario.incidents`.
pub type IncidentId = Size
