// What bursts and partitions cover, and that they reach nothing else.
part of schedule

spec fn is_in_burst(incidents: [Incident], sender: NodeId, receiver: NodeId, now: Int) -> Bool {
  any incident in incidents {
    incident is :burst(burst)
      and is_during(burst.period, now)
      and (burst.override.sender else sender) == sender
      and (burst.override.receiver else receiver) == receiver
  }
}

spec fn is_across_partition(
  incidents: [Incident],
  sender: NodeId,
  receiver: NodeId,
  now: Int,
) -> Bool {
  any incident in incidents {
    incident is :partition(partition)
      and is_during(partition.period, now)
      and partition.nodes.has(sender) != partition.nodes.has(receiver)
  }
}

// The link is left just as it would be with no incidents, so the same holds of the next heartbeat.
pub fn only_covered_heartbeats_change(
  schedule: Schedule,
  link: Link,
  sender: NodeId,
  receiver: NodeId,
) -> ProofOnly<Bool> {
  claim result

  var stormy = copy link, calm = copy link
  fate = schedule.transmit(edit stormy, sender, receiver)
  usual = calm.transmit()
  proof_only(
    identical(stormy, calm)
      and (fate == usual
        or is_in_burst(schedule.incidents, sender, receiver, schedule.now)
        or is_across_partition(schedule.incidents, sender, receiver, schedule.now))
  )
}
