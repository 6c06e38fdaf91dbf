import ./incidents { burst, partition }
import ./network { Conditions, Network, Override }

// The fates of the heartbeats that are sent in the first 6 ms, one in each.
fn fates(incidents: [Incident], sender: NodeId, receiver: NodeId) -> List<Fate> {
  network = Network {
    conditions: Conditions { delay: 1 },
    overrides: [Override { sender: 2, receiver: none, changes: [:delay(2)] }],
  }

  var link = network.link(1, sender, receiver), schedule = Schedule(incidents)
  List.filled_by(6, now => {
    schedule.advance(now)
    schedule.transmit(edit link, sender, receiver)
  })
}

test "a burst outranks --link, from its start until just before its end, on its own links" {
  incidents = [burst("2-0:delay=9ms@2ms+3ms")]
  expect fates(incidents, 2, 0) == [2, 2, 9, 9, 9, 2].map(delay => Fate.delivered(delay))
  expect fates(incidents, 2, 1) == fates([], 2, 1)
  expect fates(incidents, 0, 2) == fates([], 0, 2)
}

test "where bursts overlap, the last given wins for each setting that it names" {
  bursts = [burst("all-all:delay=7ms,repeat=100@2ms+2ms"), burst("0-1:delay=5ms@1ms+2ms")]
  expect fates(bursts, 0, 1)[..5]
    == [:delivered(1), :delivered(5), :copied(5, 5), :copied(7, 7), :delivered(1)]
}

test "a partition loses what's sent across it either way, whatever a burst says" {
  incidents = [burst("all-all:loss=0@0s+1s"), partition("2,0@2ms+3ms")]
  (sender, receiver) = each((0, 1), (1, 0), (2, 3), (3, 2))
  expect fates(incidents, sender, receiver).map(fate => fate is :lost)
    == [false, false, true, true, true, false]
  expect not fates(incidents, 0, 2).has(:lost) and not fates(incidents, 1, 3).has(:lost)
}
