import ./network { Conditions, Network }

fn burst(text: Str) -> Incident { :burst(Burst.read(text) else panic("it's well formed")) }

fn partition(text: Str) -> Incident {
  :partition(Partition.read(text) else panic("it's well formed"))
}

// The fates of the heartbeats that are sent in the first 6 ms, one in each.
fn fates(incidents: [Incident], sender: NodeId, receiver: NodeId) -> List<Fate> {
  network = Network {
    conditions: Conditions { delay: 1 },
    overrides: [Override { sender: 2, receiver: none, changes: [:delay(2)] }],
  }

  var link = network.link(1, sender, receiver), schedule = Schedule(incidents)
  List.filled_by(6, now => {
    schedule.advance(now)
    schedule.transmit(edit link, sender, receiver)
  })
}

test "a burst outranks --link, from its start until just before its end, on its own links" {
  incidents = [burst("2-0:delay=9ms@2ms+3ms")]
  expect fates(incidents, 2, 0) == [2, 2, 9, 9, 9, 2].map(delay => Fate.delivered(delay))
  expect fates(incidents, 2, 1) == fates([], 2, 1)
  expect fates(incidents, 0, 2) == fates([], 0, 2)
}

test "where bursts overlap, the last given wins for each setting that it names" {
  bursts = [burst("all-all:delay=7ms,repeat=100@2ms+2ms"), burst("0-1:delay=5ms@1ms+2ms")]
  expect fates(bursts, 0, 1)[..5]
    == [:delivered(1), :delivered(5), :repeated(5, 5), :repeated(7, 7), :delivered(1)]
}

test "a burst reads back from its text" (written: Burst) {
  expect Burst.read("{written}") == written
}

test "what a burst's text may be" {
  expect "{burst("2-all:loss=40,jitter=2s@5m+1m")}" == "burst 2-all:loss=40.00,jitter=2s@5m0s+1m0s"
  times = each("", "@", "@1s", "@1s+", "@+1s", "@1s+0s", "@-1s+1s", "@1s+1us", "@1s+1s@1s+1s")
  expect Burst.read("0-1:loss=1{times}") is none
  expect Burst.read("{each("", "0-1", "0-1:", "0-1:loss=101")}@1s+1s") is none
}

test "a partition loses what's sent across it either way, whatever a burst says" {
  incidents = [burst("all-all:loss=0@0s+1s"), partition("2,0@2ms+3ms")]
  (sender, receiver) = each((0, 1), (1, 0), (2, 3), (3, 2))
  expect fates(incidents, sender, receiver).map(fate => fate is :lost)
    == [false, false, true, true, true, false]
  expect not fates(incidents, 0, 2).has(:lost) and not fates(incidents, 1, 3).has(:lost)
}

test "a partition reads back from its text" (written: Partition) {
  expect Partition.read("{written}") == written
}

test "what a partition's text may be" {
  expect "{partition("2,0@600s+30s")}" == "partition 2,0@10m0s+30s"
  expect Partition.read("{each("", ",", "0,", "all", "-1", "0-1")}@1s+1s") is none
  expect Partition.read(each("0,1", "0,1@1s", "0,1@1s+0s")) is none
}

fn pause(text: Str) -> Incident { :pause(Pause.read(text) else panic("it's well formed")) }

test "a node's pauses that overlap or touch freeze it as one" {
  pauses = ["1@5ms+1ms", "0@4ms+2ms", "0@7ms+1ms", "0@1ms+3ms", "0@2ms+1ms", "1@2ms+7ms"].map(pause)
  expect merge_pauses(pauses) == [
    Freeze { node: 0, start: 1, end: 6 },
    Freeze { node: 0, start: 7, end: 8 },
    Freeze { node: 1, start: 2, end: 9 },
  ]
}

test "a pause reads back from its text" (written: Pause) {
  expect Pause.read("{written}") == written
}
