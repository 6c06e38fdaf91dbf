fn outage(node: NodeId, start: Millis, downtime: PositiveMillis? = none) -> Outage {
  Outage { node, start, downtime }
}

test "a node can't crash while it's down" {
  expect find_overlap([]) is none
  expect find_overlap([outage(0, 30), outage(1, 15), outage(0, 10, 20)]) is none
  expect find_overlap([outage(0, 29), outage(1, 15), outage(0, 10, 20)]) == outage(0, 29)
  expect find_overlap([outage(0, 10), outage(0, 900, 1)]) == outage(0, 900, 1)
  expect find_overlap([outage(0, 10, 5), outage(0, 10, 5)]) is not none
}

type Short = Int where 1 <= it <= 50

test "random outages never overlap, and start within the run" (seed: Int, up: Short, down: Short) {
  outages = Plan.random(up, down).outages(seed, 3, 500)
  expect find_overlap(outages) is none and outages.all(each => 0 < each.start < 500)
  expect [0, 1, 2].all(node => outages.any(each => each.node == node))
}

test "random outages have the means that were asked for" {
  outages = Plan.random(900, 100).outages(1, 1, 10_000_000)
  expect 9800 < outages.size < 10_200
  expect 980_000 < outages.filter_map(each => each.downtime).sum() < 1_020_000
}

test "an outage reads back from its text" (written: Outage) {
  expect Outage.read("{written}") == written
}

test "what an outage's text may be" {
  expect Outage.read("2@90s+15s") == outage(2, 90_000, 15_000)
  expect Outage.read("0@0s") == outage(0, 0)
  expect Outage.read(each("", "2", "2@", "@1s", "-1@1s", "2@-1s", "2@1s+", "2@1s+0s", "2@1us"))
    is none
}

test "no two seeds or nodes share their crashes" {
  var seen = Set<List<Millis>>()
  for seed in -10..10 {
    outages = Plan.random(1000, 100).outages(seed, 4, 10_000)
    for node in 0..4 {
      expect seen.add(outages.filter(each => each.node == node).map(each => each.start))
    }
  }
}

test "random outages go on to the run's last millisecond" {
  plan = Plan.random(1, 1)  // Every uptime and downtime is then exactly 1 ms.
  expect plan.outages(1, 1, 4) == [outage(0, 1, 1), outage(0, 3)]
  expect plan.outages(1, 1, 5) == [outage(0, 1, 1), outage(0, 3, 1)]
}
