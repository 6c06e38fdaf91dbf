const tuning = Tuning { interval: 1000, threshold: 8, margin: 200, window: 10, warm_up: 2 }

test "the sequence number starts again with each incarnation" {
  var node = Node(0, 2, tuning)
  expect node.next_heartbeat().stamp == Stamp { incarnation: 1, sequence: 1 }
  expect node.next_heartbeat().stamp == Stamp { incarnation: 1, sequence: 2 }
  node.restart(5000)
  expect node.next_heartbeat().stamp == Stamp { incarnation: 2, sequence: 1 }
}

test "after the same silence, a steady peer is suspected and an erratic one isn't" {
  var watcher = Node(0, 3, tuning), steady = Node(1, 3, tuning), erratic = Node(2, 3, tuning)
  for time in [1000, 2000, 3000] { _ = watcher.receive(steady.next_heartbeat(), time) }
  for time in [1000, 1500, 3000] { _ = watcher.receive(erratic.next_heartbeat(), time) }
  expect watcher.check(steady.id, 7000) == 15
  expect watcher.check(erratic.id, 7000) is none
  expect watcher.deadline(erratic.id) == 9601
}

test "a dead process's last heartbeat can't revive it, even after the watcher restarts" {
  var watcher = Node(0, 2, tuning), sender = Node(1, 2, tuning)
  delayed = sender.next_heartbeat()
  sender.restart(100)
  expect watcher.receive(sender.next_heartbeat(), 200) == :fresh
  watcher.restart(300)
  expect watcher.check(sender.id, 20_000) is not none
  expect watcher.receive(delayed, 20_001) == :superseded
  expect watcher.peers[sender.id].is_suspected()
}

test "a node wakes with its incarnation and its suspicions, and with each deadline put off" {
  var watcher = Node(0, 3, tuning), sender = Node(1, 3, tuning)
  _ = watcher.receive(sender.next_heartbeat(), 10_000)
  expect watcher.check(2, 10_601) is not none
  watcher.wake(11_000, 15_000)
  expect watcher.deadline(sender.id) == 20_601 + 4000 and watcher.peers[2].is_suspected()
  expect watcher.next_heartbeat().stamp == Stamp { incarnation: 1, sequence: 1 }
}

test "a node forgets a peer that it never heard, unless it restarts first" {
  var watcher = Node(0, 3, Tuning { ..tuning, forget_after: 2000 })
  expect watcher.check(1, 10_601) is not none and watcher.check(2, 11_000) is not none
  expect watcher.forget_if_due(1, 12_601) and watcher.forget_at(2) == 13_000
  watcher.restart(12_700)
  expect not watcher.forget_if_due(2, 13_000)
}
