const tuning = Tuning { interval: 1000, threshold: 8, margin: 200, window: 3, warm_up: 2 }

fn stamp(incarnation: Int, sequence: Int) -> Stamp { Stamp { incarnation, sequence } }
fn Peer.recent_gaps(self) -> List<Int> { @window.gaps.map(gap => gap) }

// A peer in its second incarnation, which was heard at 1s, 2s and 3s.
fn steady_peer() -> Peer {
  var peer = Peer(tuning, 0)
  for sequence in 1..=3 { _ = peer.hear(stamp(2, sequence), sequence * 1000) }
  peer
}

test "stale heartbeats don't clear a suspicion or touch the gaps" {
  var peer = steady_peer()
  expect peer.check(tuning, 6000)
  expect peer.hear(stamp(2, 3), 6000) == :repeated
  expect peer.hear(stamp(2, 1), 6000) == :outdated
  expect peer.hear(stamp(1, 999), 6000) == :superseded
  expect peer.is_suspected() and peer.score(tuning, 6000) == 10
  expect peer.recent_gaps() == [1000, 1000]
}

test "a peer's restart keeps the link's history, and its downtime isn't a gap" {
  var peer = steady_peer()
  expect peer.hear(stamp(3, 1), 60_000) == :restarted
  expect peer.hear(stamp(3, 2), 61_100) == :fresh
  expect peer.recent_gaps() == [1000, 1000, 1100]
}

test "the watcher's own downtime isn't a gap, and it still knows what's stale" {
  var peer = steady_peer()
  peer.start_over(60_000)
  expect peer.hear(stamp(1, 9), 60_100) == :superseded
  expect peer.hear(stamp(2, 3), 60_200) == :repeated
  expect peer.hear(stamp(2, 61), 61_000) == :fresh
  expect peer.recent_gaps() == []
}

test "lost heartbeats make one long gap" {
  var peer = steady_peer()
  expect peer.hear(stamp(2, 6), 6000) == :fresh
  expect peer.recent_gaps() == [1000, 1000, 3000]
}

test "a suspicion starts once, at the deadline, and a fresh heartbeat ends it" {
  var peer = steady_peer()
  expect peer.deadline(tuning) == 5601
  expect not peer.check(tuning, 5600) and peer.check(tuning, 5601) and not peer.check(tuning, 5602)
  expect peer.hear(stamp(2, 4), 7000) == :fresh and not peer.is_suspected()
}

test "a peer that was never heard is suspected too" {
  var peer = Peer(tuning, 500)
  expect not peer.check(tuning, 11_100) and peer.check(tuning, 11_101)
}

test "a silence stands still during the watcher's pause, but a gap runs on" {
  var peer = steady_peer()
  peer.wake(3500, 60_000)
  expect peer.deadline(tuning) == 5601 + 56_500
  expect peer.hear(stamp(2, 60), 60_000) == :fresh and peer.recent_gaps() == [1000, 1000, 57_000]
  expect peer.hear(stamp(2, 61), 60_900) == :fresh and peer.recent_gaps() == [1000, 57_000, 900]
}

test "a heartbeat that waited has its gaps timed by its arrival, and its silence from waking" {
  var peer = steady_peer()
  expect peer.check(tuning, 6000)
  peer.wake(6500, 9000)
  expect peer.hear(stamp(2, 3), 9000, waited: 2400) == :repeated and peer.is_suspected()
  expect peer.hear(stamp(2, 7), 9000, waited: 2000) == :fresh and not peer.is_suspected()
  expect peer.hear(stamp(2, 8), 9000, waited: 800) == :fresh and peer.silent_since == 9000
  expect peer.hear(stamp(2, 9), 9100) == :fresh and peer.recent_gaps() == [4000, 1200, 900]
}

test "a watcher that restarts during its pause counts each silence from waking" {
  var peer = steady_peer()
  peer.start_over(5000)
  peer.wake(4000, 9000)
  expect peer.silent_since == 9000
}

const forgetful = Tuning { ..tuning, forget_after: 5000 }

// It was suspected at 6s, and forgotten at 11s.
fn forgotten_peer() -> Peer {
  var peer = steady_peer()
  expect peer.check(forgetful, 6000) and peer.forget_if_due(forgetful, 11_000)
  peer
}

test "a peer is forgotten once, when its suspicion has lasted long enough, and stays suspected" {
  var peer = steady_peer()
  expect not peer.forget_if_due(forgetful, 60_000)
  expect peer.check(forgetful, 6000) and peer.forget_at(forgetful) == 11_000
  expect not peer.forget_if_due(tuning, 60_000) and not peer.forget_if_due(forgetful, 10_999)
  expect peer.forget_if_due(forgetful, 11_000) and peer.is_suspected()
  expect peer.estimate(forgetful) == Peer(forgetful, 0).estimate(forgetful)
  expect not peer.check(forgetful, 60_000) and not peer.forget_if_due(forgetful, 70_000)
}

test "the silence in which a peer was forgotten isn't a gap, and the next one is" {
  var peer = forgotten_peer()
  expect peer.hear(stamp(2, 20), 20_000) == :fresh and not peer.is_suspected()
  expect peer.recent_gaps() == []
  expect peer.hear(stamp(2, 21), 21_100) == :fresh and peer.recent_gaps() == [1100]
}

test "a forgotten peer's stale heartbeats are still stale" {
  var peer = forgotten_peer()
  expect peer.hear(stamp(2, 3), 12_000) == :repeated
  expect peer.hear(stamp(2, 1), 12_000) == :outdated
  expect peer.hear(stamp(1, 999), 12_000) == :superseded
  expect peer.is_suspected()
}

test "each suspicion is timed from its own start, and without the watcher's pauses" {
  var peer = steady_peer()
  expect peer.check(forgetful, 6000)
  expect peer.hear(stamp(3, 1), 7000) == :restarted and peer.forget_at(forgetful) is none
  expect peer.check(forgetful, 10_000) and peer.forget_at(forgetful) == 15_000
  peer.wake(12_000, 42_000)
  expect peer.forget_at(forgetful) == 45_000
}

type Few = Int where 1 <= it <= 4
type Step = arrive(incarnation: Few, sequence: Few) | wait(u16) | restart_watcher

test "a peer agrees with a log of all that arrived" (steps: List<Step>) {
  var peer = Peer(tuning, 0), now = 0
  var all_stamps = List<(Int, Int)>()
  var counted = List<(Int, Int)>()  // the incarnation and time of each, since the watcher started
  for step in steps {
    match step {
      :wait(time) => now += time
      :restart_watcher => {
        peer.start_over(now)
        counted.clear()
      }
      :arrive(incarnation, sequence) => {
        is_new = all_stamps.all(((i, s)) => i < incarnation or (i == incarnation and s < sequence))
        expect peer.hear(stamp(incarnation, sequence), now).counts == is_new
        all_stamps.push((incarnation, sequence))
        if is_new { counted.push((incarnation, now)) }
      }
    }

    var expected = List<Int>()
    for at in 1..counted.size {
      if counted[at].0 == counted[at - 1].0 { expected.push(counted[at].1 - counted[at - 1].1) }
    }

    expect peer.recent_gaps() == expected.last_items(3)
    if counted.last() is some((_, time)) { expect peer.silent_since == time }
  }
}
