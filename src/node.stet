// The rules that each node follows. A node has no clock or network of its own. Whoever runs it:
// - sends its `next_heartbeat` to every peer, once each interval
// - passes it each heartbeat that arrives
// - has it `check` a peer when that peer's `deadline` comes
// - has it `forget_if_due` a suspected peer when that peer's `forget_at` comes
// - does none of those while it's paused, and then has it `wake`, and passes it what has waited,
//   in order, with how long each did
part proofs/node

import ./gaps
import ./peer {
  Expectation, Peer, Stamp, Verdict, has_same_history, is_after, is_forgotten_from, is_stale,
  is_woken_from,
}
import ./suspicion { Score, Tuning }
import ./units { Millis }

pub type NodeId = Size

pub fn read_id(text: Str) -> NodeId? { NodeId.of(try text.parse_digits(10)) }

pub data Heartbeat { sender: NodeId, stamp: Stamp }

pub type Node {
  pub readonly id: NodeId,
  pub readonly tuning: Tuning,
  pub readonly last_sent: Stamp = Stamp { incarnation: 1, sequence: 0 },

  // By id. The node's own entry is never used.
  pub readonly peers: List<Peer>,
}
  claim every watched in @peers { watched.window.capacity == @tuning.window }
  claim every method { @id == old @id and @tuning == old @tuning }

  // A node keeps each peer's newest stamp, even when it restarts or forgets that peer.
  claim every method {
    @peers.size == old @peers.size and every at in 0..@peers.size {
      if (old @peers)[at].newest is some(known) { is_stale(known, @peers[at].newest) }
    }
  }

  // Its own stamps never go back.
  claim every method { not is_after(old @last_sent, @last_sent) }

// Whether a node that started at `start` has yet to hear from a peer, or to suspect it.
pub spec fn is_unheard_since(watched: Peer, start: Int) -> Bool {
  watched.silent_since == start
    and watched.window.gaps.size == 0
    and watched.gap_start is none
    and not watched.is_suspected()
}

// A node of a cluster whose ids run from 0 to `cluster_size - 1`. It starts at time 0.
pub fn Node.new(id: NodeId, cluster_size: Size, tuning: Tuning) -> Node {
  require id < cluster_size

  claim never panics
  claim result.id == id and result.tuning == tuning and result.peers.size == cluster_size
  claim result.last_sent.incarnation == 1
  claim every watched in result.peers { is_unheard_since(watched, 0) and watched.newest is none }

  Node { id, tuning, peers: List.filled(cluster_size, Peer(tuning, 0)) }
}

// Whether `id` is another node of the cluster, whose silence had begun by `now`.
fn Node.can_watch(self, id: NodeId, now: Millis) -> Bool {
  id != @id and id < @peers.size and now >= @peers[id].silent_since
}

pub fn Node.next_heartbeat(edit self) -> Heartbeat {
  require @last_sent.sequence < Int.max_value()

  claim never panics
  claim result.sender == @id and result.stamp == @last_sent
  claim is_after(@last_sent, old @last_sent)
  claim @last_sent.incarnation == old @last_sent.incarnation
  claim identical(self, Node { ..old self, last_sent: @last_sent })

  @last_sent.sequence += 1
  Heartbeat { sender: @id, stamp: @last_sent }
}

// `waited` is how long ago the heartbeat arrived, if the node was paused then.
pub fn Node.receive(edit self, heartbeat: Heartbeat, now: Millis, waited: Millis = 0) -> Verdict {
  require @can_watch(heartbeat.sender, now), @peers[heartbeat.sender].is_in_turn(now - waited)

  claim never panics

  spec sender = heartbeat.sender
  spec before = (old @peers)[sender]
  claim result.counts == not is_stale(heartbeat.stamp, before.newest)
  claim is_stale(heartbeat.stamp, @peers[sender].newest)

  // A stale heartbeat changes nothing at all, and any other ends the silence and the suspicion.
  claim if result.counts {
    @peers[sender].newest == heartbeat.stamp
      and @peers[sender].silent_since == now
      and @peers[sender].gap_start == now - waited
      and not @peers[sender].is_suspected()
  } else {
    identical(self, old self)
  }

  // The time across a restart, at either end, or a forgetting is never a gap. Any other time from
  // one counted arrival to the next is.
  claim if result.counts
      and before.gap_start is some(start)
      and before.newest?.incarnation == heartbeat.stamp.incarnation {
    gaps.is_with_gap(@peers[sender].window, before.window, now - waited - start)
  } else {
    identical(@peers[sender].window, before.window)
  }

  // One peer's heartbeats say nothing about another.
  claim @last_sent == old @last_sent
  claim every other in 0..@peers.size {
    if other != sender { identical(@peers[other], (old @peers)[other]) }
  }

  @peers[heartbeat.sender].hear(heartbeat.stamp, now, waited)
}

pub fn Node.expectation(self, about: NodeId) -> Expectation {
  require about < @peers.size

  claim never panics
  claim result.usual == @peers[about].estimate(@tuning)
  claim result.patience == @patience(about) and result.deadline == @deadline(about)

  @peers[about].expectation(@tuning)
}

pub fn Node.deadline(self, about: NodeId) -> Int {
  require about < @peers.size

  claim never panics

  // It's the first moment at which the score is above the threshold, and the score stays above.
  spec watched = @peers[about]
  claim result > watched.silent_since
  claim every moment: Millis {
    if moment >= watched.silent_since {
      (watched.score(@tuning, moment) > @tuning.threshold) == (moment >= result)
    }
  }

  @peers[about].deadline(@tuning)
}

// Returns the peer's score if this check starts a suspicion.
pub fn Node.check(edit self, about: NodeId, now: Millis) -> Score? {
  require @can_watch(about, now)

  claim never panics

  spec before = (old @peers)[about]
  claim (result is not none)
    == (not before.is_suspected() and before.score(@tuning, now) > @tuning.threshold)
  claim (result is not none) == (not before.is_suspected() and now >= (old self).deadline(about))
  claim if result is some(score) {
    score == before.score(@tuning, now) and score > @tuning.threshold
  }

  // A check never ends a suspicion, and starting one is all that it can change.
  claim @peers[about].is_suspected() == (before.is_suspected() or result is not none)
  claim has_same_history(@peers[about], before)
  claim if result is none { @peers[about].standing == before.standing }

  // Each suspicion is timed from its own start.
  claim if result is not none and @tuning.forget_after is some(time) {
    @forget_at(about) == now + time
  }

  claim @last_sent == old @last_sent
  claim every other in 0..@peers.size {
    if other != about { identical(@peers[other], (old @peers)[other]) }
  }

  if not @peers[about].check(@tuning, now) { return none }
  @peers[about].score(@tuning, now)
}

// When the peer is to be forgotten, if it's suspected and that lasts.
pub fn Node.forget_at(self, about: NodeId) -> Int? {
  require about < @peers.size

  claim never panics

  // A peer that's trusted or already forgotten has no such time, and nor has any without the
  // option.
  claim (result is not none)
    == (@peers[about].standing is :suspected(_) and @tuning.forget_after is not none)

  @peers[about].forget_at(@tuning)
}

// Returns true if the peer is forgotten now.
pub fn Node.forget_if_due(edit self, about: NodeId, now: Millis) -> Bool {
  require @can_watch(about, now)

  claim never panics

  spec before = (old @peers)[about]
  claim result == ((old self).forget_at(about) is some(due) and now >= due)
  claim if result { is_forgotten_from(@peers[about], before) } else { identical(self, old self) }

  // Forgetting neither starts nor ends a suspicion.
  claim @peers[about].is_suspected() == before.is_suspected()
  claim @last_sent == old @last_sent
  claim every other in 0..@peers.size {
    if other != about { identical(@peers[other], (old @peers)[other]) }
  }

  @peers[about].forget_if_due(@tuning, now)
}

// Carries on after a pause that began at `paused_at`, with each silence where it stood.
pub fn Node.wake(edit self, paused_at: Millis, now: Millis) {
  require paused_at <= now, @peers.all(watched => watched.silent_since <= now)

  claim never panics
  claim @last_sent == old @last_sent
  claim every at, watched in @peers { is_woken_from(watched, (old @peers)[at], paused_at, now) }

  for edit watched in @peers { watched.wake(paused_at, now) }
}

// Comes back from a crash, with only what's on stable storage: its own incarnation, and each peer's
// newest stamp.
pub fn Node.restart(edit self, now: Millis) {
  require @last_sent.incarnation < Int.max_value()

  claim never panics
  claim @last_sent.incarnation == old @last_sent.incarnation + 1
  claim every at, watched in @peers {
    is_unheard_since(watched, now) and watched.newest == (old @peers)[at].newest
  }

  @last_sent = Stamp { incarnation: @last_sent.incarnation + 1, sequence: 0 }
  for edit watched in @peers { watched.start_over(now) }
}
