// What follows from a node's rules: first how its patience with a peer depends on that peer's gaps,
// then what its own pauses do to its deadlines, gaps and forgettings, and last how a forgotten peer
// returns.
part of node

// The longest silence that the node puts up with.
spec fn Node.patience(self, about: NodeId) -> Int {
  if about < @peers.size { @deadline(about) - @peers[about].silent_since - 1 } else { 0 }
}

pub proof fn only_a_peers_own_gaps_matter(one: Node, a: NodeId, other: Node, b: NodeId) {
  require a < one.peers.size, b < other.peers.size, one.tuning == other.tuning
  require one.peers[a].window.gaps.items() == other.peers[b].window.gaps.items()

  claim one.patience(a) == other.patience(b)
}

pub proof fn erratic_peers_earn_patience(node: Node, steady: NodeId, erratic: NodeId) {
  require steady < node.peers.size, erratic < node.peers.size

  spec calm = node.peers[steady].sample(node.tuning)
  spec wild = node.peers[erratic].sample(node.tuning)
  claim if wild.mean() >= calm.mean() and wild.variance() >= calm.variance() {
    node.patience(erratic) >= node.patience(steady)
  }

  // It's strictly more if their deviations differ once they're rounded down to a millisecond.
  claim every deviation: Millis {
    if wild.mean() >= calm.mean()
        and calm.variance() < gaps.squared(deviation) <= wild.variance()
        and node.tuning.threshold >= 1 {
      node.patience(erratic) > node.patience(steady)
    }
  }

  spec low = node.peers[steady].estimate(node.tuning)
  spec high = node.peers[erratic].estimate(node.tuning)
  gaps.root_is_at_least(high.deviation, wild.variance(), low.deviation)
  prove every deviation: Millis {
    if calm.variance() < gaps.squared(deviation) <= wild.variance() {
      low.deviation < high.deviation
    }
  } by {
    gaps.root_is_at_least(low.deviation, calm.variance(), deviation)
  }

  prove node.patience(steady) == suspicion.patience(low, node.tuning)
  prove node.patience(erratic) == suspicion.patience(high, node.tuning)
  if high.mean >= low.mean and high.deviation > low.deviation {
    suspicion.erratic_links_earn_patience(low, high, node.tuning)
  }
}

// Whatever the threshold, a silence that's no longer than the shortest recent gap is put up with.
pub proof fn a_punctual_peer_is_never_suspected(node: Node, about: NodeId, silence: Millis) {
  require about < node.peers.size

  spec recent = node.peers[about].window.gaps.items()
  spec is_warm = recent.size >= min(node.tuning.warm_up, node.tuning.window)
  claim if (every gap in recent { silence <= gap })
      and (is_warm or silence <= node.tuning.interval) {
    node.patience(about) >= silence
  } by {
    gaps.mean_is_at_least(node.peers[about].sample(node.tuning), silence)
  }
}

// Whatever a peer's gaps were, the longest of them limits its patience.
pub proof fn a_silent_peer_is_suspected_in_time(node: Node, about: NodeId, longest: Millis) {
  require about < node.peers.size, node.tuning.interval <= longest
  require every gap in node.peers[about].window.gaps { gap <= longest }

  spec tuning = node.tuning
  claim node.patience(about) <= longest + tuning.threshold.units * (longest + tuning.margin) / 100

  spec sample = node.peers[about].sample(tuning)
  spec usual = node.peers[about].estimate(tuning)
  gaps.estimate_is_at_most(sample, longest)
  gaps.root_is_at_least(usual.deviation, sample.variance(), longest + 1)
  prove usual.deviation <= longest
}

pub proof fn a_peer_with_no_gaps_gets_the_guess(node: Node, about: NodeId) {
  require about < node.peers.size, node.peers[about].window.gaps.size == 0

  spec tuning = node.tuning
  claim node.patience(about)
    == tuning.interval + tuning.threshold.units * (tuning.interval + tuning.margin) / 100

  gaps.guesses_alone(node.peers[about].sample(tuning))
  spec usual = node.peers[about].estimate(tuning)
  gaps.root_is_at_least(usual.deviation, gaps.squared(tuning.interval), tuning.interval)
  prove usual.deviation == tuning.interval
}

// A pause puts a peer's deadline off by exactly its length.
pub fn a_pause_is_not_held_against_a_peer(
  node: Node,
  about: NodeId,
  paused_at: Millis,
  woken_at: Millis,
) -> ProofOnly<Bool> {
  require paused_at <= woken_at, about < node.peers.size
  require node.peers.all(watched => watched.silent_since <= paused_at)

  claim result

  var later = copy node
  later.wake(paused_at, woken_at)
  proof_only(later.deadline(about) - node.deadline(about) == woken_at - paused_at)
}

// Whether they differ in nothing, except perhaps in their silences and suspicions.
spec fn has_same_gaps(a: Peer, b: Peer) -> Bool {
  a.window.gaps.items() == b.window.gaps.items()
    and a.newest == b.newest
    and a.gap_start == b.gap_start
}

// One node hears a heartbeat as it arrives, and another hears it later, perhaps waking first. If
// they had the same gaps, they still do, so the same holds of the next heartbeat.
pub fn a_pause_changes_no_gap(
  running: Node,
  pausing: Node,
  paused_at: Millis?,
  next: Heartbeat,
  arrived_at: Millis,
  heard_at: Millis,
) -> ProofOnly<Bool> {
  require running.tuning == pausing.tuning, arrived_at <= heard_at
  require running.can_watch(next.sender, arrived_at), pausing.can_watch(next.sender, heard_at)
  require running.peers[next.sender].is_in_turn(arrived_at)
  require pausing.peers.all(watched => watched.silent_since <= heard_at)
  require if paused_at is some(start) { start <= heard_at }
  proved require has_same_gaps(running.peers[next.sender], pausing.peers[next.sender])

  claim result

  var prompt = copy running, late = copy pausing
  _ = prompt.receive(next, arrived_at)
  if paused_at is some(start) { late.wake(start, heard_at) }
  _ = late.receive(next, heard_at, waited: heard_at - arrived_at)
  proof_only(has_same_gaps(prompt.peers[next.sender], late.peers[next.sender]))
}

// A pause puts a forgetting off by exactly its length.
pub fn a_pause_brings_no_forgetting_nearer(
  node: Node,
  about: NodeId,
  paused_at: Millis,
  woken_at: Millis,
) -> ProofOnly<Bool> {
  require paused_at <= woken_at, about < node.peers.size
  require node.peers.all(watched => watched.silent_since <= paused_at)

  claim result

  var later = copy node
  later.wake(paused_at, woken_at)
  proof_only(
    if node.forget_at(about) is some(due) {
      later.forget_at(about) == due + woken_at - paused_at
    } else {
      later.forget_at(about) is none
    }
  )
}

// However long ago a peer was forgotten, its next heartbeat leaves it with no gaps. Only one that
// would have counted anyway ends the suspicion.
pub fn a_forgotten_peer_returns_as_a_newcomer(
  node: Node,
  forgotten_at: Millis,
  next: Heartbeat,
  heard_at: Millis,
  waited: Millis,
) -> ProofOnly<Bool> {
  require next.sender != node.id, next.sender < node.peers.size
  require node.peers[next.sender].silent_since <= forgotten_at <= heard_at
  require node.peers[next.sender].is_in_turn(heard_at - waited)

  claim result

  var later = copy node
  is_forgotten = later.forget_if_due(next.sender, forgotten_at)
  _ = later.receive(next, heard_at, waited)
  returned = later.peers[next.sender]
  proof_only(
    not is_forgotten
      or (returned.window.gaps.size == 0
        and returned.is_suspected() == is_stale(next.stamp, node.peers[next.sender].newest))
  )
}
