// What one node knows about one peer, and the rules for which heartbeats count.
import ./gaps { Estimate, Sample, Window, is_estimate_of }
import ./suspicion { Score, Tuning, is_score_of }
import ./units { Millis }

// What a heartbeat carries. The sequence number starts again with each incarnation.
pub data Stamp { incarnation: Int, sequence: Int }

pub Stamp is Ordered

pub table Verdict | counts: Bool {
  fresh           | true   // the first heartbeat, or a later one of the known incarnation
  restarted       | true   // from a newer incarnation
  repeated        | false  // the newest one again
  outdated        | false  // an earlier one of the known incarnation
  superseded      | false  // from an older incarnation
}

pub spec fn is_after(stamp: Stamp, other: Stamp) -> Bool {
  (stamp.incarnation, stamp.sequence) > (other.incarnation, other.sequence)
}

// Whether a node whose newest stamp is `newest` has already heard `stamp`, or something later.
pub spec fn is_stale(stamp: Stamp, newest: Stamp?) -> Bool {
  newest is some(known) and not is_after(stamp, known)
}

fn judge(stamp: Stamp, newest: Stamp?) -> Verdict {
  known = newest else return :fresh
  if stamp.incarnation > known.incarnation { return :restarted }
  if stamp.incarnation < known.incarnation { return :superseded }
  if stamp.sequence > known.sequence { return :fresh }
  if stamp.sequence == known.sequence { :repeated } else { :outdated }
}

// What a watcher thinks of a peer. A suspicion records how long the peer had been silent when it
// began, in place of a start time. A silence stands still while the watcher is paused, so the
// suspicion's age does too.
pub type Standing =
  | trusted
  | suspected(silence_at_start: Millis)
  | forgotten  // It's still suspected.

pub type Peer {
  pub readonly newest: Stamp? = none,
  pub readonly window: Window,

  // When a heartbeat last counted, or when the watcher started if none has since. The watcher's
  // pauses move it later.
  pub readonly silent_since: Millis,

  // When the network delivered that heartbeat, which no pause moves. It's none if the watcher has
  // restarted or forgotten the peer since.
  pub readonly gap_start: Millis? = none,
  pub readonly standing: Standing = :trusted,
}
  claim if @gap_start is not none { @newest is not none }

  // Whatever happens to a forgotten peer, the silence that it's in can't become a gap.
  claim if @standing is :forgotten { @window.gaps.size == 0 and @gap_start is none }

  // A heartbeat that's stale stays stale, whatever happens next.
  claim every method {
    if old @newest is some(known) { is_stale(known, @newest) }
  }

// Whether they differ in nothing, except perhaps in their standing.
pub spec fn has_same_history(a: Peer, b: Peer) -> Bool {
  identical(a, Peer { ..b, standing: a.standing })
}

pub fn Peer.new(tuning: Tuning, now: Millis) -> Peer {
  Peer { window: Window(tuning.window), silent_since: now }
}

pub fn Peer.is_suspected(self) -> Bool { @standing is not :trusted }

pub spec fn Peer.sample(self, tuning: Tuning) -> Sample {
  @window.sample(tuning.interval, tuning.warm_up)
}

pub fn Peer.estimate(self, tuning: Tuning) -> Estimate {
  claim is_estimate_of(result, @sample(tuning))

  @window.estimate(tuning.prior())
}

pub fn Peer.score(self, tuning: Tuning, now: Millis) -> Score {
  require now >= @silent_since

  claim is_score_of(result, now - @silent_since, @estimate(tuning), tuning.margin)

  suspicion.score(now - @silent_since, @estimate(tuning), tuning.margin)
}

// What a watcher expects of a peer. The three come together because each follows from the one
// before, and the estimate is too slow to work out twice for a heartbeat.
pub data Expectation {
  usual: Estimate,
  patience: Int,  // the longest silence whose score isn't above the threshold
  deadline: Int,  // the first moment at which the silence is longer than that
}

pub fn Peer.expectation(self, tuning: Tuning) -> Expectation {
  usual = @estimate(tuning)
  patience = suspicion.patience(usual, tuning)
  Expectation { usual, patience, deadline: @silent_since + patience + 1 }
}

// The first moment at which the score is above the threshold, if the silence lasts.
pub fn Peer.deadline(self, tuning: Tuning) -> Int {
  claim result > @silent_since
  claim every moment: Millis {
    if moment >= @silent_since {
      (@score(tuning, moment) > tuning.threshold) == (moment >= result)
    }
  }

  @expectation(tuning).deadline
}

// Heartbeats are heard in the order in which they arrived.
pub fn Peer.is_in_turn(self, arrived_at: Int) -> Bool { arrived_at >= (@gap_start else 0) }

// A silence goes by when a heartbeat is heard, which is now. A gap goes by when it arrived, which
// is earlier if it `waited` out a pause.
pub fn Peer.hear(edit self, stamp: Stamp, now: Millis, waited: Millis = 0) -> Verdict {
  require now >= @silent_since, @is_in_turn(now - waited)

  // A stale heartbeat changes nothing at all, and any other ends the silence.
  claim result.counts == not is_stale(stamp, old @newest)
  claim if result.counts {
    @newest == stamp and @silent_since == now and @gap_start == now - waited and not @is_suspected()
  } else {
    identical(self, old self)
  }

  // Nothing from a process that's known to be dead has any effect.
  claim if old @newest is some(known) and stamp.incarnation < known.incarnation {
    identical(self, old self)
  }

  // A gap lies between the arrivals of two heartbeats of one incarnation, unless the watcher
  // restarted or forgot the peer between them.
  claim if result.counts
      and old @gap_start is some(start)
      and (old @newest)?.incarnation == stamp.incarnation {
    gaps.is_with_gap(@window, old @window, now - waited - start)
  } else {
    identical(@window, old @window)
  }

  verdict = judge(stamp, @newest)
  if not verdict.counts { return verdict }
  arrived_at = now - waited
  if verdict is :fresh and @gap_start is some(start) { @window.add(arrived_at - start) }
  @newest = stamp
  @silent_since = now
  @gap_start = arrived_at
  @standing = :trusted
  verdict
}

// Returns true if this check starts a suspicion.
pub fn Peer.check(edit self, tuning: Tuning, now: Millis) -> Bool {
  require now >= @silent_since

  claim @is_suspected() == (old @is_suspected() or (old self).score(tuning, now) > tuning.threshold)
  claim result == (@is_suspected() and not old @is_suspected())
  claim has_same_history(self, old self)
  claim @standing == if result { :suspected(now - @silent_since) } else { old @standing }

  if @is_suspected() or now < @deadline(tuning) { return false }
  @standing = :suspected(now - @silent_since)
  true
}

// When the peer is to be forgotten, if its suspicion lasts.
pub fn Peer.forget_at(self, tuning: Tuning) -> Int? {
  :suspected(silence_at_start) = @standing else return none
  @silent_since + silence_at_start + try tuning.forget_after
}

// Returns true if the peer is forgotten now. Its newest stamp is kept, or a stale heartbeat could
// end the suspicion.
pub fn Peer.forget_if_due(edit self, tuning: Tuning, now: Millis) -> Bool {
  claim result == ((old self).forget_at(tuning) is some(due) and now >= due)
  claim if result { is_forgotten_from(self, old self) } else { identical(self, old self) }

  due = @forget_at(tuning) else return false
  if now < due { return false }
  @window = Window(@window.capacity)
  @gap_start = none
  @standing = :forgotten
  true
}

// Whether the gaps are gone, and the newest stamp and the silence are as they were.
pub spec fn is_forgotten_from(after: Peer, before: Peer) -> Bool {
  after.standing is :forgotten
    and after.window.gaps.size == 0
    and after.window.capacity == before.window.capacity
    and after.newest == before.newest
    and after.silent_since == before.silent_since
}

// The watcher was frozen from `paused_at` until now. If it restarted in that time, it has yet to
// time any silence.
pub fn Peer.wake(edit self, paused_at: Millis, now: Millis) {
  require paused_at <= now, @silent_since <= now

  claim is_woken_from(self, old self, paused_at, now)

  @silent_since += now - max(paused_at, @silent_since)
}

// Whether the silence is just as long now as when the pause began, and nothing else has changed.
pub spec fn is_woken_from(after: Peer, before: Peer, paused_at: Int, now: Int) -> Bool {
  now - after.silent_since == max(paused_at - before.silent_since, 0)
    and identical(after, Peer { ..before, silent_since: after.silent_since })
}

// The watcher has restarted, and remembers only the newest stamp.
pub fn Peer.start_over(edit self, now: Millis) {
  claim @newest == old @newest
  claim @window.gaps.size == 0
    and @silent_since == now
    and @gap_start is none
    and not @is_suspected()

  self = Peer { newest: @newest, window: Window(@window.capacity), silent_since: now }
}
