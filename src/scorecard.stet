// Judges the detectors' suspicions against what really happened, which no node can see.
import ./cluster { Event }
import ./node { NodeId }
import ./units { Millis }

// A crash is judged once for each other node that was up, and has one of four outcomes.
pub data Detection {
  crashes: Int = 0,
  noticed: List<Millis> = [],  // how long each took
  already_suspected: Int = 0,  // It was under suspicion from before the crash.
  missed: Int = 0,             // The node came back first.
  cut_short: Int = 0,          // The watcher crashed first, or the run ended.
}

pub spec fn Detection.outcomes(self) -> Int {
  @noticed.size + @already_suspected + @missed + @cut_short
}

// Suspicions of a peer that's up. One is false if it began while the peer was up, and lingers if it
// outlasts the peer's restart. Times are added up over the links.
pub data Mistakes {
  by_link: Map<(NodeId, NodeId), Int> = Map(),  // the false ones, by watcher and then peer
  time: i128 = 0,                               // how long they lasted
  lingering: Int = 0,                           // once for each restart that one outlasts
  lingering_time: i128 = 0,                     // how long they lasted from then
  healthy_time: i128 = 0,                       // how long both ends were up
}

pub fn Mistakes.count(self) -> Int { @by_link.values().sum() }

pub data Results { detection: Detection = Detection {}, mistakes: Mistakes = Mistakes {} }

// A crash whose outcome for one watcher isn't settled. A heartbeat that was still on its way can
// clear a suspicion, so `noticed_at` is when the latest one began.
type OpenCrash { at: Millis, noticed_at: Millis? = none }

// A suspicion of a peer that's up, which has yet to end.
type OpenMistake = false_since(Millis) | lingering_since(Millis)

// One watcher's view of one peer.
type View { is_suspected: Bool = false, mistake: OpenMistake? = none, crash: OpenCrash? = none }

pub type Scorecard {
  pub readonly is_up: List<Bool>,
  views: List<List<View>>,  // by watcher, and then peer
  last_change: Millis = 0,  // the latest crash or restart
  results: Results = Results {},
}
  claim @views.size == @is_up.size and every row in @views { row.size == @is_up.size }

  // A crash is settled by the time that its node is back.
  claim every row in @views {
    every about, view in row { view.crash is none or not @is_up[about] }
  }

spec fn open_crashes(row: [View]) -> Int { row.count(view => view.crash is not none) }
spec fn crashes_at(row: [View], at: Int) -> Int { row.count(view => view.crash?.at == at) }

// The outcomes so far, along with those that are still to be settled.
spec fn Scorecard.accounted(self) -> Int {
  @results.detection.outcomes() + @views.sum(row => open_crashes(row))
}

pub fn Scorecard.new(cluster_size: Size) -> Scorecard {
  claim result.accounted() == 0 and result.is_up == List.filled(cluster_size, true)

  views = List.filled(cluster_size, List.filled(cluster_size, View {}))
  Scorecard { is_up: List.filled(cluster_size, true), views }
}

pub fn Scorecard.observe(edit self, now: Millis, event: Event) {
  // A crash is accounted for once for each node that's still up, and the crashed node stops being a
  // watcher of any from the same millisecond. No other event adds an outcome or loses one.
  claim if event is :crashed(id) {
    if (old @is_up)[id] {
      @accounted()
        == (old self).accounted() + @is_up.count(up => up) - crashes_at((old @views)[id], now)
    }
  } else {
    @accounted() == (old self).accounted()
  }

  claim @is_up == match event {
    :crashed(id) => (old @is_up).with_item_at(id, false)
    :restarted(id, _) => (old @is_up).with_item_at(id, true)
    else => old @is_up
  }

  // A suspicion is counted as false if, and only if, the peer is up.
  claim every link: (NodeId, NodeId) {
    is_false = event is :suspected(watcher, about, _) and link == (watcher, about) and @is_up[about]
    (@results.mistakes.by_link.get(link) else 0)
      == ((old @results).mistakes.by_link.get(link) else 0) + if is_false { 1 } else { 0 }
  }

  match event {
    :crashed(id) => @crash(id, now)
    :restarted(id, _) => @restart(id, now)
    :suspected(watcher, about, _) => @suspect(watcher, about, now)
    :cleared(watcher, about) => {
      @views[watcher][about].is_suspected = false
      @views[watcher][about].end_mistake(now, edit @results.mistakes)
    }
    :started(_) | :ended(_) | :sent(_, _, _) | :arrived(_, _, _) => {}
    :forgot(_, _) => {}  // The suspicion goes on.
  }
}

pub fn Scorecard.finish(take self, end: Millis) -> Results {
  claim result.mistakes.by_link == (old @results).mistakes.by_link

  // Whatever is still open gets its outcome.
  claim if every row in old @views { crashes_at(row, end) == 0 } {
    result.detection.outcomes() == (old self).accounted()
  }

  @add_healthy_time(end)
  spec before = self
  for watcher in 0..@views.size {
    invariant every other in watcher..@views.size { @views[other] == before.views[other] }

    @stop_watching(watcher, end)
  }

  @results
}

fn Scorecard.suspect(edit self, watcher: NodeId, about: NodeId, now: Millis) {
  // A suspicion is counted as false if, and only if, the peer is up.
  spec link = (watcher, about)
  claim (@results.mistakes.by_link.get(link) else 0)
    == ((old @results).mistakes.by_link.get(link) else 0) + if @is_up[about] { 1 } else { 0 }

  edit view = @views[watcher][about]
  view.is_suspected = true
  if edit view.crash is some(crash) { crash.noticed_at = now }
  if @is_up[about] {
    view.mistake = :false_since(now)
    @results.mistakes.by_link.get_or_insert((watcher, about), 0) += 1
  }
}

fn Scorecard.crash(edit self, id: NodeId, now: Millis) {
  claim if (old @is_up)[id] {
    @accounted()
      == (old self).accounted() + @is_up.count(up => up) - crashes_at((old @views)[id], now)
  }

  @add_healthy_time(now)
  @is_up[id] = false
  @results.detection.crashes += 1
  @stop_watching(id, now)
  spec before = self
  for watcher, edit row in @views {
    invariant if (old @is_up)[id] {
      every other in watcher..@views.size { @views[other][id].crash is none }
    }

    invariant if (old @is_up)[id] {
      @accounted() == before.accounted() + @is_up[..watcher].count(up => up)
    }

    if not @is_up[watcher] { continue }
    row[id].end_mistake(now, edit @results.mistakes)
    row[id].crash = OpenCrash { at: now }
  }
}

fn Scorecard.restart(edit self, id: NodeId, now: Millis) {
  claim @accounted() == (old self).accounted()

  @add_healthy_time(now)
  @is_up[id] = true
  for edit row in @views {
    invariant @accounted() == (old self).accounted()

    row[id].settle_crash(edit @results.detection, is_back: true)
    if row[id].is_suspected {
      row[id].mistake = :lingering_since(now)
      @results.mistakes.lingering += 1
    }
  }
}

fn Scorecard.stop_watching(edit self, watcher: NodeId, now: Millis) {
  require watcher < @views.size

  claim @accounted() == (old self).accounted() - crashes_at((old @views)[watcher], now)
  claim open_crashes(@views[watcher]) == 0
  claim @views == (old @views).with_item_at(watcher, @views[watcher])

  spec before = @views[watcher]
  for at, edit view in @views[watcher] {
    invariant @views[watcher].size == before.size and @views[watcher][at..] == before[at..]
    invariant open_crashes(@views[watcher][..at]) == 0
    invariant @results.detection.outcomes()
      == (old @results).detection.outcomes()
        + open_crashes(before[..at])
        - crashes_at(before[..at], now)

    prove view == before[at]
    prove before[..at + 1] == before[..at] + [view]
    view.end_mistake(now, edit @results.mistakes)

    // Nodes that crash together don't see each other crash, whichever of them comes first.
    if view.crash?.at != now { view.settle_crash(edit @results.detection, is_back: false) }
    view = View {}
  }
}

fn Scorecard.add_healthy_time(edit self, now: Millis) {
  up = @is_up.count(is_up => is_up)
  @results.mistakes.healthy_time += i128(now - @last_change) * up * (up - 1)
  @last_change = now
}

fn View.end_mistake(edit self, now: Millis, edit mistakes: Mistakes) {
  mistake = @mistake.take() else return
  match mistake {
    :false_since(start) => mistakes.time += now - start
    :lingering_since(start) => mistakes.lingering_time += now - start
  }
}

fn View.settle_crash(edit self, edit detection: Detection, is_back: Bool) {
  claim @crash is none
  claim detection.outcomes() == (old detection).outcomes() + if old @crash is none { 0 } else { 1 }

  crash = @crash.take() else return
  if crash.noticed_at is some(at) {
    detection.noticed.push(at - crash.at)
  } else if @is_suspected {
    detection.already_suspected += 1
  } else if is_back {
    detection.missed += 1
  } else {
    detection.cut_short += 1
  }
}
