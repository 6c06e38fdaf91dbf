// Judges the detectors' suspicions against what really happened, which no node can see.
import ./cluster { Event }
import ./node { NodeId }
import ./units { Millis }

// A crash is judged once for each other node that was up, and has one of four outcomes.
pub data Detection {
  crashes: Int = 0,
  noticed: List<Millis> = [],  // how long each took
  already_suspected: Int = 0,  // It was under suspicion from before the crash.
  missed: Int = 0,             // The node came back first.
  cut_short: Int = 0,          // The watcher crashed first, or the run ended.
}

// Suspicions that began while the peer was up. Times are added up over the links.
pub data Mistakes {
  by_link: Map<(NodeId, NodeId), Int> = Map(),  // by watcher, and then peer
  time: i128 = 0,                               // how long they lasted
  healthy_time: i128 = 0,                       // how long both ends were up
}

pub fn Mistakes.count(self) -> Int { @by_link.values().sum() }

pub data Results { detection: Detection = Detection {}, mistakes: Mistakes = Mistakes {} }

// A crash whose outcome for one watcher isn't settled. A heartbeat that was still on its way can
// clear a suspicion, so `noticed_at` is when the latest one began.
type OpenCrash { at: Millis, noticed_at: Millis? = none }

// One watcher's view of one peer.
type View { is_suspected: Bool = false, wrong_since: Millis? = none, crash: OpenCrash? = none }

pub type Scorecard {
  is_up: List<Bool>,
  views: List<List<View>>,  // by watcher, and then peer
  last_change: Millis = 0,  // the latest crash or restart
  results: Results = Results {},
}

pub fn Scorecard.new(cluster_size: Size) -> Scorecard {
  views = List.filled(cluster_size, List.filled(cluster_size, View {}))
  Scorecard { is_up: List.filled(cluster_size, true), views }
}

pub fn Scorecard.observe(edit self, now: Millis, event: Event) {
  match event {
    :crashed(id) => @crash(id, now)
    :restarted(id, _) => @restart(id, now)
    :suspected(watcher, about, _) => @suspect(watcher, about, now)
    :cleared(watcher, about) => {
      @views[watcher][about].is_suspected = false
      @views[watcher][about].end_mistake(now, edit @results.mistakes)
    }
    :sent(_, _, _) | :arrived(_, _, _) => {}
  }
}

pub fn Scorecard.finish(take self, end: Millis) -> Results {
  @add_healthy_time(end)
  for watcher in 0..@views.size { @stop_watching(watcher, end) }
  @results
}

fn Scorecard.suspect(edit self, watcher: NodeId, about: NodeId, now: Millis) {
  // A suspicion is counted as false if, and only if, the peer is up.
  spec link = (watcher, about)
  claim (@results.mistakes.by_link.get(link) else 0)
    == ((old @results).mistakes.by_link.get(link) else 0) + if @is_up[about] { 1 } else { 0 }

  edit view = @views[watcher][about]
  view.is_suspected = true
  if edit view.crash is some(crash) { crash.noticed_at = now }
  if @is_up[about] {
    view.wrong_since = now
    @results.mistakes.by_link.get_or_insert((watcher, about), 0) += 1
  }
}

fn Scorecard.crash(edit self, id: NodeId, now: Millis) {
  @add_healthy_time(now)
  @is_up[id] = false
  @results.detection.crashes += 1
  @stop_watching(id, now)
  for watcher, edit row in @views {
    if not @is_up[watcher] { continue }
    row[id].end_mistake(now, edit @results.mistakes)
    row[id].crash = OpenCrash { at: now }
  }
}

fn Scorecard.restart(edit self, id: NodeId, now: Millis) {
  @add_healthy_time(now)
  @is_up[id] = true
  for edit row in @views { row[id].settle_crash(edit @results.detection, is_back: true) }
}

fn Scorecard.stop_watching(edit self, watcher: NodeId, now: Millis) {
  for edit view in @views[watcher] {
    view.end_mistake(now, edit @results.mistakes)

    // Nodes that crash together don't see each other crash, whichever of them comes first.
    if view.crash?.at != now { view.settle_crash(edit @results.detection, is_back: false) }
    view = View {}
  }
}

fn Scorecard.add_healthy_time(edit self, now: Millis) {
  up = @is_up.count(is_up => is_up)
  @results.mistakes.healthy_time += i128(now - @last_change) * up * (up - 1)
  @last_change = now
}

fn View.end_mistake(edit self, now: Millis, edit mistakes: Mistakes) {
  if @wrong_since.take() is some(since) { mistakes.time += now - since }
}

fn View.settle_crash(edit self, edit detection: Detection, is_back: Bool) {
  crash = @crash.take() else return
  if crash.noticed_at is some(at) {
    detection.noticed.push(at - crash.at)
  } else if @is_suspected {
    detection.already_suspected += 1
  } else if is_back {
    detection.missed += 1
  } else {
    detection.cut_short += 1
  }
}
