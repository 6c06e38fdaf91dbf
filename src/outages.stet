// When nodes crash, and for how long.
import random
import ./node { NodeId, read_id }
import ./units { Millis, PositiveMillis, format_time, read_time }

// A node with no `downtime` stays down.
pub data Outage { node: NodeId, start: Millis, downtime: PositiveMillis? }

pub Outage is Shown {
  fn text(self) -> Text {
    crash = "{@node}@{format_time(@start)}"
    if @downtime is some(downtime) { "{crash}+{format_time(downtime)}" } else { crash }
  }
}

pub Outage is FromText {
  misfit = "must be NODE@TIME or NODE@TIME+DOWNTIME, such as 2@90s+15s"

  fn read(text: Str) -> Outage? {
    (id, times) = text.cut('@')
    (start, rest) = (try times).cut('+')
    var outage = Outage { node: try read_id(id), start: try read_time(start), downtime: none }
    if rest is some(downtime) {
      outage.downtime = try PositiveMillis.of(try read_time(downtime))
    }

    outage
  }
}

// Whether a node is back from `self` by the time that `later` starts.
fn Outage.is_over_by(self, later: Outage) -> Bool {
  @downtime is some(downtime) and @start + downtime <= later.start
}

// Returns an outage that starts while its node is already down.
pub fn find_overlap(outages: [Outage]) -> Outage? {
  in_order = outages.sorted_by(outage => (outage.node, outage.start))
  for at in 1..in_order.size {
    earlier = in_order[at - 1]
    later = in_order[at]
    if earlier.node == later.node and not earlier.is_over_by(later) { return later }
  }

  none
}

pub type Plan =
  | scripted(List<Outage>)
  | random(uptime: PositiveMillis, downtime: PositiveMillis)  // the means

// The outages of a run that lasts for `duration`.
pub fn Plan.outages(self, seed: Int, cluster_size: Size, duration: Millis) -> List<Outage> {
  match self {
    :scripted(outages) => outages
    :random(uptime, downtime) => {
      var outages = List<Outage>()
      for node in 0..cluster_size {
        var rng = random.stream(seed, -1 - node)  // The links use the streams from 0 up.
        var start = around(edit rng, uptime)
        while start < duration {
          length = around(edit rng, downtime)
          outages.push(Outage {
            node,
            start,
            downtime: if start + length < duration { length } else { none },
          })

          start += length + around(edit rng, uptime)
        }
      }

      outages
    }
  }
}

// Any time from 1 ms to just under twice the mean, each equally likely.
fn around(edit rng: random.Rng, mean: PositiveMillis) -> Int { rng.between(1, 2 * mean - 1) }
