// The command line.
import cli
import system
import ./cluster { ClusterSize, Scenario }
import ./gaps { GapCount }
import ./incidents { Burst, Incident, Partition, Pause }
import ./network { Conditions, Network, Override, Percent }
import ./node { NodeId }
import ./outages { Outage, Plan }
import ./suspicion { Threshold, Tuning }
import ./timeline { Detail }
import ./units { Millis, to_millis }

pub type Span = Duration
  where to_millis(it) is not none, "has to be a whole number of milliseconds, from 0s to 10y"

pub type PositiveSpan = Duration
  where it > 0s and to_millis(it) is not none,
    "has to be a whole number of milliseconds, from 1ms to 10y"

// Simulates a cluster whose nodes score each other's silences, and reports how quickly crashes were
// noticed and how often healthy nodes were suspected.
pub data Options {
  nodes: ClusterSize = 5,       // how many nodes, which are numbered from 0
  duration: PositiveSpan = 1h,  // how long to simulate
  seed: Int = 1,                // decides every loss, delay, repeat and random crash
  interval: PositiveSpan = 1s,  // the time between a node's heartbeats
  // suspect a peer whose score is above this (8 by default). Give several to compare them
  thresholds: List<Threshold>,
  margin: PositiveSpan?,   // added to each deviation (a fifth of the interval by default)
  window: GapCount = 100,  // how many recent gaps to keep for each peer
  warm_up: GapCount = 10,  // be more patient with a peer until this many gaps are known
  // forget the gaps of a peer that has been suspected for this long (never by default)
  forget_after: PositiveSpan?,
  loss: Percent = 5,         // the share of heartbeats that are lost
  repeat: Percent = 2,       // the share of the others that arrive twice
  delay: Span = 20ms,        // the least time that a heartbeat takes
  jitter: Span = 100ms,      // the most that's added to the delay
  repeat_delay: Span = 10s,  // the most that a copy trails its original by
  // give some links their own loss, repeat, delay, jitter or repeat-delay: 2-0:loss=20,jitter=1s
  // for heartbeats from node 2 to node 0. Either end may be "all"
  links: List<Override>,
  uptime: PositiveSpan?,    // the mean time until a node's next random crash (10m by default)
  downtime: PositiveSpan?,  // the mean time until it restarts (20s by default)
  crashes: List<Outage>,    // in place of random crashes: 2@90s, or 2@90s+15s to restart 15s later
  no_crashes: Bool,         // keep every node up
  // change some links for a while, as --link does: 2-all:loss=40,jitter=2s@5m+1m
  bursts: List<Burst>,
  partitions: List<Partition>,  // cut some nodes off from the rest for a while: 0,1@10m+30s
  pauses: List<Pause>,  // freeze a node for a while, as garbage collection does: 2@90s+4s
  trace: Detail?,  // list the incidents, crashes, restarts and suspicions, or every heartbeat too
  show_links: Bool,  // list what each node has learned of each peer by the end
}

pub Options is cli.Cli {
  thresholds as "--threshold SCORE",
  loss as "--loss PERCENT",
  repeat as "--repeat PERCENT",
  links as "--link FROM-TO:SETTINGS",
  trace as "--trace",
  crashes as "--crash NODE@TIME",
  bursts as "--burst LINK@TIME+LENGTH",
  partitions as "--partition NODES@TIME+LENGTH",
  pauses as "--pause NODE@TIME+LENGTH"
}

fn millis(span: Duration) -> Millis { to_millis(span) else panic("a span's type checks its range") }

// Checks the options against each other. Of several mistakes, it reports the first that it checks.
pub fn Options.problem(self) -> LogLine? {
  for link in @links {
    if @link_problem(link) is some(problem) { return "--link {link}: {problem}" }
  }

  if @no_crashes and not @crashes.is_empty() { return "--crash can't go with --no-crashes" }
  if @plan() is :scripted(_) and (@uptime is not none or @downtime is not none) {
    return "--uptime and --downtime are only for random crashes"
  }

  for crash in @crashes {
    if (@node_problem(crash.node) else @start_problem(crash.start)) is some(problem) {
      return "--crash {crash}: {problem}"
    }
  }

  if outages.find_overlap(@crashes) is some(crash) {
    return "--crash {crash}: that node is already down"
  }

  for incident in @incidents() {
    if @incident_problem(incident) is some(problem) {
      return "--{incident.option_name()} {incident.option_value()}: {problem}"
    }
  }

  @crash_count_problem()
}

// A run plans all of its crashes before it starts, and holds them in memory.
const max_random_crashes = 10_000_000

fn Options.crash_count_problem(self) -> LogLine? {
  :random(uptime, downtime) = @plan() else return none
  if @nodes * millis(@duration) <= max_random_crashes * (uptime + downtime) { return none }
  limit = system.unquoted_line(max_random_crashes.with_commas())
  "too many random crashes: --nodes * --duration / (--uptime + --downtime) must be at most {limit}"
}

fn Options.incident_problem(self, incident: Incident) -> LogLine? {
  problem_with_nodes = match incident {
    :burst(burst) => @link_problem(burst.override)
    :partition(partition) => @side_problem(partition.nodes)
    :pause(pause) => @node_problem(pause.node)
  }

  problem_with_nodes else @start_problem(incident.period().start)
}

fn Options.node_problem(self, id: NodeId) -> LogLine? {
  if id >= @nodes { "the nodes are 0 to {@nodes - 1}" } else { none }
}

fn Options.link_problem(self, link: Override) -> LogLine? {
  for end in [link.sender, link.receiver] {
    if end is some(id) and @node_problem(id) is some(problem) { return problem }
  }

  if link.sender is not none and link.sender == link.receiver {
    return "a node has no link to itself"
  }

  none
}

fn Options.side_problem(self, side: [NodeId]) -> LogLine? {
  var listed = Set<NodeId>()
  for id in side {
    if @node_problem(id) is some(problem) { return problem }
    if not listed.add(id) { return "node {id} is listed twice" }
  }

  if listed.size == @nodes { "every node is listed, so nothing is cut" } else { none }
}

fn Options.start_problem(self, start: Millis) -> LogLine? {
  if start >= millis(@duration) { "the run is over by then" } else { none }
}

fn Options.plan(self) -> Plan {
  if @no_crashes or not @crashes.is_empty() { return :scripted(@crashes) }
  :random(millis(@uptime else 10m), millis(@downtime else 20s))
}

// The kinds come in this order, however they were mixed on the command line.
fn Options.incidents(self) -> List<Incident> {
  @bursts.map(burst => Incident.burst(burst))
    + @partitions.map(partition => Incident.partition(partition))
    + @pauses.map(pause => Incident.pause(pause))
}

pub fn Options.scenario(self) -> Scenario {
  conditions = Conditions {
    loss: @loss,
    repeat: @repeat,
    delay: millis(@delay),
    jitter: millis(@jitter),
    repeat_delay: millis(@repeat_delay),
  }

  Scenario {
    seed: @seed,
    size: @nodes,
    duration: millis(@duration),
    network: Network { conditions, overrides: @links },
    plan: @plan(),
    incidents: @incidents(),
  }
}

// One for each threshold, and so at least one.
pub fn Options.tunings(self) -> List<Tuning> {
  interval = millis(@interval)
  margin = @margin.map(millis) else interval.ceil_div(5)
  thresholds: List<Threshold> = if @thresholds.is_empty() { [8] } else { @thresholds }
  thresholds.map(threshold => Tuning {
    interval,
    threshold,
    margin,
    window: @window,
    warm_up: @warm_up,
    forget_after: @forget_after.map(millis),
  })
}
