// Puts the trials' measurements into words.
import unicode
import ./cluster { Scenario }
import ./impact { Impact }
import ./incidents { Incident }
import ./scorecard { Results }
import ./trial { Traffic, Trial }
import ./units { Millis, format_seconds, format_time }

const nothing_to_measure = "-"

// The trials are of one scenario, and each gets a column.
pub fn summary(scenario: Scenario, trials: [Trial]) -> Text {
  require not trials.is_empty()

  // The crashes and the traffic are the same in every trial.
  crashes = trials[0].results.detection.crashes.with_noun("crash", "crashes")
  Traffic { sent, lost, copied, repeated, outdated, superseded } = trials[0].traffic
  """
    {scenario.size} nodes for {format_time(scenario.duration)}, with {crashes}
    heartbeats: {sent} sent, {lost} lost, {copied} delivered twice
    ignored: {repeated} repeated, {outdated} outdated, {superseded} from an older incarnation

    {comparison(trials)}
    """
}

fn comparison(trials: [Trial]) -> Text {
  var rows: List<List<Text>> = measures(trials[0]).map(((label, _)) => [label])
  var alignments: List<unicode.Align> = [:left]
  for trial in trials {
    for at, (_, value) in measures(trial) { rows[at].push(value) }
    alignments.push(:right)
  }

  unicode.format_table(rows, alignments)
}

fn measures(trial: Trial) -> List<(Text, Text)> {
  Results { detection, mistakes } = trial.results
  times = detection.noticed.sorted()
  var totals: List<(Text, Text)> = [
    ("threshold", "{trial.tuning.threshold}"),
    ("crashes noticed (once per watcher)", "{times.size}"),
    ("  mean time", mean_time(times.sum(time => i128(time)), times.size)),
    ("  median time", percentile(times, 50)),
    ("  95th percentile", percentile(times, 95)),
    ("  longest time", percentile(times, 100)),
    ("already suspected before the crash", "{detection.already_suspected}"),
    ("back before it was suspected", "{detection.missed}"),
    ("watcher or run stopped first", "{detection.cut_short}"),
    ("healthy nodes suspected", "{mistakes.count()}"),
    ("  per link per hour", ratio(i128(mistakes.count()) * 3_600_000, mistakes.healthy_time, "")),
    ("  mean length", mean_time(mistakes.time, mistakes.count())),
    ("  share of healthy time", ratio(100 * mistakes.time, mistakes.healthy_time, "%")),
    ("still suspected after a restart", "{mistakes.lingering}"),
    ("  mean wait", mean_time(mistakes.lingering_time, mistakes.lingering)),
    (
      "  added share of healthy time",
      ratio(100 * mistakes.lingering_time, mistakes.healthy_time, "%"),
    ),
  ]

  if trial.tuning.forget_after is not none {
    totals.push(("peers forgotten", "{trial.forgettings}"))
  }

  totals + trial.impacts.flat_map(impact_measures)
}

fn impact_measures(impact: Impact) -> List<(Text, Text)> {
  [
    ("suspected in {short_name(impact.incident)}", "{impact.suspicions}"),
    ("  first after", time_if_any(impact.first_after)),
    ("  patience left", time_if_any(impact.patience_left)),
  ]
}

// The longest label sets the table's width, so a large partition isn't listed in full.
fn short_name(incident: Incident) -> Text {
  if incident is :partition(partition) and partition.nodes.size > 8 {
    nodes = partition.nodes
    "partition {nodes[0]},{nodes[1]},{nodes[2]} and {nodes.size - 3} more@{partition.period}"
  } else {
    "{incident}"
  }
}

// What each watcher had learned of each peer by the end.
pub fn links(trial: Trial) -> Text {
  var rows: List<List<Text>> = [
    ["from", "to", "gaps", "mean", "deviation", "patience", "false suspicions"],
  ]
  for sender in 0..trial.nodes.size {
    for watcher in trial.nodes {
      if watcher.id == sender { continue }
      expected = watcher.expectation(sender)
      rows.push([
        "{sender}",
        "{watcher.id}",
        "{watcher.peers[sender].window.gaps.size}",
        format_seconds(expected.usual.mean),
        format_seconds(expected.usual.deviation),
        format_seconds(expected.patience),
        "{trial.results.mistakes.by_link.get((watcher.id, sender)) else 0}",
      ])
    }
  }

  columns = unicode.format_table(rows, List.filled(rows[0].size, unicode.Align.right))
  "links at threshold {trial.tuning.threshold}\n{columns}"
}

fn time_if_any(time: Int?) -> Text {
  if time is some(known) { format_seconds(known) } else { nothing_to_measure }
}

fn mean_time(total: i128, count: Int) -> Text {
  if count == 0 { nothing_to_measure } else { format_seconds((total + count / 2) / count) }
}

// The least time that at least `percent` of the times are within.
fn percentile(sorted_times: [Millis], percent: Int) -> Text {
  if sorted_times.is_empty() { return nothing_to_measure }
  format_seconds(sorted_times[(sorted_times.size * percent).ceil_div(100) - 1])
}

fn ratio(part: i128, whole: i128, unit: Str) -> Text {
  if whole == 0 { nothing_to_measure } else { "{(F64(part) / F64(whole)).to_fixed(4)}{unit}" }
}

expect percentile([10, 20, 30], 50) == "0.020s" and percentile([10, 20, 30, 40], 50) == "0.020s"
expect percentile(List.filled_by(20, at => at + 1), 95) == "0.019s" and percentile([], 95) == "-"
expect mean_time(5, 3) == "0.002s" and mean_time(0, 0) == "-"
expect ratio(1, 3, "%") == "0.3333%" and ratio(0, 0, "%") == "-"
