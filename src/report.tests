import ./cluster { ClusterSize }
import ./incidents { Partition, Period }
import ./scorecard { Detection, Mistakes }
import ./suspicion { Tuning }

const tuning = Tuning { interval: 1000, threshold: 8, margin: 200, window: 10, warm_up: 2 }

fn measures_of(results: Results) -> List<(Text, Text)> {
  measures(Trial { tuning, traffic: Traffic {}, results, nodes: [] })
}

// No two numbers are alike, so one that's in the wrong row shows.
test "each measure is in its own row" {
  detection = Detection {
    crashes: 50,
    noticed: List.filled_by(40, at => (40 - at) * (40 - at)),
    already_suspected: 3,
    missed: 5,
    cut_short: 7,
  }

  mistakes = Mistakes {
    by_link: Map.of_pairs([((0, 1), 2), ((1, 0), 9)]),
    time: 9000,
    lingering: 13,
    lingering_time: 27_000,
    healthy_time: 7_200_000,
  }

  expect measures_of(Results { detection, mistakes }) == [
    ("threshold", "8.00"),
    ("crashes noticed (once per watcher)", "40"),
    ("  mean time", "0.554s"),
    ("  median time", "0.400s"),
    ("  95th percentile", "1.444s"),
    ("  longest time", "1.600s"),
    ("already suspected before the crash", "3"),
    ("back before it was suspected", "5"),
    ("watcher or run stopped first", "7"),
    ("healthy nodes suspected", "11"),
    ("  per link per hour", "5.5000"),
    ("  mean length", "0.818s"),
    ("  share of healthy time", "0.1250%"),
    ("still suspected after a restart", "13"),
    ("  mean wait", "2.077s"),
    ("  added share of healthy time", "0.3750%"),
  ]
}

test "a run with nothing to measure shows no times or rates" {
  expect measures_of(Results {}).map(((_, value)) => value).join(" ")
    == "8.00 0 - - - - 0 0 0 0 - - - 0 - -"
}

test "a percentile is the least time that covers that share of them" (times: List<Millis>) {
  percent = each(50, 95, 100)
  covering = times.filter(time => 100 * times.count(other => other <= time) >= percent * times.size)
  expect percentile(times.sorted(), percent)
    == (covering.min().map(least => format_seconds(least)) else "-")
}

test "the table fits in 80 columns, however many nodes a partition lists" (size: ClusterSize) {
  nodes = List.filled_by(size - 1, at => Size(size - 1 - at))  // The longest ids come first.
  partition = Partition { nodes, period: Period { start: 1000, length: 2000 } }
  impacts = [Impact { incident: :partition(partition) }]
  trial = Trial { tuning, traffic: Traffic {}, results: Results {}, impacts, nodes: [] }
  for line in comparison([trial]).lines() { expect line.size <= 80 }
}
