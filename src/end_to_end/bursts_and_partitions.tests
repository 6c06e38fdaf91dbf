// --burst and --partition, and the rows that every kind of incident has in the report.
import server/scenarios
import ../main { expect_saved_run, instant_copies, output_of, perfect, perfect_20ms, with_tool }

test "a burst is traced ahead of all else in its millisecond, and ends the replay line"
    with scenarios {
  with_tool(() => {
    bursts = "--burst 0-1:loss=100@2s+1m --burst 1-all:delay=5ms@1s+1s"
    output = output_of("{bursts} {perfect} --nodes 2 --duration 3s --crash 1@2s --trace messages")
    expect output.lines()[5..15] == [
      "    1.000s  burst 1-all:delay=5ms@1s+1s starts",
      "    1.000s  node 0 sends #1.2 to 1",
      "    1.000s  node 1 sends #1.2 to 0",
      "    1.005s  node 0 gets #1.2 from 1",
      "    1.010s  node 1 gets #1.2 from 0",
      "    2.000s  burst 1-all:delay=5ms@1s+1s ends",
      "    2.000s  burst 0-1:loss=100.00@2s+1m0s starts",
      "    2.000s  node 1 crashes",
      "    2.000s  node 0 sends #1.3 to 1, which is lost",
      "",
    ]
    expect output.ends_with(
      " --crash 1@2s --burst 0-1:loss=100.00@2s+1m0s --burst 1-all:delay=5ms@1s+1s\n"
    )
  })
}

test "the last burst wins where two overlap" with scenarios {
  expect_saved_run(
    "overlapping_bursts",
    "{instant_copies} --nodes 3 --duration 30s --threshold 8 --no-crashes "
      + "--burst 2-all:loss=100@12s+2s --burst 2-0:loss=0@13s+1s --show-links",
  )
}

test "what was sent before a partition still arrives, and so does its copy" with scenarios {
  with_tool(() => {
    network = "--loss 0 --repeat 100 --delay 1.5s --jitter 0s --repeat-delay 0s --no-crashes"
    output = output_of("{network} --nodes 2 --duration 3s --partition 1@1s+1h --trace messages")
    expect output.contains("6 sent, 4 lost, 2 delivered twice")
    expect output.contains("    1.000s  partition 1@1s+1h0m0s starts\n")
    expect output.count("1.500s  node 0 gets #1.1 from 1") == 2
  })
}

test "a partition slows the detection of a later crash" with scenarios {
  expect_saved_run(
    "partition",
    "{instant_copies} --nodes 4 --duration 2m --threshold 2 --threshold 8 --crash 3@1m10.5s "
      + "--partition 0,1@30s+20s",
  )
}

test "each incident has three rows at the end of the table" with scenarios {
  with_tool(() => {
    incidents = "--pause 1@20.5s+4s --partition 0@59s+1h"
    output = output_of("{perfect} --nodes 2 --duration 1m --no-crashes {incidents}")
    expect output.lines()[20..27].map(line => line.words().list().join(" ")) == [
      "suspected in partition 0@59s+1h0m0s 0",
      "first after -",
      "patience left -",
      "suspected in pause 1@20.5s+4s 1",
      "first after 2.111s",
      "patience left 8.726s",
      "",
    ]
  })
}

test "a suspicion may count under several incidents" with scenarios {
  expect_saved_run(
    "mixed_incidents",
    "{instant_copies} --nodes 2 --duration 40s --threshold 8 --link 1-0:delay=50ms "
      + "--no-crashes --partition 1@30s+1m --burst all-all:delay=4.5s,repeat=100@15s+3s "
      + "--burst 1-0:delay=700ms@15s+20s --trace changes --show-links",
  )
}

test "a partition of more than eight nodes is shortened in its row, and nowhere else"
    with scenarios {
  expect_saved_run(
    "large_partition",
    "{perfect_20ms} --nodes 12 --duration 8s --no-crashes --partition 0,1,2,3,4,5,6,7@1s+2s "
      + "--partition 11,3,7,0,1,2,4,5,6@4s+2s --trace changes",
  )
}
