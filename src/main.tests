// These tests run the real main on a simulated machine.
import server/scenarios { CommandResult, run_command }

fn with_tool(scene: fn()) { scenarios.run(main, autostart: false, scene) }

fn output_of(arguments: Str) -> Text {
  outcome = run_command(arguments)
  expect outcome.exit_code == 0 and outcome.stderr == ""
  outcome.stdout
}

// The cells that follow `label` in the report's table.
fn row(output: Str, label: Str) -> List<Text> {
  cells = output.lines().filter_map(line => line.trim().strip_prefix(label))
  expect cells.size == 1
  cells[0].words().map(word => Text(word))
}

fn refusal(message: Str) -> CommandResult {
  CommandResult { exit_code: 2, stderr: "heartbeat: {message} (see --help)\n" }
}

// None of these networks loses or copies a heartbeat, or varies its delay, so a run's times can be
// worked out by hand. Most tests use this one, where a heartbeat takes 10ms.
const perfect = "--loss 0 --repeat 0 --delay 10ms --jitter 0s"

// The saved runs were made with the default delay, and their outputs depend on it.
const perfect_20ms = "--loss 0 --repeat 0 --jitter 0s"

// The same, except that if a burst turns copying on, each copy arrives together with its original.
// The setting is in the replay line, so even a saved run with no copies can't do without it.
const instant_copies = "{perfect_20ms} --repeat-delay 0s"

// If one of these changes, so have the runs that people saved to replay.
const saved_outputs = embed "../test/saved/"

// The arguments have to print test/saved/NAME.out, and so does the replay line that ends it.
fn expect_saved_run(name: Str, arguments: Str) {
  saved = saved_outputs.first_where(((file, _)) => file == "{name}.out")
  (_, expected) = saved else panic("test/saved/ has no {name}.out")

  // The replay line leaves out the options that only show more of the same run.
  showing: List<Text> = ["--trace changes", "--trace messages", "--show-links"]
  with_tool(() => {
    output = output_of(arguments)
    expect output.bytes == expected
    replay = row(output, "replay with:") + showing.filter(option => arguments.contains(option))
    expect output_of(replay.join(" ")) == output
  })
}

test "the default run stays the same" with scenarios { expect_saved_run("default", "") }

test "a network that loses everything leaves every peer suspected" with scenarios {
  with_tool(() => {
    output = output_of("--nodes 3 --duration 1m --loss 100 --no-crashes")
    expect output.contains("360 sent, 360 lost, 0 delivered twice")
    expect row(output, "healthy nodes suspected") == ["6"]
    expect row(output, "per link per hour") == ["60.0000"]
    expect row(output, "mean length") == ["49.399s"]  // from 10.601s on
    expect row(output, "share of healthy time") == ["82.3317%"]
    expect row(output, "mean time") == ["-"]
  })
}

test "a node that's back up but still suspected shows in the report" with scenarios {
  with_tool(() => {
    // Node 1 is never heard, so on one link of the two it's suspected for the last 45s of the 50s
    // that it's up.
    output = output_of("{perfect} --nodes 2 --duration 1m --link 1-0:loss=100 --crash 1@5s+10s")
    expect row(output, "healthy nodes suspected") == ["0"]
    expect row(output, "still suspected after a restart") == ["1"]
    expect row(output, "mean wait") == ["45.000s"]
    expect row(output, "added share of healthy time") == ["45.0000%"]
  })
}

test "settings that are out of range are refused" with scenarios {
  with_tool(() => {
    expect run_command("--nodes 1") == refusal("--nodes must be 2 to 10000")
    expect run_command("--nodes 92337203685477580") == refusal("--nodes must be 2 to 10000")
    expect run_command("--loss 101") == refusal("--loss must be 0 to 100")
    expect run_command("--threshold -1") == refusal("--threshold must be 0 to 10000")
    expect run_command("--window 0") == refusal("--window must be 1 to 1000000")
    expect run_command("--delay 1500us")
      == refusal("--delay: has to be a whole number of milliseconds, from 0s to 10y")
    for length in ["0s", "3651d"] {
      expect run_command("--interval {length}")
        == refusal("--interval: has to be a whole number of milliseconds, from 1ms to 10y")
    }
  })
}

test "a time that's finer than a millisecond is refused wherever it's given" with scenarios {
  with_tool(() => {
    option = each("--jitter ", "--link 0-1:jitter=", "--crash 1@", "--crash 1@1s+")
    expect run_command("--duration 2s {option}1000000ns").exit_code == 0
    time = each("999ns", "1ms1ns", "1001us", "1.0000001s", "PT1.0000001S")
    expect run_command("--duration 2s {option}{time}").exit_code == 2
  })
}

test "scripted crashes on a perfect network" with scenarios {
  with_tool(() => {
    // Each node's last heartbeat arrives 490ms before its crash, and patience lasts for 2.6s.
    output = output_of("{perfect} --nodes 3 --duration 1m --crash 1@20.5s+1s --crash 2@40.5s")
    expect output.starts_with("3 nodes for 1m0s, with 2 crashes\n")
    expect row(output, "crashes noticed (once per watcher)") == ["2"]
    expect row(output, "longest time") == ["2.111s"]
    expect row(output, "back before it was suspected") == ["2"]
    expect row(output, "healthy nodes suspected") == ["0"]
  })
}

test "crashes that can't happen are refused" with scenarios {
  with_tool(() => {
    expect run_command("--crash 5@1s") == refusal(`--crash "5@1s": the nodes are 0 to 4`)
    expect run_command("--crash 1@1h") == refusal(`--crash "1@1h0m0s": the run is over by then`)
    expect run_command("--crash 1@9s --crash 1@1s")
      == refusal(`--crash "1@9s": that node is already down`)
    expect run_command("--crash 1@1s --no-crashes") == refusal("--crash can't go with --no-crashes")
    expect run_command("--crash 1@1s --downtime 5s")
      == refusal("--uptime and --downtime are only for random crashes")
    expect run_command("--no-crashes --uptime 5s")
      == refusal("--uptime and --downtime are only for random crashes")
    expect run_command("--crash soon")
      == refusal("--crash must be NODE@TIME or NODE@TIME+DOWNTIME, such as 2@90s+15s")
  })
}

test "a link can have its own conditions" with scenarios {
  with_tool(() => {
    output = output_of("{perfect} --nodes 3 --duration 1m --no-crashes --link 2-all:loss=100")
    expect output.contains("360 sent, 120 lost") and row(output, "healthy nodes suspected") == ["2"]
    expect run_command("--link 0-5:delay=1s")
      == refusal(`--link "0-5:delay=1s": the nodes are 0 to 4`)
    expect run_command("--link 5-all:delay=1s")
      == refusal(`--link "5-all:delay=1s": the nodes are 0 to 4`)
    expect run_command("--link 1-1:delay=1s")
      == refusal(`--link "1-1:delay=1s": a node has no link to itself`)
  })
}

test "thresholds are compared on the same run, each as if it were alone" with scenarios {
  with_tool(() => {
    output = output_of("--duration 10m --uptime 2m --threshold 2 --threshold 12.5")
    expect row(output, "threshold") == ["2.00", "12.50"]
    hasty = output_of("--duration 10m --uptime 2m --threshold 2")
    patient = output_of("--duration 10m --uptime 2m --threshold 12.5")
    expect hasty.lines()[..3] == patient.lines()[..3]
    for label in ["mean time", "healthy nodes suspected"] {
      expect row(hasty, label) != row(patient, label)
      expect row(output, label) == row(hasty, label) + row(patient, label)
    }
  })
}

test "the replay line gives the same output" with scenarios {
  with_tool(() => {
    crashes = each("--uptime 20s", "--no-crashes", "--crash 1@5s+2s --crash 0@1m")
    output = output_of("--seed -3 --duration 2m --interval 333ms --link all-1:jitter=2s {crashes}")
    expect output_of(row(output, "replay with:").join(" ")) == output
  })
}

test "a trace lists the changes, and leaves the report as it was" with scenarios {
  with_tool(() => {
    arguments = "{perfect} --nodes 2 --duration 1m --crash 1@20.5s+10s"
    expect output_of("{arguments} --trace changes") == """
      events at threshold 8.00
         20.500s  node 1 crashes
         22.611s  node 0 suspects 1, with a score of 8.01
         30.500s  node 1 restarts as incarnation 2
         30.510s  node 0 stops suspecting 1

      {output_of(arguments)}
      """
  })
}

test "a trace of messages says what became of each one" with scenarios {
  with_tool(() => {
    output = output_of("--nodes 2 --duration 1m --repeat 100 --crash 1@20.5s+2s --trace messages")
    expect output.contains("\n    0.000s  node 0 sends #1.1 to 1, which is copied\n")
    expect output.contains("node 1 is down, and misses #1.22 from 0\n")
    expect output.contains("node 0 gets #2.1 from 1, a new incarnation\n")

    lost = output.count("which is lost")
    repeated = output.count("as repeated")
    outdated = output.count("as outdated")
    superseded = output.count("as from an older")
    expect lost > 0 and repeated > 0 and outdated > 0 and superseded > 0
    expect output.contains("{output.count(" sends ")} sent, {lost} lost, {output.count("copied")} ")
    expect output.contains("ignored: {repeated} repeated, {outdated} outdated, {superseded} from")
  })
}

test "the table of links shows that only the erratic one earned more patience" with scenarios {
  with_tool(() => {
    output = output_of("{perfect} --nodes 2 --no-crashes --link 1-0:jitter=900ms --show-links")
    expect row(output, "0   1") == ["100", "1.000s", "0.000s", "2.600s", "0"]

    // The difference of two delays of up to 0.9s has a deviation of 0.37s, which gives about 5.5s.
    patience = row(output, "1   0")[3].trim_suffix("s").to_float() else panic("it's in seconds")
    expect 5.0 < patience < 6.0
  })
}

test "a false suspicion is listed under the link that it was about" with scenarios {
  with_tool(() => {
    output = output_of("{perfect} --nodes 2 --no-crashes --link 1-0:loss=100 --show-links")
    expect row(output, "1   0") == ["0", "1.000s", "1.000s", "10.600s", "1"]
    expect row(output, "0   1").last() == "0"
  })
}

test "each threshold has its own table of links, where a dead node is as it was when it crashed"
    with scenarios {
  with_tool(() => {
    // Node 1 crashes with one gap of 1s, and the nine guesses have a deviation of 1s each.
    arguments = "{perfect} --nodes 2 --duration 1m --crash 1@1.5s --show-links"
    output = output_of("{arguments} --threshold 1 --threshold 2")
    (first, some(second)) =
      output.cut_text("links at threshold 2.00") else panic("it has two tables")
    expect row(first, "0   1") == ["1", "1.000s", "0.948s", "2.148s", "0"]
    expect row(second, "0   1") == ["1", "1.000s", "0.948s", "3.296s", "0"]
  })
}

test "the table of links shows the gaps that were seen, and not the interval" with scenarios {
  with_tool(() => {
    // With half of the heartbeats lost, a gap is two intervals on average.
    output =
      output_of("{perfect} --nodes 2 --no-crashes --link 1-0:loss=50 --window 1000 --show-links")
    mean = row(output, "1   0")[1].trim_suffix("s").to_float() else panic("it's in seconds")
    expect 1.8 < mean < 2.2
  })
}

test "a trace of a perfect network has each send and each arrival" with scenarios {
  with_tool(() => {
    output = output_of("{perfect} --nodes 2 --duration 1s --no-crashes --trace messages")
    expect output.lines()[1..6] == [
      "    0.000s  node 0 sends #1.1 to 1",
      "    0.000s  node 1 sends #1.1 to 0",
      "    0.010s  node 1 gets #1.1 from 0",
      "    0.010s  node 0 gets #1.1 from 1",
      "",
    ]
  })
}

test "the margin is a fifth of the interval, rounded up, unless it's given" with scenarios {
  with_tool(() => {
    expect output_of("--duration 1s --interval 11ms").contains(" --margin 3ms ")
    expect output_of("--duration 1s --interval 11ms --margin 7ms").contains(" --margin 7ms ")
  })
}

test "a burst is traced ahead of all else in its millisecond, and ends the replay line"
    with scenarios {
  with_tool(() => {
    bursts = "--burst 0-1:loss=100@2s+1m --burst 1-all:delay=5ms@1s+1s"
    output = output_of("{bursts} {perfect} --nodes 2 --duration 3s --crash 1@2s --trace messages")
    expect output.lines()[5..15] == [
      "    1.000s  burst 1-all:delay=5ms@1s+1s starts",
      "    1.000s  node 0 sends #1.2 to 1",
      "    1.000s  node 1 sends #1.2 to 0",
      "    1.005s  node 0 gets #1.2 from 1",
      "    1.010s  node 1 gets #1.2 from 0",
      "    2.000s  burst 1-all:delay=5ms@1s+1s ends",
      "    2.000s  burst 0-1:loss=100.00@2s+1m0s starts",
      "    2.000s  node 1 crashes",
      "    2.000s  node 0 sends #1.3 to 1, which is lost",
      "",
    ]
    expect output.ends_with(
      " --crash 1@2s --burst 0-1:loss=100.00@2s+1m0s --burst 1-all:delay=5ms@1s+1s\n"
    )
  })
}

test "bursts that can't happen are refused" with scenarios {
  with_tool(() => {
    expect run_command("--burst 0-5:delay=1s@1s+1s")
      == refusal(`--burst "0-5:delay=1s@1s+1s": the nodes are 0 to 4`)
    expect run_command("--burst 1-1:delay=1s@1s+1s")
      == refusal(`--burst "1-1:delay=1s@1s+1s": a node has no link to itself`)
    expect run_command("--burst 0-1:delay=1s@1h+1s")
      == refusal(`--burst "0-1:delay=1s@1h0m0s+1s": the run is over by then`)
    expect run_command("--burst 0-1:delay=1s@1s{each("", "+0s")}") == refusal(
      "--burst must be FROM-TO:NAME=VALUE,...@START+LENGTH with a length above 0, such as 2-all:loss=40@5m+1m"
    )
  })
}

test "what was sent before a partition still arrives, and so does its copy" with scenarios {
  with_tool(() => {
    network = "--loss 0 --repeat 100 --delay 1.5s --jitter 0s --repeat-delay 0s --no-crashes"
    output = output_of("{network} --nodes 2 --duration 3s --partition 1@1s+1h --trace messages")
    expect output.contains("6 sent, 4 lost, 2 delivered twice")
    expect output.contains("    1.000s  partition 1@1s+1h0m0s starts\n")
    expect output.count("1.500s  node 0 gets #1.1 from 1") == 2
  })
}

test "partitions that can't happen are refused" with scenarios {
  with_tool(() => {
    expect run_command("--nodes 3 --partition 0,1,2@10s+5s")
      == refusal(`--partition "0,1,2@10s+5s": every node is listed, so nothing is cut`)
    expect run_command("--partition 1,0,1@1s+1s")
      == refusal(`--partition "1,0,1@1s+1s": node 1 is listed twice`)
    expect run_command("--partition 0,5@1s+1s")
      == refusal(`--partition "0,5@1s+1s": the nodes are 0 to 4`)
    expect run_command("--partition 0@1h+1s")
      == refusal(`--partition "0@1h0m0s+1s": the run is over by then`)
    expect run_command("--partition 0@1s{each("", "+0s")}") == refusal(
      "--partition must be NODE,...@START+LENGTH with a length above 0, such as 0,1@10m+30s"
    )
  })
}

test "what waited out a pause is traced in order, just ahead of that millisecond's arrivals"
    with scenarios {
  with_tool(() => {
    output = output_of(
      "{perfect} --nodes 2 --duration 4s --no-crashes --pause 0@1s+2010ms --trace messages"
    )
    expect output.lines()[5..16] == [
      "    1.000s  pause 0@1s+2.01s starts",
      "    1.000s  node 1 sends #1.2 to 0",
      "    2.000s  node 1 sends #1.3 to 0",
      "    3.000s  node 1 sends #1.4 to 0",
      "    3.010s  pause 0@1s+2.01s ends",
      "    3.010s  node 0 sends #1.2 to 1",
      "    3.010s  node 0 gets #1.2 from 1",
      "    3.010s  node 0 gets #1.3 from 1",
      "    3.010s  node 0 gets #1.4 from 1",
      "    3.020s  node 1 gets #1.2 from 0",
      "",
    ]
  })
}

test "pauses that can't happen are refused" with scenarios {
  with_tool(() => {
    expect run_command("--pause 5@1s+1s") == refusal(`--pause "5@1s+1s": the nodes are 0 to 4`)
    expect run_command("--duration 1m --pause 1@60s+5s")
      == refusal(`--pause "1@1m0s+5s": the run is over by then`)
    expect run_command("--pause {each("1@1s", "1@1s+0s", "all@1s+1s", "0,1@1s+1s")}")
      == refusal("--pause must be NODE@START+LENGTH with a length above 0, such as 2@90s+4s")
  })
}

test "each incident has three rows at the end of the table" with scenarios {
  with_tool(() => {
    incidents = "--pause 1@20.5s+4s --partition 0@59s+1h"
    output = output_of("{perfect} --nodes 2 --duration 1m --no-crashes {incidents}")
    expect output.lines()[20..27].map(line => line.words().list().join(" ")) == [
      "suspected in partition 0@59s+1h0m0s 0",
      "first after -",
      "patience left -",
      "suspected in pause 1@20.5s+4s 1",
      "first after 2.111s",
      "patience left 8.726s",
      "",
    ]
  })
}

test "a partition slows the detection of a later crash" with scenarios {
  expect_saved_run(
    "partition",
    "{instant_copies} --nodes 4 --duration 2m --threshold 2 --threshold 8 --crash 3@1m10.5s "
      + "--partition 0,1@30s+20s",
  )
}

test "a pause is ridden out by a high threshold, and not by a low one" with scenarios {
  expect_saved_run(
    "pause",
    "{instant_copies} --nodes 2 --duration 40s --threshold 8 --threshold 20 --no-crashes "
      + "--pause 1@20.5s+4s --trace changes --show-links",
  )
}

test "a watcher's touching pauses put off its suspicion as one" with scenarios {
  expect_saved_run(
    "paused_watcher",
    "{instant_copies} --nodes 2 --duration 40s --threshold 8 --crash 1@20.5s --pause 0@24s+3s "
      + "--pause 0@21s+3s --trace changes --show-links",
  )
}

test "a node that restarts during its pause is paused at once" with scenarios {
  expect_saved_run(
    "paused_restart",
    "{instant_copies} --nodes 2 --duration 40s --threshold 8 --crash 1@20s+2s "
      + "--pause 1@15.5s+10s --trace changes --show-links",
  )
}

test "a suspicion may count under several incidents" with scenarios {
  expect_saved_run(
    "mixed_incidents",
    "{instant_copies} --nodes 2 --duration 40s --threshold 8 --link 1-0:delay=50ms "
      + "--no-crashes --partition 1@30s+1m --burst all-all:delay=4.5s,repeat=100@15s+3s "
      + "--burst 1-0:delay=700ms@15s+20s --trace changes --show-links",
  )
}

test "the last burst wins where two overlap" with scenarios {
  expect_saved_run(
    "overlapping_bursts",
    "{instant_copies} --nodes 3 --duration 30s --threshold 8 --no-crashes "
      + "--burst 2-all:loss=100@12s+2s --burst 2-0:loss=0@13s+1s --show-links",
  )
}

test "--forget-after is listed, and takes 1 ms to ten years" with scenarios {
  with_tool(() => {
    expect output_of("--help").contains("\n  --forget-after TIME ")
    expect output_of("--duration 1s --forget-after 1ms").contains(" 10 --forget-after 1ms --thr")
    expect output_of("--duration 1s --forget-after 10y").contains(" --forget-after 87600h0m0s ")
    for time in ["0s", "1500us", "3650d1ms"] {
      expect run_command("--forget-after {time}")
        == refusal("--forget-after: has to be a whole number of milliseconds, from 1ms to 10y")
    }

    outcome = run_command("--forget-after {each("-1s", "1ms1ns", "5", "never", "")}".trim())
    expect outcome.exit_code == 2 and outcome.stdout == ""
    expect outcome.stderr.contains("--forget-after")
  })
}

test "both traces show a forgetting, after all else in its millisecond" with scenarios {
  with_tool(() => {
    arguments = "{perfect} --nodes 3 --duration 30s --crash 1@20.5s --crash 2@22.5s"
    output = output_of("{arguments} --forget-after 2s --trace {each("changes", "messages")}")
    expect output.lines().filter(line => line.starts_with("   24.611s"))
      == ["   24.611s  node 0 suspects 2, with a score of 8.01", "   24.611s  node 0 forgets 1"]
  })
}

test "forgetting keeps a partition from slowing the detection of a later crash" with scenarios {
  expect_saved_run(
    "forgotten_partition",
    "{instant_copies} --nodes 4 --duration 2m --forget-after 10s --threshold 2 --threshold 8 "
      + "--crash 3@1m10.5s --partition 0,1@30s+20s",
  )
}

test "a forgotten peer has no gaps, and the warm-up's guess" with scenarios {
  expect_saved_run(
    "forgotten_crash",
    "{instant_copies} --nodes 2 --duration 1m --forget-after 5s --threshold 8 --crash 1@20.5s "
      + "--trace changes --show-links",
  )
}

test "a heartbeat that arrives just as its sender would be forgotten is in time" with scenarios {
  expect_saved_run(
    "forgotten_just_in_time",
    "{instant_copies} --nodes 2 --duration 35s --forget-after 7.399s --threshold 7.99 "
      + "--threshold 8 --no-crashes --burst 1-0:loss=100@21s+9s --trace changes --show-links",
  )
}

test "a suspicion that ends soon enough leads to no forgetting" with scenarios {
  expect_saved_run(
    "forgotten_second_suspicion",
    "{instant_copies} --nodes 2 --duration 1m --forget-after 10s --threshold 8 "
      + "--crash 1@15.5s+5s --crash 1@30s+25.5s --trace changes --show-links",
  )
}

test "a watcher that restarts times its next suspicion afresh" with scenarios {
  expect_saved_run(
    "forgotten_after_restart",
    "{instant_copies} --nodes 2 --duration 1m --forget-after 10s --threshold 8 "
      + "--crash 1@20.5s --crash 0@30s+2s --trace changes --show-links",
  )
}

test "a peer that's paused for long is forgotten, and its link keeps its false suspicions"
    with scenarios {
  expect_saved_run(
    "forgotten_pause",
    "{instant_copies} --nodes 2 --duration 1m30s --forget-after 20s --threshold 8 "
      + "--no-crashes --pause 1@20.5s+6s --pause 1@30s+40s --trace changes --show-links",
  )
}

test "a watcher's short, frequent pauses leave a lossy link its patience" with scenarios {
  with_tool(() => {
    arguments = "--nodes 2 --no-crashes --duration 20m --threshold 3 --loss 0 --link 1-0:loss=40"
    pauses = List.filled_by(each(0, 600), at => " --pause 0@{1500 + 2000 * at}ms+10ms").join("")
    expect row(output_of("{arguments} --show-links{pauses}"), "1   0")[3] == "5.594s"
  })
}

test "a watcher that pauses once each interval still finishes its warm-up" with scenarios {
  with_tool(() => {
    pauses = List.filled_by(20, at => "--pause 0@{at}.3s+10ms").join(" ")
    output = output_of("{perfect} --nodes 2 --duration 20s --no-crashes --show-links {pauses}")
    expect row(output, "1   0") == ["19", "1.000s", "0.000s", "2.600s", "0"]
  })
}

test "a long gap is recorded whole, though the watcher paused in it" with scenarios {
  expect_saved_run(
    "gap_across_pause",
    "{perfect_20ms} --nodes 2 --duration 30s --threshold 3 --burst 1-0:loss=100@12s+3s "
      + "--pause 0@13.5s+10ms --crash 1@20.5s --trace changes --show-links",
  )
}

test "heartbeats that wait out a pause don't make a steady link look erratic" with scenarios {
  pauses = List.filled_by(7, at => "--pause 0@{2 * at}s+50ms").join(" ")
  expect_saved_run(
    "gaps_that_waited",
    "{perfect_20ms} --nodes 2 --duration 30s --crash 1@12.5s {pauses} --show-links",
  )
}

test "neither a copy nor a peer's restart makes a gap while the watcher is paused" with scenarios {
  expect_saved_run(
    "restart_that_waited",
    "--loss 0 --repeat 100 --repeat-delay 0s --jitter 0s --nodes 2 --duration 40s "
      + "--pause 0@12.5s+20s --crash 1@15.5s+10.2s --trace changes --show-links",
  )
}

test "a silence makes a gap if a pause put off its forgetting, and none if it came first"
    with scenarios {
  expect_saved_run(
    "escaped_forgetting",
    "{perfect_20ms} --nodes 3 --duration 40s --no-crashes --forget-after 5s "
      + "--burst 1-0:loss=100@12s+18s --burst 2-0:loss=100@21s+9s --pause 0@25.5s+6s --show-links",
  )
}

test "a partition of more than eight nodes is shortened in its row, and nowhere else"
    with scenarios {
  expect_saved_run(
    "large_partition",
    "{perfect_20ms} --nodes 12 --duration 8s --no-crashes --partition 0,1,2,3,4,5,6,7@1s+2s "
      + "--partition 11,3,7,0,1,2,4,5,6@4s+2s --trace changes",
  )
}

// No receiver can tell these copies from late heartbeats, so README.md gives this as a limit.
test "copies of missed heartbeats make a gap even after their sender has died" with scenarios {
  with_tool(() => {
    arguments = "--nodes 2 --loss 0 --jitter 0s --duration 1m --crash 0@10s+10s --crash 1@20s"
    (repeat, gaps, time) = each((0, "0", "10.601s"), (100, "1", "24.881s"))
    output = output_of("{arguments} --repeat {repeat} --show-links")
    expect row(output, "1   0")[0] == gaps and row(output, "longest time") == [time]
  })
}

const long_run = "--nodes 30 --duration 80000h --interval 8000h"

test "too many random crashes are refused, even with the default means" with scenarios {
  with_tool(() => {
    too_many = refusal(
      "too many random crashes: --nodes * --duration / (--uptime + --downtime) must be at most 10,000,000"
    )
    flapping = "--nodes 2 --interval 1d --uptime 1ms --downtime 1ms"
    expect run_command("{flapping} --duration 1y") == too_many
    expect run_command("{flapping} --duration 10000.001s") == too_many
    expect run_command(long_run) == too_many
  })
}

test "a run that's too long for random crashes is accepted without them" with scenarios {
  expect_saved_run("long_without_crashes", "{perfect_20ms} {long_run} --no-crashes")
}
