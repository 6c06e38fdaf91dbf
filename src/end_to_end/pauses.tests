// --pause: what a paused node does, and then what its pauses do to its gaps.
import server/scenarios
import ../main {
  expect_saved_run, instant_copies, output_of, perfect, perfect_20ms, row, with_tool,
}

test "a pause is ridden out by a high threshold, and not by a low one" with scenarios {
  expect_saved_run(
    "pause",
    "{instant_copies} --nodes 2 --duration 40s --threshold 8 --threshold 20 --no-crashes "
      + "--pause 1@20.5s+4s --trace changes --show-links",
  )
}

test "what waited out a pause is traced in order, just ahead of that millisecond's arrivals"
    with scenarios {
  with_tool(() => {
    output = output_of(
      "{perfect} --nodes 2 --duration 4s --no-crashes --pause 0@1s+2010ms --trace messages"
    )
    expect output.lines()[5..16] == [
      "    1.000s  pause 0@1s+2.01s starts",
      "    1.000s  node 1 sends #1.2 to 0",
      "    2.000s  node 1 sends #1.3 to 0",
      "    3.000s  node 1 sends #1.4 to 0",
      "    3.010s  pause 0@1s+2.01s ends",
      "    3.010s  node 0 sends #1.2 to 1",
      "    3.010s  node 0 gets #1.2 from 1",
      "    3.010s  node 0 gets #1.3 from 1",
      "    3.010s  node 0 gets #1.4 from 1",
      "    3.020s  node 1 gets #1.2 from 0",
      "",
    ]
  })
}

test "a watcher's touching pauses put off its suspicion as one" with scenarios {
  expect_saved_run(
    "paused_watcher",
    "{instant_copies} --nodes 2 --duration 40s --threshold 8 --crash 1@20.5s --pause 0@24s+3s "
      + "--pause 0@21s+3s --trace changes --show-links",
  )
}

test "a node that restarts during its pause is paused at once" with scenarios {
  expect_saved_run(
    "paused_restart",
    "{instant_copies} --nodes 2 --duration 40s --threshold 8 --crash 1@20s+2s "
      + "--pause 1@15.5s+10s --trace changes --show-links",
  )
}

test "a watcher's short, frequent pauses leave a lossy link its patience" with scenarios {
  with_tool(() => {
    arguments = "--nodes 2 --no-crashes --duration 20m --threshold 3 --loss 0 --link 1-0:loss=40"
    pauses = List.filled_by(each(0, 600), at => " --pause 0@{1500 + 2000 * at}ms+10ms").join("")
    expect row(output_of("{arguments} --show-links{pauses}"), "1   0")[3] == "5.594s"
  })
}

test "a watcher that pauses once each interval still finishes its warm-up" with scenarios {
  with_tool(() => {
    pauses = List.filled_by(20, at => "--pause 0@{at}.3s+10ms").join(" ")
    output = output_of("{perfect} --nodes 2 --duration 20s --no-crashes --show-links {pauses}")
    expect row(output, "1   0") == ["19", "1.000s", "0.000s", "2.600s", "0"]
  })
}

test "a long gap is recorded whole, though the watcher paused in it" with scenarios {
  expect_saved_run(
    "gap_across_pause",
    "{perfect_20ms} --nodes 2 --duration 30s --threshold 3 --burst 1-0:loss=100@12s+3s "
      + "--pause 0@13.5s+10ms --crash 1@20.5s --trace changes --show-links",
  )
}

test "heartbeats that wait out a pause don't make a steady link look erratic" with scenarios {
  pauses = List.filled_by(7, at => "--pause 0@{2 * at}s+50ms").join(" ")
  expect_saved_run(
    "gaps_that_waited",
    "{perfect_20ms} --nodes 2 --duration 30s --crash 1@12.5s {pauses} --show-links",
  )
}

test "neither a copy nor a peer's restart makes a gap while the watcher is paused" with scenarios {
  expect_saved_run(
    "restart_that_waited",
    "--loss 0 --repeat 100 --repeat-delay 0s --jitter 0s --nodes 2 --duration 40s "
      + "--pause 0@12.5s+20s --crash 1@15.5s+10.2s --trace changes --show-links",
  )
}

// It never heard what waited, so the copies that come after its restart count, and make a gap.
test "a node that crashes while paused keeps none of the stamps that waited" with scenarios {
  with_tool(() => {
    arguments = "--nodes 2 --loss 0 --jitter 0s --repeat 100 --duration 40s "
      + "--crash 0@19.5s+0.5s --crash 1@20s --show-links"
    expect row(output_of(arguments), "1   0")[0] == "0"
    expect row(output_of("{arguments} --pause 0@10s+9.8s"), "1   0")[0] == "1"
  })
}
