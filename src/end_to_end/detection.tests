// What the report says of crashes and false suspicions, in runs with no incidents.
import server/scenarios
import ../main { expect_saved_run, output_of, perfect, perfect_20ms, row, with_tool }

test "scripted crashes on a perfect network" with scenarios {
  with_tool(() => {
    // Each node's last heartbeat arrives 490ms before its crash, and patience lasts for 2.6s.
    output = output_of("{perfect} --nodes 3 --duration 1m --crash 1@20.5s+1s --crash 2@40.5s")
    expect output.starts_with("3 nodes for 1m0s, with 2 crashes\n")
    expect row(output, "crashes noticed (once per watcher)") == ["2"]
    expect row(output, "longest time") == ["2.111s"]
    expect row(output, "back before it was suspected") == ["2"]
    expect row(output, "healthy nodes suspected") == ["0"]
  })
}

test "a crash just after a heartbeat takes an interval longer to notice" with scenarios {
  expect_saved_run(
    "crash_as_heartbeat_is_due",
    "{perfect_20ms} --nodes 3 --duration 80s --threshold 2 --crash 1@70s --crash 2@70.001s "
      + "--trace changes",
  )
}

test "a crash isn't noticed by a node that crashes with it, or after the run ends" with scenarios {
  expect_saved_run(
    "simultaneous_crashes",
    "{perfect_20ms} --nodes 4 --duration 10s --interval 333ms --window 3 --crash 1@5s "
      + "--crash 2@5s --crash 3@9.9s --show-links",
  )
}

test "a network that loses everything leaves every peer suspected" with scenarios {
  with_tool(() => {
    output = output_of("--nodes 3 --duration 1m --loss 100 --no-crashes")
    expect output.contains("360 sent, 360 lost, 0 delivered twice")
    expect row(output, "healthy nodes suspected") == ["6"]
    expect row(output, "per link per hour") == ["60.0000"]
    expect row(output, "mean length") == ["49.399s"]  // from 10.601s on
    expect row(output, "share of healthy time") == ["82.3317%"]
    expect row(output, "mean time") == ["-"]
  })
}

test "a node that's back up but still suspected shows in the report" with scenarios {
  with_tool(() => {
    // Node 1 is never heard, so on one link of the two it's suspected for the last 45s of the 50s
    // that it's up.
    output = output_of("{perfect} --nodes 2 --duration 1m --link 1-0:loss=100 --crash 1@5s+10s")
    expect row(output, "healthy nodes suspected") == ["0"]
    expect row(output, "still suspected after a restart") == ["1"]
    expect row(output, "mean wait") == ["45.000s"]
    expect row(output, "added share of healthy time") == ["45.0000%"]
  })
}

test "a link can have its own conditions" with scenarios {
  with_tool(() => {
    output = output_of("{perfect} --nodes 3 --duration 1m --no-crashes --link 2-all:loss=100")
    expect output.contains("360 sent, 120 lost") and row(output, "healthy nodes suspected") == ["2"]
  })
}

test "thresholds are compared on the same run, each as if it were alone" with scenarios {
  with_tool(() => {
    output = output_of("--duration 10m --uptime 2m --threshold 2 --threshold 12.5")
    expect row(output, "threshold") == ["2.00", "12.50"]
    hasty = output_of("--duration 10m --uptime 2m --threshold 2")
    patient = output_of("--duration 10m --uptime 2m --threshold 12.5")
    expect hasty.lines()[..3] == patient.lines()[..3]
    for label in ["mean time", "healthy nodes suspected"] {
      expect row(hasty, label) != row(patient, label)
      expect row(output, label) == row(hasty, label) + row(patient, label)
    }
  })
}

test "a crash counts as noticed even if a late heartbeat ends the suspicion" with scenarios {
  expect_saved_run(
    "withdrawn_suspicion",
    "{perfect_20ms} --nodes 2 --duration 1m --burst 1-0:delay=10s@20s+1s --crash 1@20.5s+11s "
      + "--trace changes --show-links",
  )
}

test "outdated heartbeats and an older incarnation's don't put off a suspicion" with scenarios {
  expect_saved_run(
    "stale_heartbeats",
    "{perfect_20ms} --nodes 2 --duration 40s --burst 1-0:delay=2.5s@15s+1s "
      + "--burst 1-0:delay=10s@20s+1s --crash 1@20.5s+0.5s --crash 1@23.5s --trace changes "
      + "--show-links",
  )
}

// No receiver can tell these copies from late heartbeats, so README.md gives this as a limit.
test "copies of missed heartbeats make a gap even after their sender has died" with scenarios {
  with_tool(() => {
    arguments = "--nodes 2 --loss 0 --jitter 0s --duration 1m --crash 0@10s+10s --crash 1@20s"
    (repeat, gaps, time) = each((0, "0", "10.601s"), (100, "1", "24.881s"))
    output = output_of("{arguments} --repeat {repeat} --show-links")
    expect row(output, "1   0")[0] == gaps and row(output, "longest time") == [time]
  })
}

test "a run that's too long for random crashes is accepted without them" with scenarios {
  expect_saved_run(
    "long_without_crashes",
    "{perfect_20ms} --nodes 30 --duration 80000h --interval 8000h --no-crashes",
  )
}
