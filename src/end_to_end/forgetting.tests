// --forget-after, by itself and then with partitions and pauses.
import server/scenarios
import ../main { expect_saved_run, instant_copies, output_of, perfect, perfect_20ms, with_tool }

test "--forget-after is listed, and takes 1 ms to ten years" with scenarios {
  with_tool(() => {
    expect output_of("--help").contains("\n  --forget-after TIME ")
    expect output_of("--duration 1s --forget-after 1ms").contains(" 10 --forget-after 1ms --thr")
    expect output_of("--duration 1s --forget-after 10y").contains(" --forget-after 87600h0m0s ")
  })
}

test "both traces show a forgetting, after all else in its millisecond" with scenarios {
  with_tool(() => {
    arguments = "{perfect} --nodes 3 --duration 30s --crash 1@20.5s --crash 2@22.5s"
    output = output_of("{arguments} --forget-after 2s --trace {each("changes", "messages")}")
    expect output.lines().filter(line => line.starts_with("   24.611s"))
      == ["   24.611s  node 0 suspects 2, with a score of 8.01", "   24.611s  node 0 forgets 1"]
  })
}

test "a forgotten peer has no gaps, and the warm-up's guess" with scenarios {
  expect_saved_run(
    "forgotten_crash",
    "{instant_copies} --nodes 2 --duration 1m --forget-after 5s --threshold 8 --crash 1@20.5s "
      + "--trace changes --show-links",
  )
}

test "a heartbeat that arrives just as its sender would be forgotten is in time" with scenarios {
  expect_saved_run(
    "forgotten_just_in_time",
    "{instant_copies} --nodes 2 --duration 35s --forget-after 7.399s --threshold 7.99 "
      + "--threshold 8 --no-crashes --burst 1-0:loss=100@21s+9s --trace changes --show-links",
  )
}

test "a suspicion that ends soon enough leads to no forgetting" with scenarios {
  expect_saved_run(
    "forgotten_second_suspicion",
    "{instant_copies} --nodes 2 --duration 1m --forget-after 10s --threshold 8 "
      + "--crash 1@15.5s+5s --crash 1@30s+25.5s --trace changes --show-links",
  )
}

test "a forgotten peer's second crash is noticed later than its first" with scenarios {
  expect_saved_run(
    "forgotten_second_crash",
    "{perfect_20ms} --nodes 2 --duration 2m --margin 50ms --warm-up 4 --forget-after 10s "
      + "--crash 1@30s+20s --crash 1@51s --trace changes",
  )
}

test "a watcher that restarts times its next suspicion afresh" with scenarios {
  expect_saved_run(
    "forgotten_after_restart",
    "{instant_copies} --nodes 2 --duration 1m --forget-after 10s --threshold 8 "
      + "--crash 1@20.5s --crash 0@30s+2s --trace changes --show-links",
  )
}

test "forgetting keeps a partition from slowing the detection of a later crash" with scenarios {
  expect_saved_run(
    "forgotten_partition",
    "{instant_copies} --nodes 4 --duration 2m --forget-after 10s --threshold 2 --threshold 8 "
      + "--crash 3@1m10.5s --partition 0,1@30s+20s",
  )
}

test "a series of growing partitions escapes forgetting" with scenarios {
  expect_saved_run(
    "growing_partitions",
    "{perfect_20ms} --nodes 2 --duration 3m --no-crashes --forget-after 10s "
      + "--partition 0@30s+11s --partition 0@45s+25s --partition 0@75s+45s",
  )
}

test "a peer that's paused for long is forgotten, and its link keeps its false suspicions"
    with scenarios {
  expect_saved_run(
    "forgotten_pause",
    "{instant_copies} --nodes 2 --duration 1m30s --forget-after 20s --threshold 8 "
      + "--no-crashes --pause 1@20.5s+6s --pause 1@30s+40s --trace changes --show-links",
  )
}

test "a silence makes a gap if a pause put off its forgetting, and none if it came first"
    with scenarios {
  expect_saved_run(
    "escaped_forgetting",
    "{perfect_20ms} --nodes 3 --duration 40s --no-crashes --forget-after 5s "
      + "--burst 1-0:loss=100@12s+18s --burst 2-0:loss=100@21s+9s --pause 0@25.5s+6s --show-links",
  )
}
