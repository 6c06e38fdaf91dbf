// Command lines that exit with 2.
import server/scenarios { CommandResult, run_command }
import ../main { with_tool }

fn refusal(message: Str) -> CommandResult {
  CommandResult { exit_code: 2, stderr: "heartbeat: {message} (see --help)\n" }
}

test "settings that are out of range are refused" with scenarios {
  with_tool(() => {
    expect run_command("--nodes 1") == refusal("--nodes must be 2 to 10000")
    expect run_command("--nodes 92337203685477580") == refusal("--nodes must be 2 to 10000")
    expect run_command("--loss 101") == refusal("--loss must be 0 to 100")
    expect run_command("--threshold -1") == refusal("--threshold must be 0 to 10000")
    expect run_command("--window 0") == refusal("--window must be 1 to 1000000")
    expect run_command("--delay 1500us")
      == refusal("--delay: has to be a whole number of milliseconds, from 0s to 10y")
    for length in ["0s", "3651d"] {
      expect run_command("--interval {length}")
        == refusal("--interval: has to be a whole number of milliseconds, from 1ms to 10y")
    }
  })
}

test "a time that's finer than a millisecond is refused wherever it's given" with scenarios {
  with_tool(() => {
    option = each("--jitter ", "--link 0-1:jitter=", "--crash 1@", "--crash 1@1s+")
    expect run_command("--duration 2s {option}1000000ns").exit_code == 0
    time = each("999ns", "1ms1ns", "1001us", "1.0000001s", "PT1.0000001S")
    expect run_command("--duration 2s {option}{time}").exit_code == 2
  })
}

test "--forget-after is refused unless it's from 1 ms to ten years" with scenarios {
  with_tool(() => {
    for time in ["0s", "1500us", "3650d1ms"] {
      expect run_command("--forget-after {time}")
        == refusal("--forget-after: has to be a whole number of milliseconds, from 1ms to 10y")
    }

    outcome = run_command("--forget-after {each("-1s", "1ms1ns", "5", "never", "")}".trim())
    expect outcome.exit_code == 2 and outcome.stdout == ""
    expect outcome.stderr.contains("--forget-after")
  })
}

test "links that don't exist are refused" with scenarios {
  with_tool(() => {
    expect run_command("--link 0-5:delay=1s")
      == refusal(`--link "0-5:delay=1s": the nodes are 0 to 4`)
    expect run_command("--link 5-all:delay=1s")
      == refusal(`--link "5-all:delay=1s": the nodes are 0 to 4`)
    expect run_command("--link 1-1:delay=1s")
      == refusal(`--link "1-1:delay=1s": a node has no link to itself`)
  })
}

test "crashes that can't happen are refused" with scenarios {
  with_tool(() => {
    expect run_command("--crash 5@1s") == refusal(`--crash "5@1s": the nodes are 0 to 4`)
    expect run_command("--crash 1@1h") == refusal(`--crash "1@1h0m0s": the run is over by then`)
    expect run_command("--crash 1@9s --crash 1@1s")
      == refusal(`--crash "1@9s": that node is already down`)
    expect run_command("--crash 1@1s --no-crashes") == refusal("--crash can't go with --no-crashes")
    expect run_command("--crash 1@1s --downtime 5s")
      == refusal("--uptime and --downtime are only for random crashes")
    expect run_command("--no-crashes --uptime 5s")
      == refusal("--uptime and --downtime are only for random crashes")
    expect run_command("--crash soon")
      == refusal("--crash must be NODE@TIME or NODE@TIME+DOWNTIME, such as 2@90s+15s")
  })
}

test "too many random crashes are refused, even with the default means" with scenarios {
  with_tool(() => {
    too_many = refusal(
      "too many random crashes: --nodes * --duration / (--uptime + --downtime) must be at most 10,000,000"
    )
    flapping = "--nodes 2 --interval 1d --uptime 1ms --downtime 1ms"
    expect run_command("{flapping} --duration 1y") == too_many
    expect run_command("{flapping} --duration 10000.001s") == too_many
    expect run_command("--nodes 30 --duration 80000h --interval 8000h") == too_many
  })
}

test "bursts that can't happen are refused" with scenarios {
  with_tool(() => {
    expect run_command("--burst 0-5:delay=1s@1s+1s")
      == refusal(`--burst "0-5:delay=1s@1s+1s": the nodes are 0 to 4`)
    expect run_command("--burst 1-1:delay=1s@1s+1s")
      == refusal(`--burst "1-1:delay=1s@1s+1s": a node has no link to itself`)
    expect run_command("--burst 0-1:delay=1s@1h+1s")
      == refusal(`--burst "0-1:delay=1s@1h0m0s+1s": the run is over by then`)
    expect run_command("--burst 0-1:delay=1s@1s{each("", "+0s")}") == refusal(
      "--burst must be FROM-TO:NAME=VALUE,...@START+LENGTH with a length above 0, such as 2-all:loss=40@5m+1m"
    )
  })
}

test "partitions that can't happen are refused" with scenarios {
  with_tool(() => {
    expect run_command("--nodes 3 --partition 0,1,2@10s+5s")
      == refusal(`--partition "0,1,2@10s+5s": every node is listed, so nothing is cut`)
    expect run_command("--partition 1,0,1@1s+1s")
      == refusal(`--partition "1,0,1@1s+1s": node 1 is listed twice`)
    expect run_command("--partition 0,5@1s+1s")
      == refusal(`--partition "0,5@1s+1s": the nodes are 0 to 4`)
    expect run_command("--partition 0@1h+1s")
      == refusal(`--partition "0@1h0m0s+1s": the run is over by then`)
    expect run_command("--partition 0@1s{each("", "+0s")}") == refusal(
      "--partition must be NODE,...@START+LENGTH with a length above 0, such as 0,1@10m+30s"
    )
  })
}

test "pauses that can't happen are refused" with scenarios {
  with_tool(() => {
    expect run_command("--pause 5@1s+1s") == refusal(`--pause "5@1s+1s": the nodes are 0 to 4`)
    expect run_command("--duration 1m --pause 1@60s+5s")
      == refusal(`--pause "1@1m0s+5s": the run is over by then`)
    expect run_command("--pause {each("1@1s", "1@1s+0s", "all@1s+1s", "0,1@1s+1s")}")
      == refusal("--pause must be NODE@START+LENGTH with a length above 0, such as 2@90s+4s")
  })
}

test "of several mistakes, the one that's reported goes by its option and not its place"
    with scenarios {
  with_tool(() => {
    // Each of these outranks all that come before it.
    mistakes: List<Text> = [
      "--pause 9@1s+1s",
      "--partition 9@1s+1s",
      "--burst 1-1:loss=5@1s+1s",
      "--crash 1@9s --crash 1@1s",
      "--crash 9@1s",
      "--link 1-1:loss=5",
    ]
    for at, mistake in mistakes {
      expect run_command(mistakes[..at + 1].join(" ")) == run_command(mistake)
    }

    expect run_command("--pause 9@1s+1s --burst 1-1:loss=5@1s+1s --crash 1@9s --crash 1@1s")
      == refusal(`--crash "1@9s": that node is already down`)
  })
}

test "a mistake in an option's nodes is reported ahead of one in its time" with scenarios {
  with_tool(() => {
    expect run_command("--crash 9@2h") == refusal(`--crash "9@2h0m0s": the nodes are 0 to 4`)
    expect run_command("--pause 9@1s+1s --partition 1,0,1@2h+1s")
      == refusal(`--partition "1,0,1@2h0m0s+1s": node 1 is listed twice`)
  })
}
