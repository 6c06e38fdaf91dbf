// --trace. An incident's or a forgetting's lines are tested with that subject.
import server/scenarios
import ../main { output_of, perfect, with_tool }

test "a trace lists the changes, and leaves the report as it was" with scenarios {
  with_tool(() => {
    arguments = "{perfect} --nodes 2 --duration 1m --crash 1@20.5s+10s"
    expect output_of("{arguments} --trace changes") == """
      events at threshold 8.00
         20.500s  node 1 crashes
         22.611s  node 0 suspects 1, with a score of 8.01
         30.500s  node 1 restarts as incarnation 2
         30.510s  node 0 stops suspecting 1

      {output_of(arguments)}
      """
  })
}

test "a trace of a perfect network has each send and each arrival" with scenarios {
  with_tool(() => {
    output = output_of("{perfect} --nodes 2 --duration 1s --no-crashes --trace messages")
    expect output.lines()[1..6] == [
      "    0.000s  node 0 sends #1.1 to 1",
      "    0.000s  node 1 sends #1.1 to 0",
      "    0.010s  node 1 gets #1.1 from 0",
      "    0.010s  node 0 gets #1.1 from 1",
      "",
    ]
  })
}

test "a trace of messages says what became of each one" with scenarios {
  with_tool(() => {
    output = output_of("--nodes 2 --duration 1m --repeat 100 --crash 1@20.5s+2s --trace messages")
    expect output.contains("\n    0.000s  node 0 sends #1.1 to 1, which is copied\n")
    expect output.contains("node 1 is down, and misses #1.22 from 0\n")
    expect output.contains("node 0 gets #2.1 from 1, a new incarnation\n")

    lost = output.count("which is lost")
    repeated = output.count("as repeated")
    outdated = output.count("as outdated")
    superseded = output.count("as from an older")
    expect lost > 0 and repeated > 0 and outdated > 0 and superseded > 0
    expect output.contains("{output.count(" sends ")} sent, {lost} lost, {output.count("copied")} ")
    expect output.contains("ignored: {repeated} repeated, {outdated} outdated, {superseded} from")
  })
}
