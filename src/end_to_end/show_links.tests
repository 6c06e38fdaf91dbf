// --show-links, the table of what each node has learned of each peer.
import server/scenarios
import ../main { output_of, perfect, row, with_tool }

test "the table of links shows that only the erratic one earned more patience" with scenarios {
  with_tool(() => {
    output = output_of("{perfect} --nodes 2 --no-crashes --link 1-0:jitter=900ms --show-links")
    expect row(output, "0   1") == ["100", "1.000s", "0.000s", "2.600s", "0"]

    // The difference of two delays of up to 0.9s has a deviation of 0.37s, which gives about 5.5s.
    patience = row(output, "1   0")[3].trim_suffix("s").to_float() else panic("it's in seconds")
    expect 5.0 < patience < 6.0
  })
}

test "the table of links shows the gaps that were seen, and not the interval" with scenarios {
  with_tool(() => {
    // With half of the heartbeats lost, a gap is two intervals on average.
    output =
      output_of("{perfect} --nodes 2 --no-crashes --link 1-0:loss=50 --window 1000 --show-links")
    mean = row(output, "1   0")[1].trim_suffix("s").to_float() else panic("it's in seconds")
    expect 1.8 < mean < 2.2
  })
}

test "a false suspicion is listed under the link that it was about" with scenarios {
  with_tool(() => {
    output = output_of("{perfect} --nodes 2 --no-crashes --link 1-0:loss=100 --show-links")
    expect row(output, "1   0") == ["0", "1.000s", "1.000s", "10.600s", "1"]
    expect row(output, "0   1").last() == "0"
  })
}

test "each threshold has its own table of links, where a dead node is as it was when it crashed"
    with scenarios {
  with_tool(() => {
    // Node 1 crashes with one gap of 1s, and the nine guesses have a deviation of 1s each.
    arguments = "{perfect} --nodes 2 --duration 1m --crash 1@1.5s --show-links"
    output = output_of("{arguments} --threshold 1 --threshold 2")
    (first, some(second)) =
      output.cut_text("links at threshold 2.00") else panic("it has two tables")
    expect row(first, "0   1") == ["1", "1.000s", "0.948s", "2.148s", "0"]
    expect row(second, "0   1") == ["1", "1.000s", "0.948s", "3.296s", "0"]
  })
}
