import ./incidents { pause }

test "a node's pauses that overlap or touch freeze it as one" {
  pauses = ["1@5ms+1ms", "0@4ms+2ms", "0@7ms+1ms", "0@1ms+3ms", "0@2ms+1ms", "1@2ms+7ms"].map(pause)
  expect merge_pauses(pauses) == [
    Freeze { node: 0, start: 1, end: 6 },
    Freeze { node: 0, start: 7, end: 8 },
    Freeze { node: 1, start: 2, end: 9 },
  ]
}
