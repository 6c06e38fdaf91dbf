pub fn burst(text: Str) -> Incident { :burst(Burst.read(text) else panic("it's well formed")) }

pub fn partition(text: Str) -> Incident {
  :partition(Partition.read(text) else panic("it's well formed"))
}

pub fn pause(text: Str) -> Incident { :pause(Pause.read(text) else panic("it's well formed")) }

test "a burst reads back from its text" (written: Burst) {
  expect Burst.read("{written}") == written
}

test "what a burst's text may be" {
  expect "{burst("2-all:loss=40,jitter=2s@5m+1m")}" == "burst 2-all:loss=40.00,jitter=2s@5m0s+1m0s"
  times = each("", "@", "@1s", "@1s+", "@+1s", "@1s+0s", "@-1s+1s", "@1s+1us", "@1s+1s@1s+1s")
  expect Burst.read("0-1:loss=1{times}") is none
  expect Burst.read("{each("", "0-1", "0-1:", "0-1:loss=101")}@1s+1s") is none
}

test "a partition reads back from its text" (written: Partition) {
  expect Partition.read("{written}") == written
}

test "what a partition's text may be" {
  expect "{partition("2,0@600s+30s")}" == "partition 2,0@10m0s+30s"
  expect Partition.read("{each("", ",", "0,", "all", "-1", "0-1")}@1s+1s") is none
  expect Partition.read(each("0,1", "0,1@1s", "0,1@1s+0s")) is none
}

test "a pause reads back from its text" (written: Pause) {
  expect Pause.read("{written}") == written
}
