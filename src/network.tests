fn fates(network: Network, sender: NodeId = 0, receiver: NodeId = 1) -> List<Fate> {
  var link = network.link(7, sender, receiver)
  List.filled_by(10_000, _ => link.transmit())
}

fn first_delay(fate: Fate) -> Size? {
  match fate {
    :lost => none
    :delivered(delay) | :copied(delay, _) => delay
  }
}

test "a perfect link delivers everything once, and a dead one nothing" {
  expect fates(Network { conditions: Conditions { delay: 5 } }).all(fate => fate == :delivered(5))
  expect fates(Network { conditions: Conditions { loss: 100 } }).all(fate => fate == :lost)
}

test "losses and repeats come about as often as was asked" {
  seen = fates(Network { conditions: Conditions { loss: 20, repeat: 10 } })
  expect 1850 < seen.count(fate => fate is :lost) < 2150
  expect 700 < seen.count(fate => fate is :copied(_, _)) < 900
}

test "delays fill their range, and a copy never comes before its original" {
  conditions = Conditions { repeat: 100, delay: 20, jitter: 30, repeat_delay: 9 }
  seen = fates(Network { conditions })
  delays = seen.filter_map(first_delay)
  lags = seen.filter_map(fate => if fate is :copied(first, second) { second - first } else { none })
  expect delays.min() == 20 and delays.max() == 50
  expect lags.size == seen.size and lags.min() == 0 and lags.max() == 9
}

test "repeats don't disturb the other draws, but each link has its own" {
  plain = Network { conditions: Conditions { loss: 10, jitter: 100 } }
  echoing = Network { conditions: Conditions { ..plain.conditions, repeat: 50, repeat_delay: 900 } }
  expect fates(plain).map(first_delay) == fates(echoing).map(first_delay)
  expect fates(plain, 0, 1) != fates(plain, 1, 0)
}

test "an override changes only the links that it names, and the last one wins" {
  network = Network {
    conditions: Conditions { delay: 1 },
    overrides: [
      Override { sender: 2, receiver: none, changes: [:loss(5), :jitter(7)] },
      Override { sender: none, receiver: 0, changes: [:loss(9), :repeat(3), :repeat_delay(4)] },
      Override { sender: 0, receiver: 1, changes: [:delay(8)] },
    ],
  }

  expect network.link(1, 1, 2).conditions == Conditions { delay: 1 }
  expect network.link(1, 0, 1).conditions == Conditions { delay: 8 }
  expect network.link(1, 2, 1).conditions == Conditions { delay: 1, loss: 5, jitter: 7 }
  expect network.link(1, 2, 0).conditions
    == Conditions { delay: 1, loss: 9, jitter: 7, repeat: 3, repeat_delay: 4 }
}

test "an override reads back from its text" (written: Override) {
  expect Override.read("{written}") == written
}

test "what an override's text may be" {
  expect Override.read("2-all:loss=0.5,jitter=1.5s")
    == Override { sender: 2, receiver: none, changes: [:loss(0.5), :jitter(1500)] }
  expect Override.read(each("", "0-1", "0-1:", "0:loss=1", "x-1:loss=1", "0-1:loss=1,")) is none
  expect Override.read(each("0-1:loss=101", "0-1:loss", "0-1:delay=-1s", "0-1:speed=1")) is none
}

test "no two seeds or links share their draws" {
  network = Network { conditions: Conditions { jitter: 1_000_000 } }
  var seen = Set<List<Size>>()
  for seed in -10..10 {
    for sender in 0..4 {
      for receiver in 0..4 {
        var link = network.link(seed, sender, receiver)
        expect seen.add(
          List.filled_by(4, _ => first_delay(link.transmit()) else panic("none is lost"))
        )
      }
    }
  }
}
