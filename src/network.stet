// A simulated network, whose one-way links lose, delay and repeat messages.
import random
import ./node { NodeId }
import ./units { Millis }

pub type Hundredths = Decimal(2)
pub type Percent = Hundredths where 0 <= it <= 100

pub data Conditions {
  loss: Percent = 0,
  repeat: Percent = 0,
  delay: Millis = 0,         // the least time that a message takes
  jitter: Millis = 0,        // the most that's added to that
  repeat_delay: Millis = 0,  // the most that a copy trails its original by
}

pub type Change =
  | loss(Percent)
  | repeat(Percent)
  | delay(Millis)
  | jitter(Millis)
  | repeat_delay(Millis)

// Changes the conditions of some links. An end that's none stands for every node.
pub data Override { sender: NodeId?, receiver: NodeId?, changes: List<Change> }

// What becomes of a message. Each number is the time from sending to arrival.
pub type Fate = lost | delivered(Size) | repeated(first: Size, second: Size)

fn Conditions.apply(edit self, change: Change) {
  match change {
    :loss(share) => @loss = share
    :repeat(share) => @repeat = share
    :delay(time) => @delay = time
    :jitter(time) => @jitter = time
    :repeat_delay(time) => @repeat_delay = time
  }
}

fn Override.covers(self, sender: NodeId, receiver: NodeId) -> Bool {
  (@sender is none or @sender == sender) and (@receiver is none or @receiver == receiver)
}

pub data Network { conditions: Conditions = Conditions {}, overrides: List<Override> = [] }

pub type Link { conditions: Conditions, rng: random.Rng }

// Each link has its own random numbers, so a change to one link, or to the number of nodes, leaves
// the others as they were. Where overrides disagree, the last one wins.
pub fn Network.link(self, seed: Int, sender: NodeId, receiver: NodeId) -> Link {
  var conditions = @conditions
  for override in @overrides {
    if not override.covers(sender, receiver) { continue }
    for change in override.changes { conditions.apply(change) }
  }

  Link { conditions, rng: random.stream(seed, (sender << 32) + receiver) }
}

pub fn Link.transmit(edit self) -> Fate {
  // All four are drawn whatever happens, so that one setting doesn't disturb the others' draws.
  is_lost = happens(edit @rng, @conditions.loss)
  is_repeated = happens(edit @rng, @conditions.repeat)
  delay = @conditions.delay + @rng.between(0, @conditions.jitter)
  lag = @rng.between(0, @conditions.repeat_delay)

  if is_lost { return :lost }
  if is_repeated { :repeated(delay, delay + lag) } else { :delivered(delay) }
}

fn happens(edit rng: random.Rng, chance: Percent) -> Bool { rng.below(10_000) < chance.units }
