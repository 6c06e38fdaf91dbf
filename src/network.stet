// A simulated network, whose one-way links lose, delay and repeat messages.
import random
import ./node { NodeId, read_id }
import ./units { Millis, format_time, read_time }

pub type Hundredths = Decimal(2)
pub type Percent = Hundredths where 0 <= it <= 100

pub data Conditions {
  loss: Percent = 0,
  repeat: Percent = 0,
  delay: Millis = 0,         // the least time that a message takes
  jitter: Millis = 0,        // the most that's added to that
  repeat_delay: Millis = 0,  // the most that a copy trails its original by
}

pub type Change =
  | loss(Percent)
  | repeat(Percent)
  | delay(Millis)
  | jitter(Millis)
  | repeat_delay(Millis)

// Changes the conditions of some links. An end that's none stands for every node.
pub data Override { sender: NodeId?, receiver: NodeId?, changes: List<Change> }
  where not changes.is_empty()

pub Override is Shown {
  fn text(self) -> Text {
    "{format_end(@sender)}-{format_end(@receiver)}:{@changes.map(format_change).join(",")}"
  }
}

pub Override is FromText {
  misfit = "must be FROM-TO:NAME=VALUE,..., such as 2-all:loss=20,jitter=400ms"

  fn read(text: Str) -> Override? {
    (ends, some(settings)) = text.cut(':') else return none
    (sender, some(receiver)) = ends.cut('-') else return none
    var changes = List<Change>()
    for setting in settings.split(',') { changes.push(try read_change(setting)) }
    Override {
      sender: if sender == "all" { none } else { try read_id(sender) },
      receiver: if receiver == "all" { none } else { try read_id(receiver) },
      changes,
    }
  }
}

fn format_end(end: NodeId?) -> Text {
  if end is some(id) { "{id}" } else { "all" }
}

fn format_change(change: Change) -> Text {
  match change {
    :loss(share) => "loss={share}"
    :repeat(share) => "repeat={share}"
    :delay(time) => "delay={format_time(time)}"
    :jitter(time) => "jitter={format_time(time)}"
    :repeat_delay(time) => "repeat-delay={format_time(time)}"
  }
}

fn read_change(text: Str) -> Change? {
  (name, some(value)) = text.cut('=') else return none
  match name {
    "loss" => :loss(try read_percent(value))
    "repeat" => :repeat(try read_percent(value))
    "delay" => :delay(try read_time(value))
    "jitter" => :jitter(try read_time(value))
    "repeat-delay" => :repeat_delay(try read_time(value))
    else => none
  }
}

fn read_percent(text: Str) -> Percent? { Percent.of(try Hundredths.read(text)) }

// What becomes of a message. Each number is the time from sending to arrival.
pub type Fate = lost | delivered(Size) | copied(first: Size, second: Size)

fn Conditions.apply(edit self, change: Change) {
  match change {
    :loss(share) => @loss = share
    :repeat(share) => @repeat = share
    :delay(time) => @delay = time
    :jitter(time) => @jitter = time
    :repeat_delay(time) => @repeat_delay = time
  }
}

pub fn Override.covers(self, sender: NodeId, receiver: NodeId) -> Bool {
  (@sender is none or @sender == sender) and (@receiver is none or @receiver == receiver)
}

pub data Network { conditions: Conditions = Conditions {}, overrides: List<Override> = [] }

pub type Link { conditions: Conditions, rng: random.Rng }

// Each link has its own random numbers, so a change to one link, or to the number of nodes, leaves
// the others as they were. Where overrides disagree, the last one wins.
pub fn Network.link(self, seed: Int, sender: NodeId, receiver: NodeId) -> Link {
  var conditions = @conditions
  for override in @overrides {
    if not override.covers(sender, receiver) { continue }
    for change in override.changes { conditions.apply(change) }
  }

  Link { conditions, rng: random.stream(seed, (sender << 32) + receiver) }
}

// The changes are for this message alone, and where they disagree, the last one wins.
pub fn Link.transmit(edit self, changes: [Change] = []) -> Fate {
  if changes.is_empty() { return @draw() }

  // How many random numbers a draw uses up can depend on the conditions. So the changed draw is
  // made on a copy, and the link itself moves on as it would have.
  var changed = copy self
  for change in changes { changed.conditions.apply(change) }
  _ = @draw()
  changed.draw()
}

fn Link.draw(edit self) -> Fate {
  // All four are drawn whatever happens, so that one setting doesn't disturb the others' draws.
  is_lost = happens(edit @rng, @conditions.loss)
  is_copied = happens(edit @rng, @conditions.repeat)
  delay = @conditions.delay + @rng.between(0, @conditions.jitter)
  lag = @rng.between(0, @conditions.repeat_delay)

  if is_lost { return :lost }
  if is_copied { :copied(delay, delay + lag) } else { :delivered(delay) }
}

fn happens(edit rng: random.Rng, chance: Percent) -> Bool { rng.below(10_000) < chance.units }
