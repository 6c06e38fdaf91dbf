// The trouble that a run is put through, and when.
import ./network { Change, Fate, Link, Override }
import ./node { NodeId }
import ./units { Millis, PositiveMillis, format_time, read_time }

// It's over at `end()`, which may be after the run is.
pub data Period { start: Millis, length: PositiveMillis }

pub fn Period.end(self) -> Int { @start + @length }

fn Period.has(self, now: Millis) -> Bool { @start <= now < @end() }

pub Period is Shown {
  fn text(self) -> Text { "{format_time(@start)}+{format_time(@length)}" }
}

// Reads WHAT@START+LENGTH, and leaves WHAT to the caller.
fn cut_period(text: Str) -> (Str, Period)? {
  (what, some(times)) = text.cut('@') else return none
  (start, some(length)) = times.cut('+') else return none
  (
    what,
    Period { start: try read_time(start), length: try PositiveMillis.of(try read_time(length)) },
  )
}

pub data Burst { override: Override, period: Period }

pub Burst is Shown {
  fn text(self) -> Text { "{@override}@{@period}" }
}

pub Burst is FromText {
  misfit =
    "must be FROM-TO:NAME=VALUE,...@START+LENGTH with a length above 0, such as 2-all:loss=40@5m+1m"

  fn read(text: Str) -> Burst? {
    (override, period) = try cut_period(text)
    Burst { override: try Override.read(override), period }
  }
}

pub type Incident = burst(Burst)

// With two dashes in front, it's the option that gives this incident.
pub Incident is Shown {
  fn text(self) -> Text {
    match self {
      :burst(burst) => "burst {burst}"
    }
  }
}

pub fn Incident.period(self) -> Period {
  match self {
    :burst(burst) => burst.period
  }
}

pub data Incidents { bursts: List<Burst> = [] }

// An incident's position in this list.
pub type IncidentId = Size

// In the order in which they're traced, reported and replayed.
pub fn Incidents.all(self) -> List<Incident> { @bursts.map(burst => Incident.burst(burst)) }

// What becomes of a heartbeat that's sent at `now` on `link`, which joins those two nodes.
pub fn Incidents.transmit(
  self,
  edit link: Link,
  sender: NodeId,
  receiver: NodeId,
  now: Millis,
) -> Fate {
  var changes = List<Change>()
  for burst in @bursts {
    if burst.period.has(now) and burst.override.covers(sender, receiver) {
      changes.extend(burst.override.changes)
    }
  }

  link.transmit(changes)
}
