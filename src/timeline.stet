// Describes a run's events, a line for each.
import ./cluster { Event }
import ./incidents { Incident }
import ./network { Fate }
import ./node { Heartbeat }
import ./peer { Verdict }
import ./units { Millis, format_seconds }

// How much to show. `changes` leaves out the heartbeats.
pub type Detail = changes | messages

pub fn Detail.shows(self, event: Event) -> Bool {
  match event {
    :sent(_, _, _) | :arrived(_, _, _) => self is :messages
    :started(_)
      | :ended(_)
      | :crashed(_)
      | :restarted(_, _)
      | :suspected(_, _, _)
      | :cleared(_, _)
      | :forgot(_, _) => true
  }
}

pub fn line(now: Millis, event: Event, incidents: [Incident]) -> Text {
  "{format_seconds(now).pad_start(10)}  {describe(event, incidents)}\n"
}

fn describe(event: Event, incidents: [Incident]) -> Text {
  match event {
    :started(id) => "{incidents[id]} starts"
    :ended(id) => "{incidents[id]} ends"
    :crashed(id) => "node {id} crashes"
    :restarted(id, incarnation) => "node {id} restarts as incarnation {incarnation}"
    :suspected(watcher, about, score) => "node {watcher} suspects {about}, with a score of {score}"
    :cleared(watcher, about) => "node {watcher} stops suspecting {about}"
    :forgot(watcher, about) => "node {watcher} forgets {about}"
    :sent(heartbeat, receiver, fate) =>
      "node {heartbeat.sender} sends {stamp(heartbeat)} to {receiver}{describe_fate(fate)}"
    :arrived(heartbeat, receiver, :counted(verdict, _) | :ignored(verdict)) =>
      "node {receiver} gets {stamp(heartbeat)} from {heartbeat.sender}{describe_verdict(verdict)}"
    :arrived(heartbeat, receiver, :missed) =>
      "node {receiver} is down, and misses {stamp(heartbeat)} from {heartbeat.sender}"
  }
}

fn stamp(heartbeat: Heartbeat) -> Text {
  "#{heartbeat.stamp.incarnation}.{heartbeat.stamp.sequence}"
}

fn describe_fate(fate: Fate) -> Str {
  match fate {
    :lost => ", which is lost"
    :delivered(_) => ""
    :copied(_, _) => ", which is copied"
  }
}

table describe_verdict(verdict: Verdict) -> Str {
  :fresh      => ""
  :restarted  => ", a new incarnation"
  :repeated   => ", and ignores it as repeated"
  :outdated   => ", and ignores it as outdated"
  :superseded => ", and ignores it as from an older incarnation"
}
