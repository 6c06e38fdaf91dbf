// Reads and writes incidents as the command line gives them.
part of incidents

pub Period is Shown {
  fn text(self) -> Text { "{format_time(@start)}+{format_time(@length)}" }
}

// Reads WHAT@START+LENGTH, and leaves WHAT to the caller.
fn cut_period(text: Str) -> (Str, Period)? {
  (what, some(times)) = text.cut('@') else return none
  (start, some(length)) = times.cut('+') else return none
  (
    what,
    Period { start: try read_time(start), length: try PositiveMillis.of(try read_time(length)) },
  )
}

pub Burst is Shown {
  fn text(self) -> Text { "{@override}@{@period}" }
}

pub Burst is FromText {
  misfit =
    "must be FROM-TO:NAME=VALUE,...@START+LENGTH with a length above 0, such as 2-all:loss=40@5m+1m"

  fn read(text: Str) -> Burst? {
    (override, period) = try cut_period(text)
    Burst { override: try Override.read(override), period }
  }
}

pub Partition is Shown {
  fn text(self) -> Text { "{@nodes.map(id => "{id}").join(",")}@{@period}" }
}

pub Partition is FromText {
  misfit = "must be NODE,...@START+LENGTH with a length above 0, such as 0,1@10m+30s"

  fn read(text: Str) -> Partition? {
    (ids, period) = try cut_period(text)
    var nodes = List<NodeId>()
    for id in ids.split(',') { nodes.push(try read_id(id)) }
    Partition { nodes, period }
  }
}

pub Pause is Shown {
  fn text(self) -> Text { "{@node}@{@period}" }
}

pub Pause is FromText {
  misfit = "must be NODE@START+LENGTH with a length above 0, such as 2@90s+4s"

  fn read(text: Str) -> Pause? {
    (id, period) = try cut_period(text)
    Pause { node: try read_id(id), period }
  }
}

// The option that gives this incident, without its dashes.
pub fn Incident.option_name(self) -> Str {
  match self {
    :burst(_) => "burst"
    :partition(_) => "partition"
    :pause(_) => "pause"
  }
}

pub fn Incident.option_value(self) -> Text {
  match self {
    :burst(burst) => "{burst}"
    :partition(partition) => "{partition}"
    :pause(pause) => "{pause}"
  }
}

pub Incident is Shown {
  fn text(self) -> Text { "{@option_name()} {@option_value()}" }
}
