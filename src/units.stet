// The simulation counts in whole milliseconds, so that a run is exactly the same on every machine.
import cli
import time

// Ten years. It's only a limit so that sums of squared gaps can't overflow.
pub const max_time = 3650 * 24 * 60 * 60 * 1000

// A length of time, or a moment counted from the start of the run.
pub type Millis = Int where 0 <= it <= max_time
pub type PositiveMillis = Int where 1 <= it <= max_time

// Returns none unless it's a whole number of milliseconds within the range.
pub fn to_millis(duration: Duration) -> Millis? {
  if duration.micros() % 1000 != 0 { return none }
  Millis.of(duration.ms())
}

data TimeOption { length: Duration }

TimeOption is cli.Cli

// Reads part of an option as cli reads a whole one. `time.parse_duration` would round 999ns to 0s.
pub fn read_time(text: Str) -> Millis? {
  option = cli.parse<TimeOption>("heartbeat", ["--length={text}"]) catch _ { return none }
  to_millis(option.length)
}

// Gives the form that the command line takes, such as 250ms or 1m30s.
pub fn format_time(length: Millis) -> Text { time.format_duration(Duration.from_ms(length)) }

pub fn format_seconds(milliseconds: i128) -> Text {
  "{milliseconds / 1000}.{Int(milliseconds % 1000).zero_pad(3)}s"
}

expect to_millis(1.5s) == 1500 and to_millis(1500us) is none and to_millis(-1s) is none
expect format_time(90_000) == "1m30s" and format_seconds(61_005) == "61.005s"
