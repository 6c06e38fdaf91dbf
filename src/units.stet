// The simulation counts in whole milliseconds, so that a run is exactly the same on every machine.

// Ten years. It's only a limit so that sums of squared gaps can't overflow.
pub const max_time = 3650 * 24 * 60 * 60 * 1000

// A length of time, or a moment counted from the start of the run.
pub type Millis = Int where 0 <= it <= max_time
pub type PositiveMillis = Int where 1 <= it <= max_time
