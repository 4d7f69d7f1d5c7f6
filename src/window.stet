// The time that speeds are measured over, which also sets how long a reader's line counts.
pub type Window = Duration where it > 0s, "has to be more than 0s"

// How long after its last line a reader is still reported. It's judged by that line until then, so
// a stream has to remember its discards for as long.
pub fn reported_for(window: Duration) -> Duration { window * 2 }
