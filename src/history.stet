// What all of a stream's readers have reported about it.
import ./gauge { Gauge }
import ./report { Number, Sample }

pub data History { newest: Gauge, oldest: Gauge }

// What a line would say of a reader that's at `last_read`. The newest number can be seen to fall
// before the oldest is, and the stream is then taken to be empty.
pub fn History.sample(self, time: Moment, last_read: Number) -> Sample {
  newest = @newest.belief.latest.number
  Sample { time, newest, oldest: min(@oldest.belief.latest.number, newest + 1), last_read }
}
