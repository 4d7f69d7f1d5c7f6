// What all of a stream's readers have reported about it.
import ./gauge { Gauge }
import ./logs { NewestLog, OldestLog }
import ./report { Number, Sample }
import ./timeline { Mark }

pub data History { newest: Gauge<NewestLog>, oldest: Gauge<OldestLog> }

pub fn History.new(first: Sample, window: Duration) -> History {
  (newest, oldest) = (newest_mark(first), oldest_mark(first))
  History {
    newest: Gauge.new(newest, NewestLog.new(newest)),
    oldest: Gauge.new(oldest, OldestLog.new(oldest, window)),
  }
}

// `own_last` is the same reader's last line for the stream.
pub fn History.record(edit self, sample: Sample, own_last: Sample?) {
  @newest.record(newest_mark(sample), own_last?.newest)
  @oldest.record(oldest_mark(sample), own_last?.oldest)
}

fn newest_mark(sample: Sample) -> Mark { Mark { time: sample.time, number: sample.newest } }

pub fn oldest_mark(sample: Sample) -> Mark { Mark { time: sample.time, number: sample.oldest } }

// What a line would say of a reader that's at `last_read`. The newest number can be seen to fall
// before the oldest is, and the stream is then taken to be empty.
pub fn History.sample(self, time: Moment, last_read: Number) -> Sample {
  newest = @newest.number()
  Sample { time, newest, oldest: min(@oldest.number(), newest + 1), last_read }
}
