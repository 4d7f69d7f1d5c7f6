// Whether a stream will discard messages before a reader gets to them.
import ./position { Rate }
import ./report { Sample }
import ./timeline { Mark, is_rising }

// Two speeds that are nearly equal meet some day, but that's nothing to warn about.
pub const horizon = 24h * 7

// How a stream has been discarding. Many do so in batches, so `overdue` is the number of messages
// that have probably expired since the last one, and may go at any moment.
pub data Pace { rate: Rate, overdue: i128 }

// A pace is measured up to the oldest number's latest rise, in each of two ways.
pub type Measure =
  // Over a window or more, if the reports go back that far. This spans the wait between batches.
  | long
  // From the earliest rise that's within a window. This leaves out any quiet spell before that.
  | short

// `oldest` has a mark for each time that the oldest message changed. The pace is measured between
// such marks, so that it doesn't swing between a flood and nothing as each batch passes. It's none
// if the stream hasn't been seen to discard, or has been seen to stop. After its last report, at
// `reported`, it's taken to carry on.
pub fn pace(
  oldest: [Mark],
  measure: Measure,
  reported: Moment,
  now: Moment,
  window: Duration,
) -> Pace? {
  proved require oldest.size > 0 and is_rising(oldest)

  // **A stream that has been seen to discard has a pace,** until it's seen to have stopped for two
  // windows, or for twice as long as that was measured over.
  spec to = oldest[oldest.size - 1]
  spec from = match measure {
    :long => oldest.last_where(mark => mark.time <= to.time - window) else oldest[0]
    :short => oldest[1..].first_where(mark => mark.time >= to.time - window) else to
  }

  spec measured = to.time - from.time
  spec waited = max(min(now, reported) - to.time, 0s)
  claim (result is not none)
    == (from.number < to.number
      and measured > 0s
      and (waited <= window * 2 or waited <= measured * 2))

  // The rate is rounded up. What's overdue is the share of a batch that the wait has made due, and
  // all that has come due since the last report.
  spec due_for = min(waited, measured).micros() + max(now - reported, 0s).micros()
  claim if result is some(found) {
    (found.rate - 1) * measured.micros()
        < (to.number - from.number) * 1_000_000_000_000
        <= found.rate * measured.micros()
      and found.overdue == (to.number - from.number) * due_for / measured.micros()
  }

  last = oldest[oldest.size - 1]
  first = start(oldest, measure, last.time - window)
  discarded = i128(last.number) - first.number
  span = last.time - first.time
  idle = max(min(now, reported) - last.time, 0s)
  unseen = max(now - reported, 0s)
  if discarded == 0 or span == 0s or idle > max(span, window) * 2 { return none }

  Pace {
    rate: -position.rate(-discarded, span.micros()),  // Rounded up, to err toward an early warning.
    overdue: discarded * (min(idle, span).micros() + unseen.micros()) / span.micros(),
  }
}

// The first mark is the stream's first report, and so isn't a rise.
fn start(marks: [Mark], measure: Measure, cutoff: Moment) -> Mark {
  at = match measure {
    :long => max(marks.partition_point(mark => mark.time <= cutoff) - 1, 0)
    :short => min(max(marks.partition_point(mark => mark.time < cutoff), 1), marks.size - 1)
  }

  marks[at]
}

// The messages that can still be discarded before an unread one is.
pub fn margin(sample: Sample) -> i128 { i128(sample.last_read) + 1 - sample.oldest }

// Returns the soonest that the discarding could overtake the reader, if that's within the horizon.
pub fn time_to_loss(margin: i128, pace: Pace, read_rate: Rate) -> Duration? {
  spec room = margin - pace.overdue
  spec closing = pace.rate - read_rate

  // **A coming loss has a warning.** If there's none, a week of these speeds doesn't use up the
  // room.
  claim (result is none) == (room >= 0 and closing * 7 * 24 * 3600 <= room * 1_000_000)

  // It never promises more time than there is, and it's within a microsecond of that.
  claim if result is some(time) {
    if room < 0 {
      time == 0s
    } else {
      time.micros() * closing <= room * 1_000_000_000_000 < (time.micros() + 1) * closing
    }
  }

  left = margin - pace.overdue
  if left < 0 { return 0s }

  faster_by = pace.rate - read_rate
  if faster_by <= 0 { return none }

  micros = left * 1_000_000_000_000 / faster_by
  if micros < horizon.micros() { timeline.duration(micros) } else { none }
}
