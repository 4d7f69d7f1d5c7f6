// Whether a stream will discard messages before a reader gets to them.
part proofs/discards

import ./exact { duration_from_micros }
import ./gauge { Gauge }
import ./logs { OldestLog }
import ./outlook { Outlook }
import ./report { Sample }
import ./speed { Flow, Rate, Speed, rate_scale }
import ./timeline { Mark, is_rising }
import ./warning { horizon, is_no_later, is_soonest, sooner }
import ./window { Window }

// A reader in one stream, as far as the forecast needs to know it.
pub data Reader {
  // What it's judged by. This is later than its last line only if it's no longer reported.
  sample: Sample,
  outlook: Outlook,
  speed: Speed?,
  // The time and the oldest number of its last line.
  last_line: Mark,
}

// How a stream has been discarding. Many do so in batches, so `overdue` is the number of messages
// that have probably expired since the last one, and may go at any moment.
pub data Pace { rate: Rate, overdue: i128 }

// A pace is measured up to the oldest number's latest rise, in each of two ways.
pub type Measure =
  // Over a window or more, if the reports go back that far. This spans the wait between batches.
  | long
  // From the earliest rise that's within a window. This leaves out any quiet spell before that.
  | short

// Which discards a pace goes by. A reader's margin comes from its own last line, so a batch that's
// reported after that line mustn't stop counting as overdue.
pub type Scope =
  | all
  // Those up to the time of the reader's last line.
  | own_time
  // The same, less any at that time that came after the line, as their higher numbers show.
  | own_line

// How soon the reader may lose a message. It's the soonest by either measure, in each scope that
// counts. `oldest` is the stream's oldest number.
pub fn forecast(oldest: Gauge<OldestLog>, reader: Reader, window: Duration) -> Duration? {
  from_all = forecast_in(:all, oldest, reader, window)
  if not own_scopes_count(oldest, reader) { return from_all }

  from_own_time = forecast_in(:own_time, oldest, reader, window)
  from_own_line = forecast_in(:own_line, oldest, reader, window)
  sooner(from_all, sooner(from_own_time, from_own_line))
}

// Until there's a later line, `:all` has the same discards. Once the reader is no longer reported,
// its line counts for no more than any other, unless the stream's reports stopped with it.
pub fn own_scopes_count(oldest: Gauge<OldestLog>, reader: Reader) -> Bool {
  is_reported = reader.sample.time <= reader.last_line.time
  has_stream_stopped = oldest.latest().time <= reader.last_line.time
  reader.last_line < oldest.latest() and (is_reported or has_stream_stopped)
}

fn forecast_in(
  scope: Scope,
  oldest: Gauge<OldestLog>,
  reader: Reader,
  window: Duration,
) -> Duration? {
  // **It's the sooner of the two paces' forecasts,** unless one of the exceptions applies.
  claim is_soonest(
    result,
    forecast_for(reader, pace_in(scope, :long, oldest, reader, window)),
    forecast_for(reader, pace_in(scope, :short, oldest, reader, window)),
  )

  sooner(
    forecast_at(reader, pace_in(scope, :long, oldest, reader, window)),
    forecast_at(reader, pace_in(scope, :short, oldest, reader, window)),
  )
}

// The exceptions are a reader with nothing to lose, one that has already lost something, one that's
// keeping up and is less than halfway back to the oldest message, and one that catches up first.
spec fn forecast_for(reader: Reader, discarding: Pace?) -> Duration? {
  unread = reader.sample.newest - reader.sample.last_read
  read_and_kept = reader.sample.last_read - reader.sample.oldest + 1
  if unread <= 0 or read_and_kept < 0 { return none }
  if reader.outlook is :keeping_up and unread < read_and_kept { return none }

  reading = if reader.speed is some(known) { known.reading.rate() } else { 0 }

  time = try time_to_loss(read_and_kept, try discarding, reading)
  if reader.outlook is :catching_up(finish) and finish < time { none } else { time }
}

fn forecast_at(reader: Reader, measured: Pace?) -> Duration? {
  discarding = try measured
  sample = reader.sample
  if sample.backlog() == 0 or sample.lost() > 0 { return none }

  // A reader that's keeping up is safe, unless the stream keeps so little that it's halfway back.
  if reader.outlook is :keeping_up and margin(sample) > sample.backlog() { return none }

  // With no speed to go by, the safe guess is that it isn't reading.
  read_rate = reader.speed?.reading.rate() else 0

  time = try time_to_loss(margin(sample), discarding, read_rate)
  if reader.outlook is :catching_up(finish) and finish < time { none } else { time }
}

// It's none only if the discards in that scope give no pace.
pub fn pace_in(
  scope: Scope,
  measure: Measure,
  oldest: Gauge<OldestLog>,
  reader: Reader,
  window: Duration,
) -> Pace? {
  marks = oldest.timeline().marks
  now = reader.sample.time
  line = reader.last_line
  seen = match scope {
    :all => return pace(marks, measure, oldest.latest().time, now, window)
    :own_time => marks[..marks.partition_point(mark => mark.time <= line.time)]
    :own_line => marks[..marks.partition_point(mark => mark <= line)]
  }

  // An out-of-date number doesn't count as a report that nothing was discarded.
  last = try seen.last()
  reported = if line.number >= last.number {
    line.time
  } else {
    max(oldest.log().reported_by(line.time) else last.time, last.time)
  }

  pace(seen, measure, reported, now, window)
}

// `oldest` has a mark for each time that the oldest message changed. The pace is measured between
// such marks, so that it doesn't swing between a flood and nothing as each batch passes. It's none
// if the stream hasn't been seen to discard, or has been seen to stop. After its last report, at
// `reported`, it's taken to carry on.
fn pace(
  oldest: [Mark],
  measure: Measure,
  reported: Moment,
  now: Moment,
  window: Duration,
) -> Pace? {
  proved require oldest.size > 0 and is_rising(oldest)

  // **A stream that has been seen to discard has a pace,** until it's seen to have stopped for two
  // windows, or for twice as long as that was measured over.
  spec to = oldest[oldest.size - 1]
  spec from = match measure {
    :long => oldest.last_where(mark => mark.time <= to.time - window) else oldest[0]
    :short => oldest[1..].first_where(mark => mark.time >= to.time - window) else to
  }

  spec measured = to.time - from.time
  spec waited = max(min(now, reported) - to.time, 0s)
  claim (result is not none)
    == (from.number < to.number
      and measured > 0s
      and (waited <= window * 2 or waited <= measured * 2))

  // The rate is rounded up. What's overdue is the share of a batch that the wait has made due, and
  // all that has come due since the last report.
  spec due_for = min(waited, measured).micros() + max(now - reported, 0s).micros()
  claim if result is some(found) {
    (found.rate - 1) * measured.micros()
        < (to.number - from.number) * rate_scale
        <= found.rate * measured.micros()
      and found.overdue == (to.number - from.number) * due_for / measured.micros()
  }

  last = oldest[oldest.size - 1]
  first = start(oldest, measure, last.time - window)
  discarded = i128(last.number) - first.number
  span = last.time - first.time
  idle = max(min(now, reported) - last.time, 0s)
  unseen = max(now - reported, 0s)
  if discarded == 0 or span == 0s or idle > max(span, window) * 2 { return none }

  Pace {
    rate: Flow.over(discarded, span).rate_rounded_up(),  // This errs toward an early warning.
    overdue: discarded * (min(idle, span).micros() + unseen.micros()) / span.micros(),
  }
}

// The first mark is the stream's first report, and so isn't a rise.
fn start(marks: [Mark], measure: Measure, cutoff: Moment) -> Mark {
  at = match measure {
    :long => max(marks.partition_point(mark => mark.time <= cutoff) - 1, 0)
    :short => min(max(marks.partition_point(mark => mark.time < cutoff), 1), marks.size - 1)
  }

  marks[at]
}

// The messages that can still be discarded before an unread one is.
fn margin(sample: Sample) -> i128 { i128(sample.last_read) + 1 - sample.oldest }

// Returns the soonest that the discarding could overtake the reader, if that's within the horizon.
fn time_to_loss(margin: i128, pace: Pace, read_rate: Rate) -> Duration? {
  spec room = margin - pace.overdue
  spec closing = pace.rate - read_rate

  // **A coming loss has a warning.** If there's none, a week of these speeds doesn't use up the
  // room.
  claim (result is none) == (room >= 0 and closing * 7 * 24 * 3600 <= room * 1_000_000)

  // It never promises more time than there is, and it's within a microsecond of that.
  claim if result is some(time) {
    if room < 0 {
      time == 0s
    } else {
      time.micros() * closing <= room * rate_scale < (time.micros() + 1) * closing
    }
  }

  left = margin - pace.overdue
  if left < 0 { return 0s }

  faster_by = pace.rate - read_rate
  if faster_by <= 0 { return none }

  micros = left * rate_scale / faster_by
  if micros < horizon.micros() { duration_from_micros(micros) } else { none }
}
