// How a reader stands in one stream.
part proofs/stream_standing

import ./discards { Measure, Reader, Scope }
import ./expiry { Backlog, Retention }
import ./history { History, oldest_mark }
import ./outlook { Outlook }
import ./position { Position, Rewind, Skip }
import ./report { Sample, StreamId }
import ./speed { Flow, Rate, Speed }
import ./timeline { Mark, Timeline, Written }
import ./tuning { Tuning }
import ./warning { is_no_later, is_soonest, sooner }
import ./window { reported_for }

pub type StreamStanding {
  pub readonly id: StreamId,
  pub readonly sample: Sample,
  pub readonly reported: Moment,
  // When the reader's next message was written. It's none if there isn't one.
  pub readonly next_written: Written?,
  pub readonly is_fresh: Bool,
  pub readonly speed: Speed?,
  pub readonly outlook: Outlook,
  pub readonly retention: Retention?,
  // How soon an unread message may be lost: going by the pace of discarding, going by the
  // retention, and the sooner of those. They're none once one has been discarded.
  pub readonly discard_in: Duration?,
  pub readonly expiry_in: Duration?,
  pub readonly loss_in: Duration?,
  pub readonly rewind: Rewind?,
  pub readonly skip: Skip?,
}
  claim if @outlook is :caught_up | :keeping_up | :catching_up(_) { is_doing_well(self) }
  claim if @next_written is some(written) { written.time() <= @sample.time }
  claim is_soonest(@loss_in, @discard_in, @expiry_in)

// There's nothing old to read, or else it's reading faster than messages are written.
pub spec fn is_doing_well(stream: StreamStanding) -> Bool {
  stream.sample.last_read >= stream.sample.newest
    or stream.is_fresh
    or (stream.speed is some(speed) and speed.surplus() > 0)
}

// `now` is the latest time in the file.
pub fn StreamStanding.new(
  id: StreamId,
  position: Position,
  history: History,
  now: Moment,
  tuning: Tuning,
) -> StreamStanding {
  claim result.rewind == position.rewind and result.sample.last_read == position.latest.last_read
  claim result.id == id and result.skip == position.skip

  // It goes by the reader's own line and speed for two windows, and then by the stream's numbers.
  claim if now - position.latest.time <= tuning.window * 2 {
    result.sample == position.latest
      and result.speed == position.speed(tuning.window)
      and result.outlook
        == outlook.of_stream(position.latest.backlog(), result.is_fresh, result.speed)
  } else {
    result.outlook is :unreported
      and result.speed is none
      and (result.sample.time, result.sample.newest) == (now, history.newest.number())
      and result.sample.oldest == min(history.oldest.number(), result.sample.newest + 1)
  }

  // Only a message with a real date can be fresh, and that date is the next message's.
  claim result.is_fresh
    == (result.next_written is some(:measured(time))
      and result.sample.time - time <= tuning.tolerance)
  claim if result.next_written is some(:measured(_) | :guessed(_)) {
    result.next_written == history.newest.timeline().written(position.latest.last_read + 1)
  }

  // Every backlog has a date. It's the history's, of the same kind, unless that has none by the
  // time of the report. So a guess is never passed on as a lower bound.
  claim (result.next_written is none) == (result.sample.last_read >= result.sample.newest)
  claim if result.next_written is some(date) {
    if history.newest.timeline().written(position.latest.last_read + 1) is some(known)
        and known.time() <= result.sample.time {
      date == known
    } else {
      date == :by_then(result.sample.time)
    }
  }

  // **A stream that's discarding gets its forecast.**
  claim result.discard_in
    == discards.forecast(history.oldest, result.as_reader(position), tuning.window)

  // **So does one whose queue has a retention.**
  claim result.retention == tuning.retentions.of_queue(id.queue)
  claim result.expiry_in == expiry_for(result)

  // A reader is judged by its own last line, since it has probably moved by the time of another
  // reader's. But once its lines stop, the safe guess is that it has stopped too.
  is_reported = now - position.latest.time <= reported_for(tuning.window)
  sample = if is_reported {
    position.latest
  } else {
    history.sample(now, position.latest.last_read)
  }

  speed = if is_reported { position.speed(tuning.window) } else { none }
  next_written = date_next_message(sample, history.newest.timeline())
  is_fresh = next_written is some(:measured(time)) and sample.time - time <= tuning.tolerance
  prospect = if is_reported {
    outlook.of_stream(sample.backlog(), is_fresh, speed)
  } else {
    :unreported
  }

  reader = Reader { sample, outlook: prospect, speed, last_line: oldest_mark(position.latest) }
  discard_in = discards.forecast(history.oldest, reader, tuning.window)
  retention = tuning.retentions.of_queue(id.queue)
  expiry_in = forecast_expiry(sample, next_written, prospect, speed, retention)
  StreamStanding {
    id,
    sample,
    reported: position.latest.time,
    next_written,
    is_fresh,
    speed,
    outlook: prospect,
    retention,
    discard_in,
    expiry_in,
    loss_in: sooner(discard_in, expiry_in),
    rewind: position.rewind,
    skip: position.skip,
  }
}

spec fn StreamStanding.as_reader(self, position: Position) -> Reader {
  last_line = Mark { time: position.latest.time, number: position.latest.oldest }
  Reader { sample: @sample, outlook: @outlook, speed: @speed, last_line }
}

// The exceptions are a reader with nothing to lose, one that has already lost something, and one
// that's keeping up and is less than half the retention behind.
spec fn expiry_for(stream: StreamStanding) -> Duration? {
  retention = try stream.retention
  unread = stream.sample.newest - stream.sample.last_read
  if unread <= 0 or stream.sample.last_read + 1 < stream.sample.oldest { return none }
  if stream.outlook is :keeping_up and stream.lag().micros() * 2 < retention.micros() {
    return none
  }

  expiry.time_to_expiry(Backlog { messages: unread, lag: stream.lag() }, stream.speed, retention)
}

fn date_next_message(sample: Sample, newest: Timeline) -> Written? {
  if sample.backlog() == 0 { return none }

  // If the stream was cut short after this sample, the timeline no longer has the message's date.
  written = newest.written(sample.last_read + 1)
  if written is some(known) and known.time() <= sample.time { known } else { :by_then(sample.time) }
}

fn forecast_expiry(
  sample: Sample,
  next_written: Written?,
  prospect: Outlook,
  speed: Speed?,
  stated: Retention?,
) -> Duration? {
  retention = try stated
  lag = sample.time - (try next_written).time()
  if sample.lost() > 0 or (prospect is :keeping_up and lag * 2 < retention) { return none }

  expiry.time_to_expiry(Backlog { messages: sample.backlog(), lag }, speed, retention)
}

// How far behind it is in time, which is the age of its next message.
pub fn StreamStanding.lag(self) -> Duration {
  claim result >= 0s
  claim match @next_written {
    some(:measured(time) | :guessed(time) | :by_then(time)) => time + result == @sample.time
    none => result == 0s
  }

  if @next_written is some(written) { @sample.time - written.time() } else { 0s }
}

// How far a forecast can be trusted. Of those that tie, the first of these is shown.
pub table Basis | mark: Str {
  measured      | ""
  upper_bound   | "<"
  guess         | "~"
}

// An expiry forecast is as good as the next message's date. One from discards wins a tie with it.
pub fn StreamStanding.loss_basis(self) -> Basis {
  spec is_expiry = not is_no_later(@discard_in, @expiry_in)
  claim (result is :guess) == (is_expiry and @next_written is some(:guessed(_)))
  claim (result is :upper_bound) == (is_expiry and @next_written is some(:by_then(_)))

  if @loss_in == @discard_in { return :measured }

  match @next_written {
    some(:guessed(_)) => :guess
    some(:by_then(_)) => :upper_bound
    some(:measured(_)) | none => :measured
  }
}

// The least speed of reading that would keep it within the retention.
pub fn StreamStanding.safe_rate(self) -> Rate? {
  claim (result is not none)
    == (@sample.last_read < @sample.newest
      and @speed is not none
      and @retention is some(kept)
      and @lag() <= kept)

  if @sample.backlog() == 0 { return none }
  expiry.safe_rate(Backlog { messages: @sample.backlog(), lag: @lag() }, try @speed, try @retention)
}

// How fast its backlog shrinks. Reading past the newest message takes nothing off it.
pub fn StreamStanding.gain_rate(self) -> Rate {
  claim if @speed is some(s) {
    past_newest = max(@sample.last_read - @sample.newest, 0)
    useful = Flow { ..s.reading, messages: s.reading.messages - past_newest }
    result == min(s.gain_rate(), max(Speed { ..s, reading: useful }.gain_rate(), 0))
  } else {
    result == 0
  }

  speed = @speed else return 0
  if @sample.last_read <= @sample.newest { return speed.gain_rate() }

  var useful = speed
  useful.reading.messages -= @sample.last_read - @sample.newest
  min(speed.gain_rate(), max(useful.gain_rate(), 0))
}
