// What must never happen to a reader, stated without the rules that are meant to prevent it.
part of standing

// **A loss that's on its way is warned of.** Let the reader and the discarding run on at their
// speeds, by any measure, for any time under a week. If the oldest message has then passed the
// reader's next one, and the reader hasn't caught up first, it has been told of a loss by then.
// Only a reader that's keeping up is let off.
pub proof fn no_loss_is_a_surprise(
  place: Position,
  history: History,
  now: Moment,
  tuning: Tuning,
  id: StreamId,
  scope: Scope,
  measure: Measure,
  wait: Duration,
) {
  require 0s <= wait < 24h * 7

  spec stream = StreamStanding.new(id, place, history, now, tuning)
  spec sample = stream.sample
  spec read_rate = if stream.speed is some(s) { position.rate(s.consumed, s.micros) } else { 0 }
  claim if history.pace(scope, measure, place.latest, sample.time, tuning.window) is some(pace)
      and sample.last_read < sample.newest
      and after(wait, sample.last_read + 1, read_rate)
        < after(wait, sample.oldest + pace.overdue, pace.rate)
      and stream.outlook is not :keeping_up
      and not (stream.outlook is :catching_up(finish) and finish < wait) {
    sample.lost() > 0 or (stream.loss_in is some(warning) and warning <= wait)
  }

  if history.pace(scope, measure, place.latest, sample.time, tuning.window) is some(pace) {
    overtaking_is_forecast(sample, pace, read_rate, wait)
  }
}

proof fn overtaking_is_forecast(sample: Sample, pace: Pace, read_rate: Rate, wait: Duration) {
  require 0s <= wait < 24h * 7

  claim if after(wait, sample.last_read + 1, read_rate)
      < after(wait, sample.oldest + pace.overdue, pace.rate) {
    discards.time_to_loss(sample.last_read - sample.oldest + 1, pace, read_rate) is some(time)
      and time <= wait
  }
}

// Where a number has got to after `wait`, in millionths of a millionth of a message.
spec fn after(wait: Duration, number: Int, rate: Int) -> Int {
  number * 1_000_000_000_000 + rate * wait.micros()
}

// **Silence is never good news.** If a stream's last line left its reader with a warning, then the
// reader still has one at any later time, and it gives no longer than it did. That line's numbers
// may be out of date, and if its oldest was, the reader may turn out to have lost messages already.
pub proof fn silence_keeps_a_warning(
  place: Position,
  history: History,
  later: Moment,
  tuning: Tuning,
  id: StreamId,
) {
  require history.oldest.belief.latest.time <= place.latest.time <= later
  require history.newest.belief.latest.number >= place.latest.newest
  require history.oldest.belief.latest.number >= place.latest.oldest

  spec silent = StreamStanding.new(id, place, history, later, tuning)
  claim if StreamStanding.new(id, place, history, place.latest.time, tuning).loss_in is some(was) {
    (silent.loss_in is some(left) and left <= was)
      or (silent.sample.lost() > 0 and history.oldest.belief.latest.number > place.latest.oldest)
  }

  spec heard = StreamStanding.new(id, place, history, place.latest.time, tuning)
  if StreamStanding.new(id, place, history, later, tuning) returns _
      and StreamStanding.new(id, place, history, place.latest.time, tuning) returns _
      and silent.outlook is :unreported {
    silence_keeps_a_forecast(
      history, :all, heard.sample, heard.outlook, heard.speed, silent.sample, tuning.window,
    )
    silence_keeps_a_forecast(
      history, :own_time, heard.sample, heard.outlook, heard.speed, silent.sample, tuning.window,
    )
    silence_keeps_a_forecast(
      history, :own_line, heard.sample, heard.outlook, heard.speed, silent.sample, tuning.window,
    )
  }
}

// `silent` is what the reader is judged by once it's no longer reported.
spec fn has_gone_silent(history: History, own: Sample, speed: Speed?, silent: Sample) -> Bool {
  history.oldest.belief.latest.time <= own.time <= silent.time
    and silent.last_read == own.last_read
    and silent.newest >= own.newest
    and silent.oldest >= own.oldest
    and (speed?.consumed else 0) >= 0
}

proof fn silence_keeps_a_forecast(
  history: History,
  scope: Scope,
  own: Sample,
  prospect: Outlook,
  speed: Speed?,
  silent: Sample,
  window: Window,
) {
  require has_gone_silent(history, own, speed, silent)

  claim silent.lost() > 0
    or is_no_later(
      history.forecast_in(scope, own, silent, :unreported, none, window),
      history.forecast_in(scope, own, own, prospect, speed, window),
    )

  silence_is_no_safer(history, scope, :long, own, prospect, speed, silent, window)
  silence_is_no_safer(history, scope, :short, own, prospect, speed, silent, window)
}

proof fn silence_is_no_safer(
  history: History,
  scope: Scope,
  measure: Measure,
  own: Sample,
  prospect: Outlook,
  speed: Speed?,
  silent: Sample,
  window: Window,
) {
  require has_gone_silent(history, own, speed, silent)

  spec before = history.pace(scope, measure, own, own.time, window)
  spec since = history.pace(scope, measure, own, silent.time, window)
  claim silent.lost() > 0
    or is_no_later(
      forecast_for(silent, :unreported, none, since),
      forecast_for(own, prospect, speed, before),
    )

  overdue_grows(history, scope, measure, own, silent.time, window)
  if before is some(one) and since is some(other) {
    spec read_rate = if speed is some(s) { position.rate(s.consumed, s.micros) } else { 0 }
    stopping_is_no_safer(discards.margin(own), discards.margin(silent), one, other, read_rate)
  }
}

proof fn overdue_grows(
  history: History,
  scope: Scope,
  measure: Measure,
  own: Sample,
  later: Moment,
  window: Duration,
) {
  require history.oldest.belief.latest.time <= own.time <= later

  claim if history.pace(scope, measure, own, own.time, window) is some(before) {
    history.pace(scope, measure, own, later, window) is some(since)
      and since.rate == before.rate
      and since.overdue >= before.overdue
  }
}

proof fn stopping_is_no_safer(
  margin: i128,
  margin_since: i128,
  before: Pace,
  since: Pace,
  read_rate: Rate,
) {
  require margin_since <= margin
  require since.rate == before.rate and since.overdue >= before.overdue and read_rate >= 0

  claim if discards.time_to_loss(margin, before, read_rate) is some(was) {
    discards.time_to_loss(margin_since, since, 0) is some(left) and left <= was
  }
}

// **Stating a retention never removes or delays a warning,** and changes nothing that BEHIND,
// BACKLOG, CATCH-UP, NOTE or the count of lost messages comes from.
pub proof fn a_retention_only_adds_warnings(
  place: Position,
  history: History,
  now: Moment,
  tuning: Tuning,
  id: StreamId,
) {
  spec unstated = Tuning { window: tuning.window, tolerance: tuning.tolerance }
  spec plain = StreamStanding.new(id, place, history, now, unstated)
  spec stated = StreamStanding.new(id, place, history, now, tuning)
  claim is_no_later(stated.loss_in, plain.loss_in)
  claim (
    stated.sample,
    stated.next_written,
    stated.speed,
    stated.outlook,
    stated.rewind,
    stated.skip,
  ) == (plain.sample, plain.next_written, plain.speed, plain.outlook, plain.rewind, plain.skip)
}

// **A reader that's further behind than the retention always has a warning,** whatever its outlook.
pub proof fn an_expired_message_is_warned_of(
  place: Position,
  history: History,
  now: Moment,
  tuning: Tuning,
  id: StreamId,
) {
  spec stream = StreamStanding.new(id, place, history, now, tuning)
  claim if tuning.retentions.of_queue(id.queue) is some(retention) and stream.lag() > retention {
    stream.sample.lost() > 0 or stream.loss_in == 0s
  }
}
